// A tick's motion is small, but is never rounded away.
part of rules

pub proof fn steering_moves(body: Body, command: Command, gait: Gait) {
  require 0 <= body.heading < 360_000, not is_stop(command)
  claim steered(body, command, gait) != body

  distance = share(60_000, command.speed, command, gait)
  (cosine, sine) = (cosine_of(body.heading), sine_of(body.heading))
  is_unit(body.heading)
  prove cosine.abs() >= 700_000 or sine.abs() >= 700_000
  prove distance.abs() < 2
    or (distance * cosine).abs() >= 1_400_000
    or (distance * sine).abs() >= 1_400_000
}

pub spec fn is_near_home(body: Body, leg: Leg, foot: Point) -> Bool {
  (foot.x - home_of(body, leg).x).abs() <= 10_000
    and (foot.y - home_of(body, leg).y).abs() <= 10_000
}

// So a foot that holds the body back is far from its home.
pub proof fn steering_is_gentle(body: Body, command: Command, gait: Gait, leg: Leg, foot: Point) {
  require can_reach(body, leg, foot), is_near_home(body, leg, foot)
  claim can_reach(steered(body, command, gait), leg, foot)

  ahead = steered(body, command, gait)
  angle = share(27_000, command.turn, command, gait)
  sine_is_continuous(body.heading, ahead.heading, angle)
  sine_is_continuous(body.heading + 90_000, ahead.heading + 90_000, angle)
  (was, now) = (turned(home_offset(leg), body.heading), turned(home_offset(leg), ahead.heading))
  prove (now.x - was.x).abs() <= 10_000 and (now.y - was.y).abs() <= 10_000
  (x, y) = (foot.x - home_of(ahead, leg).x, foot.y - home_of(ahead, leg).y)
  prove x.abs() <= 22_000 and y.abs() <= 22_000
  prove squared(x, y) <= 40_000 * 40_000
}
