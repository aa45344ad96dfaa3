// What frames show, worked out with geometry that shares no code with the package.
import windup { Command, Frame, Leg }
import /src/plain { Outline }

// Each leg's home, in millimeters ahead of the center and to its left.
const homes = [(95, 80), (0, 105), (-95, 80), (-95, -80), (0, -105), (95, -80)]

// The most, in micrometers, that the package's integer rotations misplace a hip or a home.
pub const rounding = 6.0

pub fn legs_down(frame: Frame) -> Int { Leg.all.count(leg => is_down(frame, leg)) }

pub fn is_down(frame: Frame, leg: Leg) -> Bool { frame.footprints[Int(leg)] is not none }

pub fn has_lifted(before: Frame, after: Frame, leg: Leg) -> Bool {
  is_down(before, leg) and not is_down(after, leg)
}

pub fn is_in_reflex(frame: Frame, leg: Leg) -> Bool {
  frame.activities[Int(leg)] is :lifting_higher | :feeling_lower
}

pub fn has_advanced(before: Frame, after: Frame) -> Bool {
  after.center.flat() != before.center.flat() or after.heading != before.heading
}

pub fn outline(frame: Frame) -> Outline { Outline(frame.center, frame.heading) }

// How far a command asks the body to go and to turn, in the tick after a frame.
pub fn asked_of(frame: Frame, command: Command) -> (Int, Int) {
  cycle = match frame.gait {
    :tripod => 48
    :ripple => 72
    :wave => 144
  }

  shares = cycle * max(100, command.speed.abs() + command.turn.abs())
  (60_000 * command.speed / shares, 27_000 * command.turn / shares)
}

pub fn outline_ahead(frame: Frame, command: Command) -> Outline {
  (length, angle) = asked_of(frame, command)
  outline(frame).advanced(length, angle)
}

// How far beyond its reach one of a frame's feet would be, if the body were somewhere else.
pub fn overreach(body: Outline, frame: Frame, leg: Leg) -> F64 {
  body.distance_to(homes[Int(leg)], frame.joints[Int(leg)].foot) - 40_000.0
}
