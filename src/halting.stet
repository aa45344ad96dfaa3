// Why a walker is standing still.
import ./body { Leg, leg_count }

// More than one reason can apply.
pub data Halt {
  // The command has no speed and no turn.
  is_told_to_stop: Bool = false,
  // At their set strength, the motors can't carry the body with even one leg lifted.
  is_too_weak: Bool = false,
  // The spring has too little left to go on.
  is_run_down: Bool = false,
  // Going on would push the body into a block.
  is_body_blocked: Bool = false,
  // These legs are at full stretch, and have searched without finding a way on.
  has_no_foothold: [Bool; leg_count] = [false; leg_count],
  // A leg has no foothold, and the body has waited so long that changing blocks no longer gives it
  // its tries back. Only advancing does.
  has_stopped_trying: Bool = false,
}

pub fn Halt.has_reason(self) -> Bool { self != Halt {} }

pub Halt is Shown {
  fn text(self) -> Text {
    var reasons = List<Text>()
    if @is_told_to_stop { reasons.push("told to stop") }
    if @is_too_weak { reasons.push("the motors are too weak") }
    if @is_run_down { reasons.push("the spring has run down") }
    if @is_body_blocked { reasons.push("a block is in the body's way") }
    for leg in Leg.all {
      if @has_no_foothold[Int(leg)] { reasons.push("no foothold for {leg.name}") }
    }

    if @has_stopped_trying { reasons.push("it has stopped trying") }
    reasons.join(", ")
  }
}
