// Checks numbers from outside, such as a slider's, before it uses them as a speed and a strength.
import windup { Command, Floor, Percent, Strength, Vector, Walker, mm }

fn drive(edit walker: Walker, wanted_speed: Int, wanted_strength: Int) -> Text {
  speed = Percent.of(wanted_speed) else return "a speed is from -100 to 100"
  strength = Strength.of(wanted_strength) else return "a strength is from 0 to 100"

  walker.strength = strength
  frame = walker.tick(Command { speed })
  "it's at {frame.center.x / mm} mm"
}

fn main() {
  var walker = Walker(Floor(7, List.filled(7 * 7, 0)), Vector { x: 140 * mm, y: 140 * mm })
  Console.print(drive(edit walker, 102, 35))
  Console.print(drive(edit walker, 100, 101))
  Console.print(drive(edit walker, 100, 35))
}
