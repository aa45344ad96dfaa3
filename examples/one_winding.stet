// Finds how far one winding takes the toy along a level lane, and where the energy goes.
import windup { Command, Floor, Vector, Walker, mm }

fn main() {
  start = Vector { x: 120 * mm, y: 140 * mm }
  var walker = Walker(Floor(200, List.filled(7 * 200, 0)), start)
  walker.fit_spring(10_000_000)

  var travel = 0, climbing = 0, steps = 0, reflexes = 0
  loop {
    frame = walker.tick(Command { speed: 100 })
    travel += frame.cost.travel
    climbing += frame.cost.climbing
    steps += frame.cost.steps
    reflexes += frame.cost.reflexes

    // Look at the reason, since the floor may stop the toy before the spring does.
    if frame.halt is some(halt) {
      Console.print("{frame.center.flat().minus(start).length() / mm} mm: {halt}")
      Console.print("travel {travel}, climbing {climbing}, steps {steps}, reflexes {reflexes}")
      return
    }
  }
}
