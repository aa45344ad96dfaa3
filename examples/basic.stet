// Walks up a step and on to the edge of a table, and says what happens on the way.
import windup { Command, Floor, Gait, Vector, Walker, mm }

fn main() {
  // There are 7 rows of 24 blocks, with a step up at column 8.
  heights = List.filled_by(7 * 24, index => if index % 24 >= 8 { 30 * mm } else { 0 })
  var walker = Walker(Floor(24, heights), Vector { x: 120 * mm, y: 140 * mm })

  var gait = Gait.tripod
  loop {
    frame = walker.tick(Command { speed: 100 })
    if frame.gait != gait { Console.print("{frame.center.x / mm} mm: {frame.gait.name}") }
    gait = frame.gait

    if frame.halt is some(halt) {
      Console.print("{frame.center.x / mm} mm: {halt}")
      return
    }
  }
}
