// Walks an obstacle course until the toy halts, and prints a picture of the walk as SVG.
import random
import windup { Command, Floor, Frame, Vector, Walker, mm }
import ./picture

const columns = 46
const rows = 9

// A level start, rubble, a trench, stairs, and then a wall that's too high.
fn course() -> Floor {
  var rng = random.new(6)
  heights = List.filled_by(columns * rows, index => match index % columns {
    9..=16 => rng.below(40)
    21 => -90
    33..=35 => 20
    36..=43 => 40
    44..=45 => 95
    else => 0
  })

  Floor(columns, heights.map(height => height * mm))
}

fn walk(floor: Floor) -> List<Frame> {
  var walker = Walker(floor, Vector { x: 140 * mm, y: 180 * mm }), frames = List<Frame>()
  loop {
    frame = walker.tick(Command { speed: 100 })
    frames.push(frame)
    if frame.halt is not none { return frames }
  }
}

fn main() {
  floor = course()
  Console.print(picture.draw(floor, walk(floor)).text())
}
