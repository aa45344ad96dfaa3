# windup

A Stet package that simulates a six-legged toy as it walks across a floor of blocks. You supply the
blocks' heights and a steering command for each tick, and get back joint positions, footprints and
the reasons for any halt. Its state is all integers, so a walk repeats exactly. A tick allocates
nothing, and takes about half a microsecond.

## Using it
Add this folder to your project with `stet add DIR toys/windup`. This program, examples/basic.stet,
walks up a step and on to the edge of a table:

```stet
import toys/windup { Command, Floor, Gait, Vector, Walker, mm }

fn main() {
  // There are 7 rows of 24 blocks, with a step up at column 8.
  heights = List.filled_by(7 * 24, index => if index % 24 >= 8 { 30 * mm } else { 0 })
  var walker = Walker(Floor(24, heights), Vector { x: 120 * mm, y: 140 * mm })

  var gait = Gait.tripod
  loop {
    frame = walker.tick(Command { speed: 100 })
    if frame.gait != gait { Console.print("{frame.center.x / mm} mm: {frame.gait.name}") }
    gait = frame.gait

    if frame.halt is some(halt) {
      Console.print("{frame.center.x / mm} mm: {halt}")
      return
    }
  }
}
```
```text
230 mm: ripple
460 mm: tripod
870 mm: ripple
871 mm: wave
904 mm: no foothold for left_front
```

The demo draws a walk over rubble, a trench and stairs, with a chart of what each leg did:

    stet build demo/main.stet -o tmp/demo && tmp/demo > tmp/walk.svg

Lengths are in micrometers and angles in thousandths of a degree, so write `25 * mm` and
`90 * degree`. Heading 0 faces along x, y is then to the left, and z is up.

| Call | What it does |
|-|-|
| `Floor(columns, heights)` | Makes a floor of 40 mm blocks, row by row, from (0, 0). A pit is just a very low block. |
| `Walker(floor, place, heading)` | Stands the toy on six feet, which span 190 by 210 mm, or fails with the reason why it can't. Copies of a walker share its floor, so they're cheap. |
| `walker.tick(Command { speed, turn })` | Runs one tick, and returns a `Frame`. Both numbers are from -100 to 100, and positive is forward or left. |
| `walker.strength = 25` | Sets how much of the toy's weight one leg can carry, in percent. It starts at 35. |

| In a `Frame` | What it holds. Index the arrays by `Int(leg)` |
|-|-|
| `center`, `heading`, `gait` | Where the body is, and whether it's walking in a tripod, a ripple or a wave |
| `joints` | Each leg's hip, knee and foot |
| `footprints` | Where each foot is planted, or none if it's in the air |
| `activities` | What each leg did: `planted`, `swinging`, `lifting_higher`, `feeling_lower`, or `touching_down`, which marks a new footprint |
| `halt` | None, or the reasons: `is_told_to_stop`, `is_too_weak`, `is_body_blocked`, and `has_no_foothold` for each leg |

## How it walks
- **Rhythm.** Each leg has a counter that nudges its neighbors' counters. A counter waits for a late
  leg, and the others slow down with it.
- **Reflexes.** The toy is blind. A stubbed toe lifts higher, and a foot that finds nothing feels
  lower, by up to 45 mm from level ground. If that fails, it takes a shorter step, and later tries
  to each side.
- **Motors.** A foot moves at most 4 mm along and 3 mm up or down in a tick. At the standard
  strength, three legs can carry the body, but it takes four to raise it.
- **Gait.** Reflexes and laboring motors shift it from a tripod (three legs down) to a ripple (four)
  and a wave (five). Easy steps shift it back. A full stride is 60 mm, and takes 48, 72 or 144 ticks.

The body stays level and has no momentum. Feet are points. Only the feet and the body meet blocks,
so a thigh or a shin can pass through one.

## What's proved
For every tick that returns, on any floor and after any commands:
- The planted feet surround the center of weight: whichever way the toy might tip, a planted foot is
  farther that way. So no leg lifts unless the others surround it. The first stance is checked when
  the walker is placed.
- A foot that was planted hasn't moved.
- Each footprint is on top of a block, and neither a foot nor the body is inside one. Looking up the
  block under a foot is only tested.
- Every foot, and the foothold that it last stood on, passes the test of reach, so the body can't go
  on past a leg that finds no new foothold. That test's geometry is only tested.
- A halt has a reason and six planted feet, and changes nothing in the walker.

A tick also never allocates, and always ends.

## What's only tested
- That the toy gets anywhere: speed, turning, stairs, trenches, and rubble up to 45 mm.
- That it soon either moves or halts, and that a halt's reasons are the right ones.
- The reflexes, the motors' limits, the changes of gait, and that the counters settle into each one.
- The knees, which keep each thigh and shin within 0.02 mm of its length.
- That a tick doesn't panic. Some of its arithmetic and indexes are checked at run time.

The tests in tests/ also check each frame of their walks, including those on random floors, with
geometry of their own. bench/main.stet times ticks.
