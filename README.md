# windup

This is a Stet package that simulates a six-legged toy as it walks across a floor of blocks. It's
for a toy designer who wants to know whether the toy can cope with a cluttered floor, and how far it
gets on one winding of its spring.

You supply the blocks' heights, and a steering command for each tick of time. You get back joint
positions, footprints, the energy used and the reasons for any halt. The toy's state is all
integers, so a walk repeats exactly. A tick allocates nothing, and takes less than a microsecond.

## Running a walk
Add the package to your project with `stet add DIR toys/windup`, where DIR is this folder. Then make
a floor, stand a walker on it, and call `tick` until the toy halts. This program walks up a step and
on to the edge of a table. You can put it in your project's src/main.stet and start it with
`stet run`, or try it here with `stet run examples/basic.stet`.

```stet
import toys/windup { Command, Floor, Gait, Vector, Walker, mm }

fn main() {
  // There are 7 rows of 24 blocks, with a step up at column 8.
  heights = List.filled_by(7 * 24, index => if index % 24 >= 8 { 30 * mm } else { 0 })
  var walker = Walker(Floor(24, heights), Vector { x: 120 * mm, y: 140 * mm })

  var gait = Gait.tripod
  loop {
    frame = walker.tick(Command { speed: 100 })
    if frame.gait != gait { Console.print("{frame.center.x / mm} mm: {frame.gait.name}") }
    gait = frame.gait

    if frame.halt is some(halt) {
      Console.print("{frame.center.x / mm} mm: {halt}")
      return
    }
  }
}
```
```text
230 mm: ripple
460 mm: tripod
870 mm: ripple
871 mm: wave
904 mm: no foothold for left_front
```

Lengths are in micrometers and angles in thousandths of a degree, so write `25 * mm` and
`90 * degree`. Heading 0 faces along x, y is then to the left, and z is up.

The demo draws a walk over rubble, a trench and stairs, with a chart of what each leg did:

    stet build demo/main.stet -o tmp/demo && tmp/demo > tmp/walk.svg

## How the toy walks
The body is a level disk with a radius of 60 mm, and has no momentum. It rides about 60 mm above its
feet, which are points. Each foot has a home, which is where it starts and moves with the body. It
can reach 40 mm from that home, and from 15 to 105 mm below the body. Only the feet and the body
meet blocks, so a thigh or a shin can pass through one.

- **Rhythm.** Each leg has a counter that says when to step, and that nudges its neighbors'
  counters. A counter waits for a late leg, and the others slow down with it.
- **Reflexes.** The toy is blind. A stubbed toe lifts higher, and a foot that finds nothing feels
  lower, by up to 45 mm from level ground. If that fails, it takes a shorter step.
- **Balance.** The center of weight stays at least 5 mm inside the outline of the planted feet,
  which is the smallest convex shape that holds them, seen from above. A leg waits to lift, and the
  body to move, if it would lose that margin. Such a wait is a pause, and not a halt.
- **Motors.** In a tick, a foot moves at most 4 mm along and 3 mm up or down, and the body 0.25 mm
  up or down. The toy's *strength* is how much of its weight one leg can carry, in percent. At the
  standard strength of 35, three legs can carry the body, but it takes four to raise it.
- **Gait.** Reflexes and laboring motors shift it from a tripod (three legs down) to a ripple (four)
  and a wave (five). Easy steps shift it back. A full stride is 60 mm, and takes 48, 72 or 144
  ticks.

### When it can't go on
The body *advances* when it moves along the floor or turns, by any amount. A leg is *at full
stretch* if the body's next move would leave its foot out of reach, so the body has to wait for it.

Such a leg searches for a foothold, first straight across its reach and then to each side. Each step
of that search is a *try*, and a leg has seven. If they're used up and it's still at full stretch,
it has no foothold, and the toy halts. A search at a trench takes about 1,600 ticks. The legs get
their tries back when the body advances, or when you [change a block](#changing-a-block) nearby.

The toy also counts the *ticks waited* since the body last advanced, leaving out any that it spent
halted. Once it has waited for 5,000, changing a block no longer gives tries back, so that every
wait ends. On a bad floor, one search can take the whole 5,000.

The toy puts all six feet down before it halts, and the halt gives every reason that applies. If
it's told to stop, too weak or run down, it doesn't report what's in its way.

| In a `Halt` | It prints as | What it means |
|-|-|-|
| `is_told_to_stop` | told to stop | The command has no speed and no turn. |
| `is_too_weak` | the motors are too weak | The strength that you set is below 20. |
| `is_run_down` | the spring has run down | The [spring](#how-far-one-winding-goes) has too little left to go on. |
| `is_body_blocked` | a block is in the body's way | Going on would push the body into a block. |
| `has_no_foothold`, for each leg | no foothold for left_front | That leg is at full stretch, and has used up its tries. |
| `has_stopped_trying` | it has stopped trying | A leg has no foothold, and the body has waited for 5,000 ticks. |

## The calls
| Call | What it does |
|-|-|
| `Floor(columns, heights)` | Makes a floor of 40 mm blocks, row by row, from (0, 0). A pit is just a very low block, and there's nothing to stand on beyond the edges. |
| `Walker(floor, place, heading)` | Stands the toy on six feet, which span 190 by 210 mm, or fails with the reason why it can't. Copies of a walker share its floor, so they're cheap. |
| `walker.tick(Command { speed, turn })` | Runs one tick, and returns a `Frame`. Both numbers are from -100 to 100, and positive is forward or left. If they add up to more than 100, ignoring their signs, both are scaled down. |
| `walker.strength = 25` | Sets how much of the toy's weight one leg can carry, in percent. It starts at 35. If you lower it in midstride, the body waits until enough legs are down to carry it. |
| `walker.fit_spring(size)` | Fits a fully wound spring in place of any other, or fails unless its size is from 500,000 to 1,000,000,000,000. A new walker has none, and never runs down. Each copy of a walker has its own. |
| `walker.wind(amount)` | Winds the spring, and returns how much went in. What doesn't fit is lost. It fails if there's no spring, or the amount is negative. |
| `walker.remove_spring()` | Takes the spring out. |
| `walker.spring` | None, or the spring's `size` and what's `left`. |
| `walker.set_block_height(column, row, height)` | Changes one block of this walker's floor, counted from 0, and returns the height that it had. It fails if the block isn't on the floor, the height doesn't fit in 32 bits, or the toy is in the way. See [Changing a block](#changing-a-block). |

| In a `Frame` | What it holds. Index the arrays by `Int(leg)` |
|-|-|
| `center`, `heading`, `gait` | Where the body is, and whether it's walking in a tripod, a ripple or a wave |
| `joints` | Each leg's hip, knee and foot |
| `footprints` | Where each foot is planted, or none if it's in the air |
| `activities` | What each leg did: `planted`, `swinging`, `lifting_higher`, `feeling_lower`, or `touching_down`, which marks a new footprint |
| `halt` | None, or a `Halt` with [the reasons](#when-it-cant-go-on) |
| `strength` | The tick's strength, which is the one that you set until the spring fades |
| `cost` | The energy that the tick used, with or without a spring: `travel`, `climbing`, `steps` and `reflexes`, or `total()` |
| `energy_left` | What's left in the spring after the tick, or none if there's no spring |

### Why a floor or a place is refused
`Floor` fails with a `FloorError`, and `Walker` with a `PlacementError`. Each gives the first of its
reasons that applies, and prints as a sentence.

| `FloorError` | When |
|-|-|
| `no_blocks` | There's less than one column, or there are no heights. |
| `incomplete_row` | The heights don't fill a whole number of rows. |
| `height_out_of_range(index)` | The height at that index, counted from 0, doesn't fit in 32 bits. That's about 2 km either way. |

| `PlacementError` | When |
|-|-|
| `off_the_floor` | The center or a foot would be off the floor. |
| `too_uneven` | The blocks under the feet differ in height by more than 90 mm. |
| `block_in_the_way` | The body would be inside a block. |

### Checking a speed or a strength
A speed or a turn is a `Percent`, from -100 to 100, and a strength is a `Strength`, from 0 to 100.
Your own code panics if it uses any other number as one. So if the number comes from a slider or a
file, check it with `of`, which returns none when it's out of range. This is
examples/checked_numbers.stet:

```stet
import toys/windup { Command, Floor, Percent, Strength, Vector, Walker, mm }

fn drive(edit walker: Walker, wanted_speed: Int, wanted_strength: Int) -> Text {
  speed = Percent.of(wanted_speed) else return "a speed is from -100 to 100"
  strength = Strength.of(wanted_strength) else return "a strength is from 0 to 100"

  walker.strength = strength
  frame = walker.tick(Command { speed })
  "it's at {frame.center.x / mm} mm"
}

fn main() {
  var walker = Walker(Floor(7, List.filled(7 * 7, 0)), Vector { x: 140 * mm, y: 140 * mm })
  Console.print(drive(edit walker, 102, 35))
  Console.print(drive(edit walker, 100, 101))
  Console.print(drive(edit walker, 100, 35))
}
```
```text
a speed is from -100 to 100
a strength is from 0 to 100
it's at 141 mm
```

## Limits to plan by
These are tested, and not proved.

**Stairs.** Walking straight, up or down, forward or backward, at any speed and any strength from
20, the toy manages:
- At any heading, steps of up to 25 mm that are three blocks deep, and of up to 45 mm that are six
  deep.
- Steps of up to 45 mm that are four deep, only when it meets them squarely. At 5 degrees, some
  speeds already halt it partway.

Steeper stairs can stop it, even if it could take any one of their steps.

**Waiting.** Under a steady command, on a floor that's left alone, the toy advances or halts within
10,000 ticks, at every strength. Use that if you need a time limit. Most waits are far shorter, but
a weak toy among pits can take more than 5,000 ticks.

## How far one winding goes
Every tick uses energy. A new toy has no spring, and never runs out. To see how far one winding
goes, fit a spring, and tick until the toy halts. This is examples/one_winding.stet:

```stet
import toys/windup { Command, Floor, Vector, Walker, mm }

fn main() {
  start = Vector { x: 120 * mm, y: 140 * mm }
  var walker = Walker(Floor(200, List.filled(7 * 200, 0)), start)
  walker.fit_spring(10_000_000)

  var travel = 0, climbing = 0, steps = 0, reflexes = 0
  loop {
    frame = walker.tick(Command { speed: 100 })
    travel += frame.cost.travel
    climbing += frame.cost.climbing
    steps += frame.cost.steps
    reflexes += frame.cost.reflexes

    // Look at the reason, since the floor may stop the toy before the spring does.
    if frame.halt is some(halt) {
      Console.print("{frame.center.flat().minus(start).length() / mm} mm: {halt}")
      Console.print("travel {travel}, climbing {climbing}, steps {steps}, reflexes {reflexes}")
      return
    }
  }
}
```
```text
4802 mm: the spring has run down
travel 4802504, climbing 0, steps 4850000, reflexes 0
```

That's at full speed. A short step costs as much as a long one, and a slower walk takes shorter
steps, so it gets far less from a winding. With the same floor and spring:

| Speed | 100 | 50 | 10 | 7 | 5 |
|-|-|-|-|-|-|
| Distance | 4,802 mm | 3,209 mm | 877 mm | 634 mm | 867 mm |

The slowest walks win a little back, because a leg skips a step that would be shorter than 4 mm.

| Cost | In whole units |
|-|-|
| `travel` | 1 for each whole micrometer that the center moves, seen from above, and 2 for each thousandth of a degree that the body turns |
| `climbing` | 10 for each micrometer that the body rises. Sinking is free, and gives nothing back |
| `steps` | 10,000 for each leg that lifts |
| `reflexes` | 1,000 for each leg that's lifting higher or feeling lower, for the first 30 such ticks of each step |

- **Fading.** The *set strength* is the one that you gave the walker. A tick that begins with less
  than a quarter of the spring has a strength of set strength × (size + 4 × left) ÷ (2 × size),
  rounded down. So the toy slows to a ripple and a wave.
- **Running down.** The toy is run down in a tick that begins with less than 250,000 left, or whose
  strength has faded below 20 from a set strength of 20 or more. It goes no farther, lifts no leg
  and doesn't rise. It finishes its steps, sinks if it needs to and can, and then halts. Wind it,
  and it goes on from where it stands.
- **Energy left unused.** "The spring has run down" doesn't mean that it's empty. At any set
  strength, it can come with just under 250,000 left, which is half of the smallest spring. At a set
  strength from 20 to 39, fading can stop the toy sooner, with just under
  (40 − set strength) ÷ (4 × set strength) of the spring left. A higher set strength can use more of
  that.

| Set strength | 20 | 25 | 30 | 35 | 40 |
|-|-|-|-|-|-|
| The most that fading leaves | 25% | 15% | 8.4% | 3.6% | Nothing |
| Left of 10,000,000, on the walk above | 2,499,726 | 1,499,793 | 823,162 | 347,496 | 242,609 |

## Changing a block
Between any two ticks, you can drop a box in the toy's path, or fill the trench that has stopped it:

```stet
was = walker.set_block_height(12, 3, 200 * mm)
```

The toy keeps its stride, its gait and its spring, and walks on the changed floor from the next
tick. Its copies, and the floor that it was placed on, stay as they were. Setting the height that a
block already has does nothing.

A refused change leaves the walker exactly as it was, and fails with a `ChangeError`:

| Reason | When |
|-|-|
| `no_such_block` | The column or the row isn't on the floor. This comes before any other reason. |
| `height_out_of_range` | The height isn't from -2,147,483,648 to 2,147,483,647 micrometers. |
| `body_in_the_way` | The body would be inside the block. Touching it is allowed. |
| `foot_in_the_way` | A lifted foot would be inside the block. |
| `under_a_foot` | A foot is planted on the block. |
| `strands_a_foot` | A lifted foot would have no ground within reach, under it or on its way back. |

The last four depend on where the toy is, so try again once it has moved. A lifted foot's way back
ends where it lifted, but an earlier change can cut it short, even if that change is then undone. So
until the foot lands, `strands_a_foot` can refuse a change that would otherwise have been accepted.

- **Trying again.** A new height gives every leg its seven tries back, if the middle of the block's
  top is at most 200 mm from the toy's center, seen from above. That stops once the body has waited
  for 5,000 ticks.
- **"It has stopped trying".** A halt gives this reason last of all. Changing blocks then won't
  help: the toy names the leg even if you've cleared its way. To get it going, make it advance, so
  that its ticks waited start again from 0. One tick of backing or turning will do, if it's free to
  go that way. Then send it on. If no command moves it, place a new walker.
- **Time and memory.** A change usually takes under a microsecond, and never slows later ticks or
  copies. But while a walker shares its floor with a copy, or with the `Floor` that you kept, its
  next new height copies all of the heights, at 4 bytes a block. A refusal copies nothing.

## What's proved
These hold for every tick, on any floor, after any commands and changes of strength, spring or
blocks. They're claims in windup.stet and proved.stet. Their measurements are spec functions, mainly
in src/rules.stet and src/walker/terms.stet, which repeat the code's on purpose.
- **Balance.** The center of weight is at least 5 mm inside the planted feet's outline: whichever
  way the toy might tip, a planted foot is 5 mm or more farther that way. So no leg lifts unless the
  others keep that margin. A newly placed walker has it too.
- **Footing.** A foot that was planted hasn't moved. Each footprint is on top of a block, at the
  height that you gave, and `touching_down` marks exactly the new ones. Neither a foot nor the body
  is inside a block.
- **Reach.** By the frame's own center and heading, each hip is in its place and each foot is within
  reach. A foot is from 15 to 151 mm from its hip, which the bones can span.
- **Steering.** The body either keeps its place and heading, or goes exactly as far as the command
  and the last frame's gait say. If it's on six feet, strong enough, not run down and told to go,
  it does go, unless that would overstretch a leg or meet a block.
- **Motors.** A leg lifts, or the body moves, only if the legs that stay down can carry it at that
  tick's strength. It rises only if those that were down before any lifted can carry 120% of it.
  The feet and the body keep to the speeds above, though rounding can add under 0.001 mm to a pace.
- **Halts.** It halts exactly when it's at rest on six feet and has a reason to, and a halt changes
  nothing in the walker. If it's told to stop, too weak or run down, it goes no farther, lifts no
  leg, and says just that. Otherwise it says whether a block is in the body's way, and names exactly
  the legs that are at full stretch and have used up their seven tries.
- **Having stopped trying.** A halt says so exactly when it names a leg, and the ticks waited have
  reached 5,000. If it says so, a block that you then change doesn't give that leg its tries back.
  If it names a leg and doesn't say so, a new height nearby does. Counting the ticks waited is only
  tested, and so is their starting again when the toy advances.
- **Tries.** Each step that a leg begins at full stretch uses one try. The legs get their tries back
  when the body advances. They also get them back by the 200 mm rule for a changed block, until the
  body has waited for 5,000 ticks. Nothing else gives them back.
- **Progress.** It never marks time for ever: sooner or later it advances or halts, even if a block
  is changed before every tick.
- **Costs.** Each part of a frame's cost is exactly as in the table above, and a halt costs nothing.
  Reflexes are charged by the activities that the frames show.
- **The spring.** It's never overdrawn. After a tick, what's left is exactly what was there before,
  less the frame's cost, and is never below 0. The frame's strength follows the rule for fading.
- **Running down.** A run-down toy doesn't rise. If its spring and its set strength are left alone,
  it comes to a halt on six feet and says that it has run down, whatever its commands, and
  however blocks are changed. It's run down exactly when what's left is below one of the two bounds
  under "Energy left unused".

A new walker has no spring. Fitting, winding and taking one out do what the table of calls says,
and change nothing else in the walker. A refusal changes nothing at all.

These are proved of changing a block:
- It alters just that block, and returns the height that it had. It moves no part of the toy, uses
  no energy, and leaves the ticks waited alone.
- Afterward each footprint is still on a block, and neither a foot nor the body is inside one.
- A refusal changes nothing at all, and nor does setting the height that the block already has.
- It gives `no_such_block` and `height_out_of_range` exactly when the table says.
- Any other change is accepted if it leaves the toy undisturbed: no foot is planted on the block,
  neither the body nor a lifted foot would be inside it, and each lifted foot could still go back
  to the same foothold, at the same height, without a higher step.

Making a floor, placing a walker, fitting or winding a spring, changing a block and ticking never
panic. A tick also never allocates, and always ends. But your own code can panic, unless it
[checks a speed or a strength](#checking-a-speed-or-a-strength) first.

The compiler still keeps its run-time guards in those calls, so `stet add` counts them, and
`must not panic` in your module rejects the calls. Write `claim never panics` on your own function
instead, which can be proved.

A `Vector`'s `is_within` is exact, and its `length` is the true one rounded down. `is_within` never
panics, and `length` only does for a vector that's longer than the largest Int.

The proofs stop short in three ways:
- They share the table of sines with the code. It's proved to keep lengths to about 0.05%. That
  its values are the true sines is only tested, at all 360,000 headings.
- They're about where things are at the end of each tick, and not the path between two ticks.
- They don't say how soon it advances or halts, or that a search finds a foothold that's there.

## What's only tested
- The toy gets anywhere in good time. The tests cover speed, turning, trenches, and rubble up to
  45 mm.
- A spring of 10,000,000 gives the distances, and leaves the amounts, that are shown above.
- The limits for stairs hold at every speed, with headings, strengths and places drawn at random.
- On three or four feet, the test of balance asks for no more than the 5 mm margin.
- The limit of 10,000 ticks for waiting holds at every strength, on the slowest floors that are
  known and on others like them. Ordinary rough floors, drawn at random, are held to 4,000 at the
  standard strength.
- A search tries different lines, on both sides, and a foot doesn't slip between blocks that meet at
  an edge.
- The reflexes work as described. That includes which ticks a frame shows as `lifting_higher` or
  `feeling_lower`, and so which ticks are charged for one.
- The gait changes as described, the counters settle into each gait, and the body keeps its ride
  height.
- Until it's run down, a toy moves exactly like one with no spring whose strength is set to each
  tick's. A run-down toy's body sinks.
- The knees bend upward, and keep each thigh and shin within 0.02 mm of its length.
- A `Vector`'s `dot`, `cross` and `scaled` only overflow if the answer doesn't fit in an Int.
- A refused change gives the right one of the last four reasons. A change to a lifted foot's way
  back is accepted if the foot still has ground to come down on.
- A change leaves a walker's copies, and the floor that it was placed on, as they were.
- The right ticks are counted as ticks waited, which start from 0 when the toy is placed and
  whenever it advances.
- A place is refused just when the table above says. A floor, a place, a spring or a winding that's
  refused gives the right reason.

The tests in tests/ also check each frame of their walks, including those on random floors, with
geometry of their own: the 5 mm margin of balance, footing, hips, reach, knees, steering, the
motors, a halt's reasons, the cost and the spring's books. The many long walks that test the limits
for stairs and waiting leave those checks out.

## Working on the package
windup.stet has the public calls and their claims, and src/walker has the private helpers that
`tick` calls. The rest of src has a module for each part of the toy. The proofs' lemmas are in
src/proofs, and their bounds against overflow are in src/bounds.stet. Each file in tests is about
one subject, and tests/support has the runner, the floors and the checks that they share. NOTES.md
has the rules that must always hold, and the finer points that this page leaves out.

Run `stet prove --thorough` and `stet test --thorough` after you change the code. Then run
slow/importer.sh, which proves `never panics` from an importer's side and takes about a minute.
bench/main.stet times ticks.
