# Reviews

## 2027-01-08, after "Let the caller change a block during a walk"
**No bug found.**

### What was tried
These ran through throwaway callers, in an optimized build.
- **Floors that it should always cross.** It never halted on level ground, under 3,400 commands at
  each of four strengths, or on 45,000 floors of rubble up to 45 mm, with steering that was steady
  or changed as often as every tick. It went up and down both kinds of stairs in NOTES.md from 120
  starting places, at six speeds and four strengths, and crossed a trench one block wide at six
  headings.
- **Waiting.** On 100,000 rough floors, most with pits, the longest wait that was measured under a
  steady command was 3,095 ticks. Filling a trench after the first halt got the toy going in all
  2,160 tries.
- **Changing blocks.** 33 million changes of up to 45 mm around a walking toy caused no halt, and
  none was refused as stranding a foot. In 8,000 walks with walls and pits set beside the feet,
  every refusal and its reason matched a separate model of the rules in NOTES.md. Copies and the
  first floor kept their heights, and a far change before every tick altered no frame.
- **Limits.** Those walks went the same way at the top and the bottom of the 32-bit heights, and the
  bones stayed within 0.004 mm of their lengths. A tick took 0.4 microseconds and a change 0.14, on
  1,600 blocks and on 16 million. A copy followed by a refusal didn't copy the floor.
- The ticket's cases, both examples, the demo and slow/importer.sh give what the documents say.

### For the owner to decide
None of these is a bug, since the documents allow each, but each could catch a user out. The walks
are on 7 rows of 40 blocks at height 0, from (120 mm, 140 mm) at a speed of 100, unless they say
otherwise.
1. **It can say "no foothold" on a level floor.** In the ticket's case 5, a designer who has made
   three tries at mending a trench then fills it, and the toy halts at once. The ticket asks for
   that, but the halt reads like a real dead end, and the caller can't see the count of 5,000.
   Should the halt say that the toy has stopped trying?
2. **A change of several blocks can be left half made.** After tick 100, set all of column 7 to
   -500 mm. Six blocks are dug, and (7, 5) is refused with `strands_a_foot`. The ticket names no
   such refusal, so a caller who follows it may not expect to handle one.
3. **A change that's undone can still get a later one refused.** After tick 5, setting (1, 5) to
   -500 mm is accepted. But if (0, 5) is first set to 200 mm and straight back to 0, it's refused
   with `strands_a_foot`, though the floor and the toy's place are the same. NOTES.md allows this,
   but README.md's table doesn't lead a user to expect it.
4. **"No foothold" often means that the only ground left is near the edge of a leg's reach.** On
   3,000 floors of 9 rows where 30% of the blocks were pits, the toy halted on the way 515 times. In
   290 of those, each leg that was named had ground at least 3 mm inside its reach. That ground was
   never 10 mm inside, and none of the seven lines crossed more than a pace of it.
5. **It can walk into places that it can't simply leave.** On six stairs of 25 mm that are one block
   deep, from column 8, it halts at x = 423.111 mm, and going backward it halts again at 375.271 mm.
   On floors with heights from -60 to 60 mm, 40 of 2,913 halts weren't escaped by any one of five
   ways of backing or turning.
6. **A strength of 101, or a speed of 102, panics in the caller's own code,** while a bad block,
   height or spring is refused with a reason. It matters if the number comes from a slider or a
   file.

## 2027-01-08, a second review of the same program
**Two bugs found.** Each is a walk that the documents rule out. Neither breaks a rule of safety.

Ticks are counted from 1, and blocks are given as (column, row). Blocks that aren't named are at
height 0, and there's no spring.

### Bugs
1. **Stairs that it's said to manage stop it, if it meets them at an angle.**
   - *Input.* A floor of 40 by 40 blocks, which rises by 45 mm at each of columns 8, 12, 16 and 20.
     Place the toy at (120 mm, 140 mm) with a heading of 20 degrees, and walk at a speed of 100.
   - *Right answer.* It climbs all four, as it does at a heading of 0. NOTES.md says that it manages
     "steps of 45 mm that are four blocks deep", and sets no condition on the heading.
   - *What it did.* It halts at tick 1857, at x = 400.740 mm, with "no foothold for right_front".
     With drops of 45 mm instead, it halts at tick 1691. Going up, 19 of the 100 forward speeds fail
     at 5 degrees, 57 at 10 degrees, and all of them at 17 degrees. At a speed of 100, it climbed
     steps of 38 mm that were four blocks deep, and of 45 mm that were five deep, at every whole
     heading from 0 to 60 degrees.
2. **A weak toy can mark time for more than 4,000 ticks.** This is rare: a search for long waits
   found these floors. The longest wait that it printed at a strength of 35 was 3,808 ticks.
   - *Input.* A floor of 9 by 9 blocks. Place the toy at (175 mm, 160 mm) with a heading of 0, set
     its strength to 20, and walk at a speed of 100. The blocks are:
     - -500 mm: (5, 1), (6, 1), (7, 1), (8, 1), (5, 2), (5, 6), (8, 6)
     - -40 mm: (6, 0), (4, 6)
     - 20 mm: (7, 6)
     - 30 mm: (7, 0)
     - 40 mm: (6, 2), (2, 6), (6, 6)
   - *Right answer.* README.md says that "under a steady command, on a floor that's left alone, it
     advances or halts within 4,000 ticks". A caller could use that as a time limit.
   - *What it did.* It last advances at tick 4786, and doesn't halt until tick 8848, which is 4,062
     ticks later.
   - *A longer one.* The same size and strength, from (180 mm, 188 mm) with a heading of 47 degrees,
     a speed of 99 and a turn of -2. It last advances at tick 9480, and halts 5,077 ticks later. So
     one wait can use up the 5,000 ticks that README.md calls "about three whole searches".
     - -500 mm: (5, 2), (5, 3), (6, 3), (7, 3), (8, 3), (6, 4), (7, 4), (8, 4), (2, 5), (8, 5),
       (3, 6), (8, 6), (3, 7), (4, 8)
     - -40 mm: (1, 4)
     - 40 mm: (4, 2), (7, 2), (7, 5), (2, 6), (3, 8), (5, 8)

### What else was tried
These ran in a throwaway project that imported the package, and showed nothing wrong.
- **Stairs.** Met squarely, neither kind stopped it in 44,640 walks up and down, at every speed from
  1 to 100. It took twelve stairs of 25 mm, and a single step of 45 mm, both forward and backward
  at angles of up to 70 degrees.
- **The spring.** On 10,000 floors whose blocks were each at 0 or 45 mm, small springs ran down and
  were wound 130,000 times. The toy always crossed, its books balanced, and it halted within 100
  ticks of running down. Until then it moved like a toy with no spring and each tick's strength.
- **Edges and corners.** On small level floors, some command led away from each of 54,489 halts.
- **Rhythm.** After rubble and jumbled commands and strengths, about 20,000 toys on level ground
  were all back in their fastest allowed gait, with no pauses, within 1,000 ticks.
- **Placing.** 500,000 placings and their refusals matched a separate model.
- **Geometry.** No knee bent downward or inward in 13 million frames on rough ground. The slowest
  walk strayed by just under 8 degrees. `dot` and `cross` were exact at the limits of an Int.

### For the owner to decide
The documents allow both of these. The walks are on level ground, with a spring of 10,000,000.
1. **Walking slowly wastes most of a winding.** It goes 4,802 mm at a speed of 100, 877 mm at 10,
   634 mm at 7, and then farther again, 867 mm, at 5. A short step costs as much as a long one, but
   README.md's "How far one winding goes" doesn't say that the speed matters.
2. **"The spring has run down" can come with a quarter of it left.** At a set strength of 20, the
   toy halts with 2,499,726 left. README.md's formula implies that, but its words are only "some
   energy unused".
