# Reviews

## 2027-01-08, after "Let the caller change a block during a walk"
**No bug found.**

### What was tried
These ran through throwaway callers, in an optimized build.
- **Floors that it should always cross.** It never halted on level ground, under 3,400 commands at
  each of four strengths, or on 45,000 floors of rubble up to 45 mm, with steering that was steady
  or changed as often as every tick. It went up and down both kinds of stairs in NOTES.md from 120
  starting places, at six speeds and four strengths, and crossed a trench one block wide at six
  headings.
- **Waiting.** On 100,000 rough floors, most with pits, the longest wait that was measured under a
  steady command was 3,095 ticks. Filling a trench after the first halt got the toy going in all
  2,160 tries.
- **Changing blocks.** 33 million changes of up to 45 mm around a walking toy caused no halt, and
  none was refused as stranding a foot. In 8,000 walks with walls and pits set beside the feet,
  every refusal and its reason matched a separate model of the rules in NOTES.md. Copies and the
  first floor kept their heights, and a far change before every tick altered no frame.
- **Limits.** Those walks went the same way at the top and the bottom of the 32-bit heights, and the
  bones stayed within 0.004 mm of their lengths. A tick took 0.4 microseconds and a change 0.14, on
  1,600 blocks and on 16 million. A copy followed by a refusal didn't copy the floor.
- The ticket's cases, both examples, the demo and slow/importer.sh give what the documents say.

### For the owner to decide
None of these is a bug, since the documents allow each, but each could catch a user out. The walks
are on 7 rows of 40 blocks at height 0, from (120 mm, 140 mm) at a speed of 100, unless they say
otherwise.
1. **It can say "no foothold" on a level floor.** In the ticket's case 5, a designer who has made
   three tries at mending a trench then fills it, and the toy halts at once. The ticket asks for
   that, but the halt reads like a real dead end, and the caller can't see the count of 5,000.
   Should the halt say that the toy has stopped trying?
2. **A change of several blocks can be left half made.** After tick 100, set all of column 7 to
   -500 mm. Six blocks are dug, and (7, 5) is refused with `strands_a_foot`. The ticket names no
   such refusal, so a caller who follows it may not expect to handle one.
3. **A change that's undone can still get a later one refused.** After tick 5, setting (1, 5) to
   -500 mm is accepted. But if (0, 5) is first set to 200 mm and straight back to 0, it's refused
   with `strands_a_foot`, though the floor and the toy's place are the same. NOTES.md allows this,
   but README.md's table doesn't lead a user to expect it.
4. **"No foothold" often means that the only ground left is near the edge of a leg's reach.** On
   3,000 floors of 9 rows where 30% of the blocks were pits, the toy halted on the way 515 times. In
   290 of those, each leg that was named had ground at least 3 mm inside its reach. That ground was
   never 10 mm inside, and none of the seven lines crossed more than a pace of it.
5. **It can walk into places that it can't simply leave.** On six stairs of 25 mm that are one block
   deep, from column 8, it halts at x = 423.111 mm, and going backward it halts again at 375.271 mm.
   On floors with heights from -60 to 60 mm, 40 of 2,913 halts weren't escaped by any one of five
   ways of backing or turning.
6. **A strength of 101, or a speed of 102, panics in the caller's own code,** while a bad block,
   height or spring is refused with a reason. It matters if the number comes from a slider or a
   file.
