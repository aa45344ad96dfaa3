# Notes

## Open questions
None.

## Rules that must always hold
1. The toy never tips over. In every frame, and in a newly placed walker, the center of weight is at
   least 5 mm inside every side of the planted feet's outline.
2. A planted foot keeps exactly the same floor position.
3. The toy never stands on thin air, and neither a foot nor the body is ever inside a block.
4. No leg is stretched beyond its reach.
5. The toy never marks time for ever. When it can't find a reachable foothold, or has run down, it
   ends at rest on six feet.
6. Every halt says why, and gives no false reason. It says that the toy has stopped trying exactly
   when it names a leg, and changes to blocks no longer give tries back.
7. A tick uses fixed memory, and always ends.
8. The motors do no more than they can. A leg lifts, or the body moves, only if the legs that stay
   down can carry the body at that tick's strength. It rises only if they can carry 120% of it.
9. The spring is never overdrawn, and its books balance. After every tick, what's left is exactly
   what was there before, less the frame's cost, and is never below 0.
10. A change to a block alters just that block, and just for that walker, and one that's refused
    alters nothing. Copies made earlier, and the floor that the walker was placed on, stay as they
    were.
11. The limits that README.md gives for stairs and for waiting hold across all the headings, speeds
    and strengths that they cover.

## Other rules that a user would notice
- Joint positions are points. The legs weigh nothing, so the center of weight is the body's center.
- The toy may be up to 2.5 mm more careful than the 5 mm margin, but the margin never stops it on
  six feet, or keeps it from being placed.
- The body moves by whole micrometers, so at the very slowest speeds it strays from its heading by
  up to about 8 degrees. It turns by whole thousandths of a degree, rounded toward 0, so the very
  slowest turn can lose nearly half of its rate.
- The body pauses while it waits for a leg, as it does in its first stride. If the legs that are
  down can't carry it, it doesn't fall or sink, and the lifted feet finish their steps. Neither is a
  halt.
- A leg that's as high as it can go may skim the top of a block. It has no footprint there.
- Below a tick's strength of 34 there's no tripod, and below 25 no ripple.
- The gait only changes at the end of a tick in which there's no reason to halt. So a halted toy
  shows the gait that it had, and the first tick after a change of strength is at the old pace.
- A gait's count of legs is what the rhythm aims for. When reflexes make steps late, fewer can be
  down, even three in a wave, as long as they keep the 5 mm margin and can carry the body.
- A search can miss a foothold between the lines of its seven tries, or one that came within reach
  as the body rose or sank after its line was tried.
- A leg that has used up its tries is named at once under any new command that it holds back.
- If the body has waited for 5,000 ticks, the rhythm pauses until it moves, and only the legs that
  are at full stretch step.
- The body stops going forward at once, but a halt is only reported after its height has settled. A
  run-down toy can't rise, so it can halt below its ride height.
- No halt is latched, and another command can lead the toy away, though very rough ground can trap
  it. If a run-down toy has at least 250,000 left, a higher set strength can get it going again, and
  one below 20 makes it only too weak.
- A step's 30 ticks of charged reflexes are counted from its lift, even if a spring is fitted or
  wound in midstride.
- Winding by a negative amount with no spring is refused for the missing spring. Taking out a spring
  that isn't there does nothing.
- A block can be set to the height that it has even under a foot, and can rise to touch a lifted
  foot.
- If a change is refused for several reasons, it gives the first of these: the block isn't on the
  floor, the height doesn't fit, the body is in the way, and then each leg's, in the legs' order.
- The toy doesn't see a change, and only finds it by touch. But its body waits, if need be, so that
  a lifted foot can still get back to ground that's within its reach. Ground farther along the step
  doesn't count, since the foot may never get there.
