# Notes

## Open questions
None.

## Rules that must always hold
1. The toy never tips over. In every frame, and in a newly placed walker, the center of weight is at
   least 5 mm inside every side of the planted feet's outline, which is the smallest convex shape
   that holds them, seen from above. A leg waits to lift, and the body to move, if it would lose
   that margin.
2. A planted foot keeps exactly the same floor position.
3. The toy never stands on thin air, and neither a foot nor the body is ever inside a block. Thighs
   and shins may pass through blocks.
4. No leg is stretched beyond its reach.
5. When it can't find a reachable foothold, the walker stops. It says why whenever it halts, and
   never marks time for ever. Keeping the margin never makes it give a false reason for a halt.
6. A tick uses fixed memory, and always ends.
7. The motors do no more than they can. A leg lifts, or the body moves, only if the legs that stay
   down can carry the body at that tick's strength. It rises only if they can carry 120% of it.
8. The spring is never overdrawn, and its books balance. After every tick, what's left is exactly
   what was there before, less the frame's cost, and is never below 0.
9. A toy that runs down always ends at rest on six feet, and says why.
10. A change to a block alters just that block, and just for that walker. Copies made earlier, and
    the floor that the walker was placed on, stay as they were.
11. A refused change leaves the walker exactly as it was.
12. The limits that README.md gives for stairs and for waiting hold across all the headings, speeds
    and strengths that they cover.
13. A halt says that the toy has stopped trying exactly when it names a leg, and changes to blocks
    no longer give tries back.

## Other rules that a user would notice
- The 5 mm margin is the same at every strength and in every gait. The toy may be up to 2.5 mm more
  careful than that. The margin never stops it on six feet, or keeps it from being placed.
- Joint positions are points. The legs weigh nothing, so the center of weight is the body's center.
- Every tick has a cost, with or without a spring: 1 for each micrometer of travel, 2 for each
  thousandth of a degree of turn, 10 for each micrometer of rise, 10,000 for each leg that lifts,
  and 1,000 for each of the first 30 ticks of reflexes in a step. A halt costs nothing.
- A step's 30 ticks are counted from its lift, even if a spring is fitted or wound in midstride.
- A spring's size is from 500,000 to 1,000,000,000,000. It's fitted fully wound, and replaces any
  other. Winding loses what doesn't fit. A negative amount, or winding with no spring, is refused,
  and if both apply, the reason given is the missing spring. Taking out a spring that isn't there
  does nothing.
- A tick that begins with less than a quarter of the spring has a strength of
  set strength × (size + 4 × left) ÷ (2 × size), rounded down. The motors and gaits go by that.
- A toy is run down in a tick that begins with less than 250,000 left, or whose strength has faded
  below 20 from a set strength of 20 or more. It goes no farther, lifts no leg and doesn't rise, so
  it can halt below its ride height. Its lifted feet finish their steps, and its body can sink.
- Being run down isn't latched. If at least 250,000 is left, a higher set strength can get the toy
  going again, and one below 20 makes it only too weak.
- If the legs that are down can't carry the body, it doesn't fall or sink. It stays where it is,
  while the lifted feet finish their steps.
- There's nothing to stand on beyond the floor's edges.
- A height has to fit in 32 bits, which is about 2 km either way.
- Between any two ticks, the caller can set the height of one block of a walker's floor, and is told
  the height that it had. That costs no energy. Setting the height that a block already has does
  nothing, even under a foot.
- Besides a block that isn't on the floor and a height that doesn't fit, these changes are refused,
  since they would break rules 2, 3, 5 or 9. Each has its reason, and the caller can try again once
  the toy has moved:
  - A new height for a block that a foot is planted on.
  - A height that would put a lifted foot, or the body, inside the block. Touching is allowed.
  - A height that would leave a lifted foot nowhere to come down, under it or on its way back. That
    way ends where it lifted, or sooner if an earlier change cut it short. Ground farther along its
    step doesn't count, since it may never get there.
- If a change is refused for several reasons, it gives the first of these: the block isn't on the
  floor, the height doesn't fit, the body is in the way, and then each leg's, in the legs' order.
- A new height gives every leg its seven tries back, if the middle of the block's top is at most
  200 mm from the toy's center, seen from above. The count of ticks that the body has waited goes on
  as it was. Once that's 5,000, no change gives tries back until the body has advanced.
- The toy doesn't see a change, and only finds it by touch. But its body waits, if need be, so that
  a lifted foot can still get back to ground that's within its reach.
- If speed and turn add up to more than 100, ignoring their signs, both are scaled down.
- The body moves by whole micrometers, so at the very slowest speeds it strays from its heading by
  up to about 8 degrees. It turns by whole thousandths of a degree, rounded toward 0, so the very
  slowest turn can lose nearly half of its rate.
- The body pauses while it waits for a leg, as it does in its first stride, or to keep the 5 mm
  margin. That isn't a halt.
- A leg has no foothold when it's at full stretch, and seven steps along different lines haven't
  freed the body. That can take a few thousand ticks, and can miss a foothold between the lines,
  or one that came within reach as the body rose or sank after its line was tried.
- Neither a new command nor a change to the spring starts a new search. Only advancing does, or a
  new height for a block nearby. Until then, a leg that has given up is named at once under any
  command that it holds back.
- A leg that's as high as it can go may skim the top of a block. It has no footprint there.
- If the body has waited for 5,000 ticks, the rhythm pauses until it moves, and only the legs that
  are at full stretch step.
- The body stops going forward at once, but a halt is only reported after the feet are down and the
  body's height has settled.
- A walker that's told to stop, too weak or run down doesn't report what's in its way.
- A halt isn't latched, and another command can lead the toy away. Very rough ground can trap it.
- Below a tick's strength of 34 there's no tripod, below 25 no ripple, and below 20 the toy halts.
  "The motors are too weak" only means that the set strength is below 20.
- The gait only changes at the end of a tick in which there's no reason to halt. So a halted toy
  shows the gait that it had, and the first tick after a change of strength is at the old pace.
- A gait's count of legs is what the rhythm aims for. When reflexes make steps late, fewer can be
  down, even three in a wave, as long as they keep the 5 mm margin and can carry the body.
