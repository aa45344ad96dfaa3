# Notes

## Open questions
None.

## Rules that must always hold
1. The toy never tips over. In every frame, and in a newly placed walker, the center of weight is at
   least 5 mm inside every side of the planted feet's outline, which is the smallest convex shape
   that holds them, seen from above. A leg waits to lift, and the body to move, if it would lose
   that margin.
2. A planted foot keeps exactly the same floor position.
3. The toy never stands on thin air, and neither a foot nor the body is ever inside a block. Thighs
   and shins may pass through blocks.
4. No leg is stretched beyond its reach.
5. When it can't find a reachable foothold, the walker stops. It says why whenever it halts, and
   never marks time for ever. Keeping the margin never makes it give a false reason for a halt.
6. A tick uses fixed memory, and always ends.
7. The motors do no more than they can. A leg lifts, or the body moves, only if the legs that stay
   down can carry the body at that tick's strength. It rises only if they can carry 120% of it.
8. The spring is never overdrawn, and its books balance. After every tick, what's left is exactly
   what was there before, less the frame's cost, and is never below 0.
9. A toy that runs down always ends at rest on six feet, and says why.

## Other rules that a user would notice
- The 5 mm margin is the same at every strength and in every gait. The toy may be up to 2.5 mm more
  careful than that. The margin never stops it on six feet, or keeps it from being placed.
- Joint positions are points. The legs weigh nothing, so the center of weight is the body's center.
- Every tick has a cost, with or without a spring: 1 for each micrometer of travel, 2 for each
  thousandth of a degree of turn, 10 for each micrometer of rise, 10,000 for each leg that lifts,
  and 1,000 for each of the first 30 ticks of reflexes in a step. A halt costs nothing.
- A step's 30 ticks are counted from its lift, even if a spring is fitted or wound in midstride.
- A spring's size is from 500,000 to 1,000,000,000,000. It's fitted fully wound, and replaces any
  other. Winding loses what doesn't fit. A negative amount, or winding with no spring, is refused,
  and if both apply, the reason given is the missing spring. Taking out a spring that isn't there
  does nothing.
- A tick that begins with less than a quarter of the spring has a strength of
  set strength × (size + 4 × left) ÷ (2 × size), rounded down. The motors and gaits go by that.
- A toy is run down in a tick that begins with less than 250,000 left, or whose strength has faded
  below 20 from a set strength of 20 or more. It goes no farther, lifts no leg and doesn't rise, so
  it can halt below its ride height. Its lifted feet finish their steps, and its body can sink.
- Being run down isn't latched. If at least 250,000 is left, a higher set strength can get the toy
  going again, and one below 20 makes it only too weak.
- If the legs that are down can't carry the body, it doesn't fall or sink. It stays where it is,
  while the lifted feet finish their steps.
- There's nothing to stand on beyond the floor's edges.
- A height has to fit in 32 bits, which is about 2 km either way. A floor never changes.
- If speed and turn add up to more than 100, ignoring their signs, both are scaled down.
- The body moves by whole micrometers, so at the very slowest speeds it strays from its heading by
  up to about 8 degrees. It turns by whole thousandths of a degree, rounded toward 0, so the very
  slowest turn can lose nearly half of its rate.
- The body pauses while it waits for a leg, as it does in its first stride, or to keep the 5 mm
  margin. That isn't a halt.
- A leg has no foothold when it's at full stretch, and seven steps along different lines haven't
  freed the body. That can take a few thousand ticks, and can miss a foothold between the lines,
  or one that came within reach as the body rose or sank after its line was tried.
- Neither a new command nor a change to the spring starts a new search. Only advancing does, so a
  leg that has given up is named at once under any command that it holds back.
- Steep stairs can stop the toy, though it could take any one of their steps. It manages steps of
  25 mm that are three blocks deep, and steps of 45 mm that are four blocks deep.
- A leg that's as high as it can go may skim the top of a block. It has no footprint there.
- If the body has waited for 5,000 ticks, the rhythm pauses until it moves, and only the legs that
  are at full stretch step.
- The body stops going forward at once, but a halt is only reported after the feet are down and the
  body's height has settled.
- A walker that's told to stop, too weak or run down doesn't report what's in its way.
- A halt isn't latched, and another command can lead the toy away. Very rough ground can trap it.
- Below a tick's strength of 34 there's no tripod, below 25 no ripple, and below 20 the toy halts.
  "The motors are too weak" only means that the set strength is below 20.
- The gait only changes at the end of a tick in which there's no reason to halt. So a halted toy
  shows the gait that it had, and the first tick after a change of strength is at the old pace.
- A gait's count of legs is what the rhythm aims for. When reflexes make steps late, fewer can be
  down, even three in a wave, as long as they keep the 5 mm margin and can carry the body.
