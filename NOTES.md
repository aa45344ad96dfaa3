# Notes

## Open questions
- The title says "windup", but the brief has motors and no spring. Should it run down? For now it
  doesn't by itself. A caller who wants that lowers the motors' strength between ticks.
- Are "joint positions" points or angles? For now they're points: each leg's hip, knee and foot.
- Do the legs weigh anything? For now they don't, so the center of weight is the body's center.

## Rules that must always hold
1. The toy never tips over. A leg lifts only if the remaining planted feet surround the center of
   weight, and the body never moves out from between them.
2. A planted foot keeps exactly the same floor position.
3. The toy never stands on thin air, and neither a foot nor the body is ever inside a block.
4. No leg is stretched beyond its reach.
5. When it can't find a reachable foothold, the walker stops. It says why whenever it halts, and
   never marks time for ever.
6. A tick uses fixed memory, and always ends.
