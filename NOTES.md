# Notes

## Open questions
- **What are the plant's real figures?** SPEC.md names no colors, models or amounts. Those in
  src/plant.stet are made up, and a body's needs depend on its model alone.
- **What if the color stays the same, but the canister runs short?** The robot refills only at a
  color change, so this counts as a change to the same color: a new block, a refill and a purge.
- **Does the shift's first fill cost a purge?** It does here, since the console can't know what the
  last shift left in the robot. So a shift has as many purges as blocks.
- **Which advice can be overridden?** Only the advice to extend. A new block is advised only when
  extending would spray the wrong color or run the canister dry, so that override is refused.
- **Is paint that's left in the canister at a change used?** Not here, as SPEC.md's sum leaves it out.

## Rules that must always hold
1. A block is extended only if every component that the body needs is still in the canister.
2. No component of the canister's remaining paint ever goes below zero.
3. A color change always refills the canister with the new color, less the purge.
4. The summary's paint used equals the sum of every painted body's needs plus the purges.
5. No body is painted in another color than its own.
6. The console never advises a purge that isn't needed.
7. The advice is never overridden unless the operator was asked, and said yes.
