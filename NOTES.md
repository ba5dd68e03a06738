# Notes

## Open questions about the spec
- **What is a step?** Here it's placing a patch or taking one back. An option that clashes is
  crossed out without a step, and is counted separately.
- **Is the "running time" the animation's or the solver's?** Here it's the animation's. The step
  limit is what bounds the solver.
- **Does a fabric match at a corner?** Here it doesn't: only two sides that share a seam touch.

## Rules that must always hold
1. No patch is on the quilt twice.
2. A finished quilt fills the grid, and has no matching fabrics touching.
3. The steps shown plus the steps summarized equal the steps that the solver took.
4. Students are told that no layout exists only if none does. Reaching the step limit is never
   presented as that.
5. The reason given for a retreat is the real one.
6. The solver takes no more steps than the limit, and the animation lasts the running time.
