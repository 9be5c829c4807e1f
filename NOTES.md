# Notes

## Open questions
- **When would a product "make a piece curved"?** We refuse a product if its own graph is curved on
  a stretch of inputs where the formula uses it. So `x * max(x, 0)` is accepted in a branch that
  only negative inputs reach, and `x * x` in a branch that only one input reaches. But
  `x * x - x * x` and `min(x * x, -1)` are refused, although the curve doesn't show in the result.
  To accept those in general would take irrational breakpoints.
- **Is a downward jump a "stretch where the result falls"?** We say that a stretch holds more than
  one input, so a drop between two rising pieces is listed only among the jumps.

## Rules that must always hold
1. The table gives what the formula gives, at every input, including exactly on a breakpoint.
2. Nothing is rounded, and no number is too large.
3. Formulas that describe the same function give the same table.
4. A product that would make a piece curved is refused, with the path that leads to it. Nothing
   else is refused.
5. Solving for a target finds every input that gives it, and no other.
6. No jump, flat stretch or falling stretch is missed or made up.
7. The formula that's written back from a table describes the same function.
