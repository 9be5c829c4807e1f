# Notes

## Rules that must always hold
1. The table gives what the formula gives, at every input, including exactly on a breakpoint.
2. Nothing is rounded, and no number is too large.
3. Formulas that describe the same function give the same table.
4. A product that would make a piece curved is refused, with the path that leads to it. `flatten`
   refuses nothing else.
5. Solving for a target finds every input that gives it, and no other.
6. No jump, flat stretch or falling stretch is missed or made up.
7. The formula that's written back from a table describes the same function.
8. A number that's written with commas between its thousands is never read as several numbers.
9. Whatever the package prints for a formula that it read, usual or compact, it reads back under the
   same limit on nesting, as the same function.
10. An input is listed as set back exactly when a smaller one in the range gives more, and as
    overcharged exactly when a greater one gives less.
11. A levelled table never falls within the range, and moves no value further than that needs.
    Outside the range it moves none.
12. No input in the range goes beyond a least, greatest or worst value, and one that's called
    reached is reached at just the inputs listed.
13. A question about a range is refused if the range is empty, and levelling is refused if a single
    input's loss or excess is endless. Neither is refused for anything else.
14. A formula's compact text differs from its usual text only by having fewer spaces, or is the same.
15. A word such as `else` never runs into what's beside it.
16. By default, any text is read or refused, in every build, and never causes a panic. What's read
    can be flattened, or refused as curved, and printed in both forms.

## Other rules
- The inputs are all the rational numbers, so a fee's table covers negative amounts too.
- A breakpoint goes with the piece on its right if it's on that line, or else with the one on its
  left. If it's on neither, it's a piece of one input, which is a jump and not a flat stretch.
- A falling stretch runs on through a bend or a downward jump, and ends at an upward one.
- A drop between two pieces that don't fall is a jump, and not a falling stretch.
- The first branch whose condition holds is taken. A condition is used wherever no earlier branch
  was taken, and all of it counts there: `and` and `or` don't stop early to skip a curved product.
- Each product is judged by itself. A curve that the rest of the formula would hide is still
  refused, as in `x * x - x * x` and `min(x * x, -1)`. So parentheses matter:
  `max(x, 0) * x * min(x, 0)` is accepted, and `max(x, 0) * (x * min(x, 0))` is refused.
- A product is only judged on stretches of inputs where the formula uses it. So `x * max(x, 0)` is
  accepted in a branch that only negative inputs reach, and `x * x` in one that only one input
  reaches.
- If several products are curved, the first in reading order is reported, and an inner one before
  the one around it.
- A refusal's stretch needn't be all of the inputs on which the product is curved. It leaves out its
  ends, and the formula uses the product at every input in it.
- An empty sum is 0, an empty product is 1, an empty `all_of` holds and an empty `any_of` doesn't.
- Text has two depths, and each may reach the limit by itself. A level of conditions is a pair of
  parentheses around a condition. A level of formulas is any other pair, even inside a condition, or
  an `if` that comes straight after `then`. Nothing else is a level, so `if x < 1 then 1 else 2` has
  none. Printing a formula that was read never adds a level.
- Text that's too deep is refused just after the `(` or the `then` that begins one level too many.
- A division by zero, or by what isn't a number, is a mistake at the start of the divisor. So
  `x / 0,500` and `1 / min(x, 2,500)` are refused for that, and not for the comma.
- A value that's reached at one place and only approached at another is reached.
- An interval's worst loss or excess is taken over that interval's own inputs. If their losses or
  excesses are endless, it has no bound, and the list is still given.
- An empty range is refused as empty, even on a table that couldn't be levelled.
- Levelling can leave a drop at an end of the range, since the inputs beyond it keep their values.
- A number prints as a decimal if that's exact, and otherwise as a ratio such as `1/3`.
- In a compact text, a space that's after a comma and before `if` stays, since it's beside a word:
  `min(x, if x<1 then 2 else 3)`.
