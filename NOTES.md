# Notes

## Rules that must always hold
1. The table gives what the formula gives, at every input, including exactly on a breakpoint. So
   does the formula that's written back from the table.
2. Nothing is rounded, and no number is too large.
3. Formulas that describe the same function give the same table.
4. A product that would make a piece curved is refused, with the path that leads to it. `flatten`
   refuses nothing else.
5. No solution, jump, flat stretch or falling stretch is missed or made up.
6. An input is listed as set back exactly when a smaller one in the range gives more, and as
   overcharged exactly when a greater one gives less.
7. No input in the range goes beyond a least, greatest or worst value, and one that's called
   reached is reached at just the inputs listed.
8. A levelled table never falls within the range, and moves no value further than that needs.
   Outside the range it moves none.
9. A question about a range is refused if the range is empty, and levelling is refused if a single
   input's loss or excess is endless. Neither is refused for anything else.
10. A number that's written with commas between its thousands is never read as several numbers.
11. A formula that was read prints as text that's read back as the same function, under the same
    limit on nesting. That goes for its compact text too. Any formula's compact text is its usual
    text with nothing but spaces taken out, and a word such as `else` never runs into its neighbor.
12. By default, any text is read or refused, in every build, and never causes a panic. What's read
    can be flattened, or refused as curved, and printed in both forms.

## Other rules
- The inputs are all the rational numbers, so a fee's table covers negative amounts too.
- An empty sum is 0, an empty product is 1, an empty `all_of` holds and an empty `any_of` doesn't.
- The first branch whose condition holds is taken. A condition is used wherever no earlier branch
  was taken, and all of it counts there: `and` and `or` don't stop early to skip a curved product.
- If several products are curved, the first in reading order is reported, and an inner one before
  the one around it.
- A refusal's stretch needn't be all of the inputs on which the product is curved. It leaves out its
  ends, and the formula uses the product at every input in it.
- Text has two depths, and each may reach the limit by itself. A level of conditions is a pair of
  parentheses around a condition. A level of formulas is any other pair, even inside a condition, or
  an `if` that comes straight after `then`. Nothing else is a level, so `if x < 1 then 1 else 2` has
  none. Text that's too deep is refused just after the `(` or the `then` that begins one level too
  many.
- A division by zero, or by what isn't a number, is a mistake at the start of the divisor. So
  `x / 0,500` and `1 / min(x, 2,500)` are refused for that, and not for the comma.
- A number prints as a decimal if that's exact, and otherwise as a ratio such as `1/3`.
- A breakpoint goes with the piece on its right if it's on that line, or else with the one on its
  left. If it's on neither, it's a piece of one input, which is a jump and not a flat stretch.
- A falling stretch runs on through a bend or a downward jump, and ends at an upward one. A drop
  between two pieces that don't fall is only a jump.
- If a cliff's losses or excesses are endless, its worst has no bound, and the list is still given.
