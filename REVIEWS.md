# Reviews

## 2027-01-09, at a3a8da9
**No bug found.**

### What I tried
All of it went through a separate program that imports the package.
- 20,000 random texts, of which 17,784 were flattened and the rest refused as curved. I checked the
  printed tables against exact arithmetic in Python, on and just beside every breakpoint. The same
  went for the solutions, extremes, cliffs and levelled tables, on bounded ranges that included
  points and empty ones. Both forms of each text read back, and so did each written-back formula.
- 5,000 numbers of up to 400 digits: reading, printing and `to_float`, with ties, subnormals and
  overflow.
- About 80 odd texts and numbers: commas, stray points, `1e3`, `1_000`, `3%`, Unicode signs and
  spaces, CR LF, chained divisions and minus signs, and products that are curved only where unused.
- Twelve kinds of tree 10,000 deep, with and without a curve at the bottom, and text near the limit
  on nesting, each in a development build too.
- Twelve kinds of schedule with 10,000 to 50,000 parts. No call took more than about a second.

### For the owner to decide
These are gaps that README.md or NOTES.md names, and that could hurt a user.
1. **A decimal comma gives a wrong table without warning.** `min(0,03 * x, 25)` is read as
   `min(0, 3 * x, 25)`, so the fee on any positive amount is 0. `min(x, 2.500,00)` is 0 there too.
   You accepted this for `min(x, 2,5)`. But in these two, an operand is written `03` or `00`, which
   is hardly ever meant. Should they be refused?
2. **A compact text can keep a space that the ticket takes out.** `max(0, 100 - x)` gives
   `max(0, 100-x)`, which is one character more than the ticket's rule, and could overfill a field.
   Without the space, `parse` would refuse it. This is the open question in NOTES.md, and I'd keep
   the space.
3. **The calls under Cliffs are slow on long fractions.** Take `x` times `(if x < i then 1 else 0.99)`
   for each i below 2,000. `flatten` takes 6 s, but on `0 <= x <= 100000000`, `setbacks` and
   `overcharges` take 74 s together, and the two levellings 33 s. With 360 rates, each pair takes
   about a second or less. You accepted the slow formulas under Size before these calls existed.
4. **A short text can take a lot of time and memory.** `abs(2*…-1)` nested 20 deep is 181 characters,
   has a million pieces and takes 6 s. Each further level doubles the pieces, and the package has no
   limit of its own. That only matters if strangers can give it formulas.

The other named gaps behave as described: a hidden curve is refused, a drop isn't a falling stretch,
levelling can leave a drop at the range's end, and `Fraction(1, 0)`, an empty `:min` and a tree
100,000 deep all panic.

### A small thing
The deepest text that's read has 999 pairs of parentheses. With 1,000, `parse` says "nested more
than 1000 levels deep", though by NOTES.md's count that's exactly 1,000. No real formula comes near.
