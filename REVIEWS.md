# Reviews

## 2027-01-09, at a3a8da9
**No bug found.**

### What I tried
All of it went through a separate program that imports the package.
- 20,000 random texts, of which 17,784 were flattened and the rest refused as curved. I checked the
  printed tables against exact arithmetic in Python, on and just beside every breakpoint. The same
  went for the solutions, extremes, cliffs and levelled tables, on bounded ranges that included
  points and empty ones. Both forms of each text read back, and so did each written-back formula.
- 5,000 numbers of up to 400 digits: reading, printing and `to_float`, with ties, subnormals and
  overflow.
- About 80 odd texts and numbers: commas, stray points, `1e3`, `1_000`, `3%`, Unicode signs and
  spaces, CR LF, chained divisions and minus signs, and products that are curved only where unused.
- Twelve kinds of tree 10,000 deep, with and without a curve at the bottom, and text near the limit
  on nesting, each in a development build too.
- Twelve kinds of schedule with 10,000 to 50,000 parts. No call took more than about a second.

### For the owner to decide
These are gaps that README.md or NOTES.md names, and that could hurt a user.
1. **A decimal comma gives a wrong table without warning.** `min(0,03 * x, 25)` is read as
   `min(0, 3 * x, 25)`, so the fee on any positive amount is 0. `min(x, 2.500,00)` is 0 there too.
   You accepted this for `min(x, 2,5)`. But in these two, an operand is written `03` or `00`, which
   is hardly ever meant. Should they be refused?
2. **A compact text can keep a space that the ticket takes out.** `max(0, 100 - x)` gives
   `max(0, 100-x)`, which is one character more than the ticket's rule, and could overfill a field.
   Without the space, `parse` would refuse it. This is the open question in NOTES.md, and I'd keep
   the space.
3. **The calls under Cliffs are slow on long fractions.** Take `x` times `(if x < i then 1 else 0.99)`
   for each i below 2,000. `flatten` takes 6 s, but on `0 <= x <= 100000000`, `setbacks` and
   `overcharges` take 74 s together, and the two levellings 33 s. With 360 rates, each pair takes
   about a second or less. You accepted the slow formulas under Size before these calls existed.
4. **A short text can take a lot of time and memory.** `abs(2*…-1)` nested 20 deep is 181 characters,
   has a million pieces and takes 6 s. Each further level doubles the pieces, and the package has no
   limit of its own. That only matters if strangers can give it formulas.

The other named gaps behave as described: a hidden curve is refused, a drop isn't a falling stretch,
levelling can leave a drop at the range's end, and `Fraction(1, 0)`, an empty `:min` and a tree
100,000 deep all panic.

### A small thing
The deepest text that's read has 999 pairs of parentheses. With 1,000, `parse` says "nested more
than 1000 levels deep", though by NOTES.md's count that's exactly 1,000. No real formula comes near.

## 2027-01-09, at 2aa09a6
**One bug, a small one:** the depths that README.md promises don't hold in a JavaScript, Wasm or
Python build. I saw no wrong answer, and no panic in a native program.

### The bug: input within the promised depth panics outside a native program
Under Size, README.md says that a tree "can be 10,000 deep, in any build", and that `parse` refuses
text that's nested more than 1,000 levels deep. To see it fail, put this in a package that imports
this one, and run `stet release host.stet --lib js -o DIR`, or the same with `wasm` or `python`.

```stet
pub module

import you/piecewise { Formula, Fraction }

export fn tree(n: Int) -> Text {
  var f = Formula.x
  for _ in 0..n { f = :sum([f, :number(Fraction(1))]) }
  "{piecewise.flatten(f)}" catch _ { "curved" }
}

export fn read(text: Str) -> Text {
  _ = piecewise.parse(text) catch e { return "refused: {e}" }
  "read"
}
```

| Input | Right answer | JavaScript | Wasm | Python |
|-|-|-|-|-|
| `tree(2000)` | `any x: x + 2000` | panics | right | not tried |
| `tree(5000)` | `any x: x + 5000` | panics | panics | right |
| `tree(10000)` | `any x: x + 10000` | panics | panics | panics |
| `read` of `x` in 999 pairs of parentheses | `read` | panics | panics | right |
| `read` of `x` in 5,000 pairs | refused, with a `ParseError` | panics | panics | right |

Each panic is `Depth`, which the Stet caller's `catch` doesn't see. I used node 22, with a new
process for each call, and Python with an 8 MiB stack. The caller's own test of `tree(10000)` passes
in those same releases, so nothing warns its author. A tree 1,000 deep and 500 pairs of parentheses
work in both JavaScript and Wasm. So it takes a formula that a program nests term by term, or a
stranger's text.

### What else I tried
I kept to what the last review left out, again through programs that import the package.
- 30,000 random trees that were built without `parse`, with empty sums, products, chains and lists
  of conditions, and lists of one. Both texts of each read back as the same function, in the package
  and in a separate reader in Python.
- For 23,806 of those, the table, the written-back formula, the extremes, the cliffs and both
  levellings agreed with a model in Python. Half of the ranges' ends were unbounded, and 3,848
  levellings were rightly refused as endless. Another 3,521 had an empty range, and were refused.
- The other 2,673 were curved. Each message named the first curved product in reading order, with
  its path, and a stretch where it's used and curved.
- 250,000 texts with a token or two dropped, added or changed. The separate reader agreed on which
  are formulas and on their values, and no error came later than a comma between thousands.
- The deepest text and trees inside `tasks.map` and `tasks.isolated`, in a development build too.
- 23 more shapes of formula with up to 20,000 parts, such as shuffled thresholds, overlapping bands,
  interpolated points, 17-digit coefficients and many ties. No call took 2 s, apart from one below.
- A caller's `stet release`, the least and the greatest `Int` in a `Fraction`, and building or
  editing a `Table` or building a `Fraction` by its fields, which doesn't compile.

### Small things
- Long fractions can make `parse` slow too, which Size doesn't say. `x` followed by `/ 1.01` 4,000
  times takes 6 s to read, against 9 ms for 400 times. That belongs with item 4 of the last review.
- A formula that was read can read back as a different tree for the same function. `-(-x)` prints as
  `--x`, which is read as `x`. Rule 9 only says that it reads back, so I don't count this.

The last review's four questions for the owner are still open, and I have none to add.
