# piecewise

Fee schedules and control curves get written as caps inside thresholds inside other caps, until
nobody knows their shape. This Stet package flattens such a formula, in one variable, into an exact
table of straight pieces. The table shows where the formula jumps, stays flat or falls, and which
inputs give a value. You can write it back as a simple formula, see how far a cliff reaches, and
level the cliff.

The table is proved to agree with the formula at every input. Reading and printing text are only
tested. [What's proved](#whats-proved) and [What's only tested](#whats-only-tested) say more.

## A first table
In an empty folder, create a program and add the package. Replace `../piecewise` with the path to
the folder that holds this page.

```sh
stet new . tool empty
stet add ../piecewise you/piecewise
```

Put this in src/main.stet. It's a fee of 3%, with a floor, a cap and a discount from 500 up.

```stet
import you/piecewise { Fraction }

fn main() {
  formula = piecewise.parse("min(max(0.03 * x, 1), 25) - (if x >= 500 then 2 else 0)")
  fee = piecewise.flatten(formula)
  Console.print("{fee}")
  Console.print("{fee.jumps()}")
  Console.print("{fee.solve(Fraction(14))}")
}
```

Then `stet run` prints the fee's four pieces, its one jump, and the two amounts whose fee is 14.

```text
x < 100/3: 1
100/3 <= x < 500: 0.03 * x
500 <= x < 2500/3: 0.03 * x - 2
x >= 2500/3: 23
[at 500: 15 just below, 13 there, 13 just above]
[x == 1400/3, x == 1600/3]
```

The other programs on this page run in the same way. For a longer example, run
`stet run demo/main.stet` in the package's own folder.

## Formulas
`parse(text)` reads these, or fails with a `ParseError` that has a line and a column. You can also
build the tree yourself, as in `:min([:product([:number(Fraction(1, 3)), :x]), :number(Fraction(5))])`.

| Text | Tree |
|-|-|
| `x`, `12`, `0.03`, `1/3` | `:x`, `:number(fraction)` |
| `a + b - c` | `:sum([a, b, :negated(c)])` |
| `a * b`, and `a / 3` for any number but 0 | `:product([a, b])` |
| `min(a, b, …)`, `max(a, b, …)`, `abs(a)` | `:min([a, b])`, `:max([a, b])`, `:abs(a)` |
| `if p then a else if q then b else c` | `:cases([Branch { condition: p, value: a }, …], c)` |
| `a < b`, `<=`, `==`, `!=`, `>=`, `>` | `:compare(a, :less, b)`, `:at_most`, `:equal`, `:not_equal`, `:at_least`, `:greater` |
| `p and q`, `p or q`, `not p` | `:all_of([p, q])`, `:any_of([p, q])`, `:opposite(p)` |

Put an `if` in parentheses to use it in a sum, a product or a comparison. Write `0 < x and x < 1`,
since comparisons don't chain.

A `Fraction` has any size. Make one with `Fraction(5)`, `Fraction(1, 3)` or `Fraction.parse("0.25")`.
It has `add`, `sub`, `mul`, `div`, `compare` and `to_float`.

### Commas
Write numbers without commas. `parse` refuses a comma that has a digit directly before it and
exactly three digits directly after it, wherever it stands, since `min(x, 2,500)` can be meant in
two ways. Write `2500` for one number, or `2, 500` for two. So `max(0,100)` needs a space too. The
error is at the first such comma, unless there's a mistake earlier in the text.

Any other comma separates operands, and that includes a decimal comma: `min(x, 2,5)` is the least of
x, 2 and 5, and `min(0,03 * x, 25)` is the least of 0, `3 * x` and 25.

### Nesting
`parse` reads text that's nested up to 100 levels deep, and refuses deeper text. Each pair of
parentheses is a level, and NOTES.md has the exact count. Whatever it reads can be flattened, or
refused as curved, and printed, in every build. A native program can choose any limit from 1 to
1,000, as in `parse(text, max_nesting: 1000)`. Elsewhere, keep to 100 or less.

A formula that was read prints as text that `parse` reads under the same limit, and so does a tree
of your own that's within the limit. What's read back is the same function, though it needn't be the
same tree.

## Tables
`flatten(formula)` returns a `Table`. Its lists all run from left to right.

| Call | What it returns |
|-|-|
| `pieces()` | Each piece's `interval`, and its `line`, which has a `slope` and an `intercept` |
| `value_at(x)` | The value at one input |
| `jumps()` | Each input where it isn't continuous, with the values just below, on and just above it |
| `flat_stretches()` | The longest intervals on which the value stays the same |
| `falling_stretches()` | The longest intervals on which a greater input gives a smaller value |
| `never_falls()` | Whether the value never goes down, either along a piece or across a jump |
| `solve(target)` | All the inputs that give the target, as points and intervals |
| `to_formula()` | A simple formula for the same function: a line, caps and floors of lines, or one chain of conditions |
| `a == b` | Whether two tables are the same function |

An `Interval` has a `low` and a `high`, each of which is `:open(x)`, `:closed(x)` or `:unbounded`.

## Cliffs
Here take-home pay drops by 2000 once earnings pass 100000. The example finds who loses by that, and
takes the cliff out.

```stet
import you/piecewise { Fraction, Interval }

fn main() {
  after_tax = "x - 0.2 * max(x - 12570, 0) - 0.2 * max(x - 50270, 0)"
  pay = piecewise.flatten(piecewise.parse("{after_tax} + (if x <= 100000 then 2000 else 0)"))
  earnings = Interval { low: :closed(Fraction(0)), high: :unbounded }
  Console.print("{pay.setbacks(earnings)}")
  Console.print("{pay.levelled_up(earnings)}")
}
```

```text
[100000 < x < 310000/3 (worst: 2000, only approached)]
x < 12570: x + 2000
12570 <= x < 50270: 0.8 * x + 4514
50270 <= x < 100000: 0.6 * x + 14568
100000 <= x < 310000/3: 74568
x >= 310000/3: 0.6 * x + 12568
```

Each of these calls takes a range, which is any `Interval`, even `Interval.point(x)`. Inputs outside
it are never compared with those inside. If it has no input in it, the call fails with `EmptyRange`.

| Call | What it returns |
|-|-|
| `least(range)`, `greatest(range)` | The least or the greatest value, as an `Extreme` |
| `setbacks(range)` | The longest intervals of inputs that are set back, each with its worst loss |
| `overcharges(range)` | The longest intervals of inputs that are overcharged, each with its worst excess |
| `levelled_up(range)` | The table with its loss added to each input that's set back |
| `levelled_down(range)` | The table with its excess taken off each input that's overcharged |

An input is *set back* if a smaller one gives a greater value. Its *loss* is how far it is below the
greatest value that the smaller inputs reach or approach. An input is *overcharged* if a greater one
gives a smaller value. Its *excess* is how far it is above the least value that the greater inputs
reach or approach. A falling piece counts as much as a jump does, and so does a single input that's
off its neighbors' line.

Both lists run from left to right. Each item is a `Cliff`, which has an `interval` and its `worst`.
That's an `Extreme` too, and there are three kinds:

| `Extreme` | What it means |
|-|-|
| `:reached(value, inputs)` | The inputs are all those that give the value, as points and intervals |
| `:approached(value)` | Inputs come as close to the value as you like, and none gives it |
| `:unbounded` | There's no bound |

A levelled table is an ordinary table. It has the old values outside the range, so a drop can be
left at either end of the range.

Levelling fails with `Endless` if no value would do. That's `Endless.loss` if the range has no low
end and the table's first piece falls, as for `abs(x)` on all inputs. It's `Endless.excess` if the
range has no high end and the last piece falls.

## Curved products
A product's factors can be any formulas, so `x * (if x < 100 then 0.02 else 0.01)` is fine. If the
product is curved on a stretch of inputs where the formula uses it, `flatten` fails with `Curved`,
which has the `product`, the `path` to it and that `stretch`. For `1 + abs(x * x)`, the path is
`[:operand(1), :inner]`.

A curve does no harm where the product isn't used. So `x * max(x, 0)` is accepted in a branch that
only negative inputs reach, and `x * x` in one that only a single input reaches.

Each product is judged by itself, even if the rest of the formula would hide its curve. So
`x * x - x * x` and `min(x * x, -1)` are refused. Parentheses matter too, since `(x * x) * 0` is
refused, while `x * x * 0` is a single product, and is fine.

## Compact text
Any formula has a `compact_text()`, which is for places where there's little room.

```stet
import you/piecewise

fn main() {
  formula = piecewise.parse("min(max(0.03 * x, 1), 25) - (if x >= 500 then 2 else 0)")
  Console.print("{formula}")
  Console.print(formula.compact_text())
}
```

```text
min(max(0.03 * x, 1), 25) - (if x >= 500 then 2 else 0)
min(max(0.03*x,1),25)-(if x>=500 then 2 else 0)
```

It's the usual text without the spaces beside `+`, `-`, `*` and comparisons, or after commas. The
spaces beside `if`, `then`, `else`, `and`, `or` and `not` stay. So does one after a comma that
`parse` would refuse without it, as in `max(0, 100-x)`, so both forms are read as the same formula.

## Limits
Text has a limit on [nesting](#nesting), which `parse` checks. Nothing checks the depth of a tree
that you build yourself. It can be 10,000 deep in a native program, and 500 deep in any other build,
such as JavaScript, Wasm or a library that Python calls. Somewhere beyond that the stack runs out,
which is a panic.

In a tree, a chain of 2 branches counts as 2 levels, one of 4 as 3, one of 8 as 4, and so on. That
count is cautious, since a chain's length takes no stack.

The depths of text and trees are tested in native, JavaScript and Wasm programs. They aren't tested
in a library that another language loads.

There's no limit on the size of a number or a table. Each level of nesting can double the number of
pieces, so limit the time that you give to a stranger's formula.

`Fraction(n, 0)`, a `:min` or `:max` of an empty list, and a `max_nesting` that isn't from 1 to
1,000 are checked at run time, and panic.

## Timings
These times are for `flatten` in an optimized native program, and are only a rough guide. They're
for numbers that keep to a few digits, such as prices and percentages.

| Formula | 10,000 parts | 100,000 parts |
|-|-|-|
| A sum of ramps, or a chain of rising thresholds | 0.07 s | 0.8 s |
| A product of factors that each switch sign at a threshold | 0.05 s | 0.5 s |
| A chain of `else if x == …` | 0.1 s | 1 s |
| A maximum of lines | 0.1 s | 1.5 s |
| A chain of bands with gaps between them | 0.2 s | 2 s |

Some formulas take much longer:
- **Long fractions.** Nothing is rounded, so fractions can grow to thousands of digits. A sum of
  terms `max(a/b * x - i, 0)`, with a and b from 1 to 999, takes 0.04 s for 1,000 terms and 1 s for
  10,000. Compounded rates are slower still, and are timed below. `to_formula` can take three times
  as long as `flatten`.
- **Many levels.** A nest of formulas that each add a breakpoint takes quadratic time, which is
  0.1 s for 1,000 and 9 s for 10,000. So build one long `:sum` or `:cases`, and not a nest of them.
- **Products that are only straight in their own branch.** Each takes time in proportion to the
  conditions before and around it. Bands that each have one take 0.1 s for 1,000, and 12 s for
  10,000. It's also quadratic to multiply thousands of factors that slope together outside their
  branch.
- **Folds.** A nest such as `abs(2 * abs(2 * x - 1) - 1)` doubles its pieces at each level, and so
  doubles the time.

On a table with 50,000 cliffs, and numbers of a few digits, each call under Cliffs takes less than a
second. On long fractions, the time can grow with the cube of the number of rates. These times are
for `x` times `(if x < i then 1 else 0.99)` for each i from 0, on `0 <= x <= 100000000`.

| Call | 1,000 rates | 2,000 rates | 3,000 rates |
|-|-|-|-|
| `flatten` | 0.1 s | 0.7 s | 2 s |
| `least` and `greatest` together | 0.1 s | 0.1 s | 0.1 s |
| `setbacks` | 0.3 s | 1.3 s | 4 s |
| `overcharges` | 1 s | 7 s | 23 s |
| `levelled_up` | 0.1 s | 0.2 s | 0.5 s |
| `levelled_down` | 0.4 s | 3 s | 9 s |

Rates with more digits take longer. On 1,000 rates of four to six places, `flatten` takes 1 s, and
each question 2 to 10 s.

Reading `x` followed by `/ 1.01` takes 0.01 s for 4,000 divisions, and 1 s for 40,000.

## What's proved
These hold at every rational input. They start from a formula's tree, and end at the values that a
call returns. Reading text as you meant it, and printing an answer, are only tested.
- When `flatten` gives a table, it has the formula's value at every input, including exactly on a
  breakpoint.
- `flatten` refuses a formula exactly when it uses a product on a stretch where that product is
  curved. Curved means that no line fits it on any part of the stretch. The refusal gives such a
  product, its stretch and the path to it.
- Formulas that describe the same function give the same table, if neither is refused (proved.stet).
- Every input is in exactly one of the `pieces()`, and that piece's line gives the table's value.
  They run from left to right, none is empty, and no one line would do for two neighbors.
- An input that gives the target is in exactly one of the intervals from `solve`, and any other
  input is in none. They run from left to right, none is empty, and no two could be joined.
- `jumps()` lists just the inputs where the table isn't continuous, in order, each with the values
  just below, on and just above it.
- Each flat or falling stretch holds more than one input, and is flat or falls throughout. They're
  in order, and none is missed, cut short or cut in two.
- `never_falls()` is true exactly when no greater input gives a smaller value.
- `to_formula()` gives the same function. The chain of conditions is proved outright. A line, or
  caps and floors, is checked on every call, and gives way to the chain if it's wrong.
- No input in the range gives less than the `least` value, or more than the `greatest`. A reached
  value is given by just the inputs listed. An approached one is given by none, though they come as
  close to it as you like. With no bound, the values go past any number.
- An input is in one of the `setbacks` exactly when a smaller one in the range gives more, and in
  one of the `overcharges` exactly when a greater one gives less. A cliff's `worst` is the greatest
  loss or excess in its interval, and is rightly called reached, approached or unbounded.
- The cliffs, and the inputs that reach a value, run from left to right. No interval is empty, and
  no two could be joined.
- Levelling up gives each input in the range the greatest value that's reached or approached from
  the range's start up to that input. Levelling down gives it the least from there to the range's
  end. Other inputs keep their values.
- A levelled table never falls within the range. Levelling up only raises values, levelling down
  only lowers them, and neither moves a value further than it must to stop the falls.
- The calls under Cliffs fail with `EmptyRange` exactly when the range is empty. Levelling up fails
  with `Endless` exactly when some input's loss is endless, and levelling down when some input's
  excess is. Nothing else is refused.
- Making a compact text takes nothing but spaces out of the usual text. It never takes one from
  beside `if`, `then`, `else`, `and`, `or` or `not`.
- Adding, subtracting, multiplying, dividing and comparing fractions are exact.
- `parse`, `flatten` and the methods under Tables and Cliffs always end. They don't panic, unless
  memory or the stack runs out (see Limits).

The proofs measure the code against definitions that it doesn't use: what a formula and each
comparison mean (core/formula.stet), what a path means (core/refusal.stet), what an extreme, a loss
and an excess are (core/extremes.stet, levelling.stet and cliffs.stet), and which spaces are beside
a word (core/spacing.stet). They rely on the claims of Stet's own libraries, and say nothing about
how long a call takes.

## What's only tested
These are tried on examples.
- Which product is reported when several are curved.
- Which piece a breakpoint goes with, when it's on the lines of both.
- That the formula from `to_formula` is a simple one.
- How tables, intervals, jumps, extremes, cliffs and refusals are printed.
- Which commas separate operands, and which mistake is reported when a text has several.
- That the depths under Nesting and Limits fit on the stack, in native, JavaScript and Wasm
  programs. A library that another language loads isn't tried.

These are tried on hundreds of random inputs too.
- Reading and printing formulas and numbers, and `to_float`.
- That a number with commas between its thousands is refused.
- That text is refused just where it passes the limit on nesting, and otherwise reads back under it.
- That a compact text loses every space that it should, has no word that runs into its neighbor, and
  reads back.

## Working on the package
`stet prove --thorough` proves the claims, and `stet test --thorough --scripts` runs every test. The
tests are in three folders.

| Folder | What it holds |
|-|-|
| core/ | The code, with each module's tests beside it. |
| tests/ | Tests that call the package as another program would. |
| test/ | Scripts, which only run with `--scripts`, and shared helpers. Each script is a real program, for what needs a real stack or more time than a test gets. |

Each promise about depth is tested in one file.

| Promise | File |
|-|-|
| Text is refused just where it passes the limit, and otherwise prints as text that's read. | tests/nesting.tests |
| Text within the limit fits on the stack, and no text overflows it. | test/deep_text.stet |
| A tree of the promised depth fits on the stack. | test/deep_trees.stet |

test/other_builds.sh runs the last two again as JavaScript and as Wasm.
