// The limit on how deeply text may be nested.

import piecewise { NestingLimit, ParseError }

fn nest(opening: Str, inner: Str, closing: Str, levels: Size) -> Text {
  opening.repeat(levels) + inner + closing.repeat(levels)
}

fn too_deep(limit: Int) -> Text { "the formula is nested more than {limit} levels deep" }

test "text at the limit is read, and one more level is refused" {
  expect piecewise.parse(nest("(", "x", ")", 1000), 1000) == :x
  expect piecewise.parse(nest("(", "x", ")", 1001), 1000) fails ParseError(error)
    and (error.message, error.line, error.column) == (too_deep(1000), 1, 1002)
}

test "a caller can choose a low limit" {
  expect piecewise.parse("abs(abs(x))", max_nesting: 2) == :abs(:abs(:x))
  expect piecewise.parse("abs(abs(abs(x)))", max_nesting: 2) fails ParseError(error)
    and (error.message, error.line, error.column) == (too_deep(2), 1, 13)
}

test "the limit is the caller's even if the text has a comma between thousands" {
  expect piecewise.parse("abs(abs(2,500))", 1) fails ParseError(error)
    and error.message == too_deep(1)
  expect piecewise.parse(nest("(", "2,500", ")", 500), 1000) fails ParseError(error)
    and error.column == 502
}

test "a limit is from 1 to 1,000" {
  limit = each(-1, 0, 1, 1000, 1001)
  expect (NestingLimit.of(limit) is not none) == (limit == 1 or limit == 1000)
}

test "parts that are side by side don't add up to a depth" {
  branch = "if (x < 1) or (abs(x) < 2) then if x < 3 then 1 else x else "
  expect piecewise.parse(branch.repeat(200) + "(x) + ".repeat(200) + "x", 1) succeeds
}

test "levels of conditions are counted apart from levels of formulas" {
  expect piecewise.parse(nest("if (0 < (", "x", ")) then 1 else 0", 600), 1000) succeeds
}

// Ways to wrap a formula. By NOTES.md, a level of formulas begins at each `^`, and a level of
// conditions at each `~`.
table Layer     | opening: Str                      | closing: Str {
  parentheses   | "(^"                              | ")"
  absolute      | "1 - 2 * -abs(^ "                 | ")"
  first_operand | "min(^"                           | ", 1)"
  last_operand  | "max(^x, 1, "                     | ")"
  branch        | "if x < 1 then (^"                | ") else 0"
  inner_if      | "if x < 1 then^ if x < 2 then (^" | ") else 1 else 0"
  otherwise     | "if x < 1 then 1 else (^"         | ")"
  compared      | "if x < 1 then 1 else if (^"      | ") < 1 then 2 else 0"
  denied        | "if not (~0 < (^"                 | ")) then 1 else 0"
  grouped       | "if x < 0 or (~x < 1 and (~ (~(^" | ") < 2))) then 1 else 0"
}

type Layers = List<Layer> where it.size > 0

// Returns `x` in this many layers, which are taken in turn, with the marks still in.
fn marked_nest(layers: Layers, count: Size) -> Text {
  used = List.filled_by(count, at => layers[at % layers.size])
  used.map(layer => layer.opening).join("")
    + "x"
    + used.reversed().map(layer => layer.closing).join("")
}

fn unmarked(marked: Str) -> Text { marked.replace("^", "").replace("~", "") }

// Where the first level beyond the limit begins, in the text without its marks.
fn first_excess(marked: Str, limit: Int) -> Int? {
  var formulas = 0, conditions = 0
  for at, byte in marked.bytes {
    if byte == '^' { formulas += 1 } else if byte == '~' { conditions += 1 }
    if max(formulas, conditions) > limit { return at + 1 - formulas - conditions }
  }

  none
}

test "any nest is refused just where it passes the limit, and is read if it doesn't" (
  layers: Layers,
  limit: NestingLimit,
) {
  counts = List.filled_by(limit + 2, count => count)
  most =
    counts.partition_point(count => first_excess(marked_nest(layers, count), limit) is none) - 1
  formula = piecewise.parse(unmarked(marked_nest(layers, most)), limit)
  function = piecewise.flatten(formula)
  expect piecewise.flatten(piecewise.parse("{formula}", limit)) == function
  expect piecewise.flatten(piecewise.parse(formula.compact_text(), limit)) == function

  marked = marked_nest(layers, most + 1)
  expect piecewise.parse(unmarked(marked), limit) fails ParseError(error)
    and (error.message, some(error.offset)) == (too_deep(limit), first_excess(marked, limit))
}
