// The limit on how deeply text may be nested.

import piecewise { ParseError }

fn nest(opening: Str, inner: Str, closing: Str, levels: Size) -> Text {
  opening.repeat(levels) + inner + closing.repeat(levels)
}

fn too_deep(limit: Int) -> Text { "the formula is nested more than {limit} levels deep" }

test "text at the limit is read, and one more level is refused" {
  expect piecewise.parse(nest("(", "x", ")", 1000)) == :x
  expect piecewise.parse(nest("(", "x", ")", 1001)) fails ParseError(error)
    and (error.message, error.line, error.column) == (too_deep(1000), 1, 1002)
}

test "levels of conditions are counted apart from levels of formulas" {
  expect piecewise.parse(nest("if (0 < (", "x", ")) then 1 else 0", 600)) succeeds
}
