// Reads deep text by the default limit, on the stack that a real program has. other_builds.sh runs
// this as JavaScript and as Wasm too.

import piecewise { ParseError }

fn nest(opening: Str, inner: Str, closing: Str, levels: Size) -> Text {
  opening.repeat(levels) + inner + closing.repeat(levels)
}

// The table, or where the text is refused as too deep. Text that's read has to read back too.
fn outcome(text: Str) -> Text {
  formula = piecewise.parse(text) catch ParseError(error) {
    is_too_deep = error.message == "the formula is nested more than 100 levels deep"
    return if is_too_deep { "too deep at {error.line}:{error.column}" } else { "{error}" }
  }

  if piecewise.parse("{formula}") != formula or piecewise.parse(formula.compact_text()) != formula {
    return "not read back"
  }

  "{piecewise.flatten(formula)}" catch _ { "curved" }
}

fn parentheses(levels: Size) -> Text { nest("(", "x", ")", levels) }

fn condition(levels: Size) -> Text { "if {nest("(", "x < 1", ")", levels)} then 1 else 2" }

fn branches(levels: Size) -> Text { nest("if x < 1 then ", "x", " else 2", levels) }

fn comparisons(levels: Size) -> Text {
  nest("if x < 0 or x < 5 and not 1 + 2 * -min(x, ", "x", ") < 1 then 1 else 2", levels)
}

fn check(text: Str, expected: Str) {
  found = outcome(text)
  if found != expected {
    panic("{text.first_bytes(100)}… gave {found}, and not {expected}")
  }
}

fn main() {
  check(parentheses(5000), "too deep at 1:102")
  check(parentheses(999), "too deep at 1:102")
  check(parentheses(101), "too deep at 1:102")
  check(parentheses(100), "any x: x")
  check(condition(101), "too deep at 1:105")
  check(condition(100), "x < 1: 1\nx >= 1: 2")
  check(branches(102), "too deep at 1:1428")
  check(branches(101), "x < 1: x\nx >= 1: 2")
  check(comparisons(300), "too deep at 1:4240")
  check(comparisons(100), "x <= 0: 1\nx > 0: 2")
}
