// Text within the limit on nesting fits the stack that a real program has, and no text overflows
// it. The default limit is tried in every build. other_builds.sh runs this as JavaScript and as
// Wasm too, and passes the greatest limit that's safe there.

import piecewise { Fraction, NestingLimit, ParseError }
import ./helpers { nest, too_deep }

const native_limit = 1000

// The table, or where the default limit refuses the text. Text that's read has to read back too.
fn outcome(text: Str) -> Text {
  formula = piecewise.parse(text) catch ParseError(error) {
    is_too_deep = error.message == too_deep(100)
    return if is_too_deep { "too deep at {error.line}:{error.column}" } else { "{error}" }
  }

  if piecewise.parse("{formula}") != formula or piecewise.parse(formula.compact_text()) != formula {
    return "not read back"
  }

  "{piecewise.flatten(formula)}" catch _ { "curved" }
}

fn parentheses(levels: Size) -> Text { nest("(", "x", ")", levels) }

fn condition(levels: Size) -> Text { "if {nest("(", "x < 1", ")", levels)} then 1 else 2" }

fn branches(levels: Size) -> Text { nest("if x < 1 then ", "x", " else 2", levels) }

fn comparisons(levels: Size) -> Text {
  nest("if x < 0 or x < 5 and not 1 + 2 * -min(x, ", "x", ") < 1 then 1 else 2", levels)
}

data Wrong { start: Text, found: Text, expected: Text }

fn check(text: Str, expected: Str) {
  found = outcome(text)
  if found != expected { fail Wrong { start: text.first_bytes(100), found, expected } }
}

// The deepest tree that text can make. Between one level and the next it has every operator that
// needs no parentheses, and it reaches the limit in both formulas and conditions. Each of its
// chains has these other branches.
fn tallest(inner: Str, before: Str, after: Str, limit: NestingLimit = 100) -> Text {
  opening = "{before}if x < 0 or x < 5 and not (x < 0 or x < 5 and not 1 - 2 * -min(x, "
  nest(opening, inner, ") < 1) then 1 else {after}2", limit)
}

fn check_tallest(before: Str, after: Str) {
  check(tallest("x", before, after), "x < 0: 1\nx >= 0: 2")
  check(tallest("x * x", before, after), "curved")
}

// What can lead further into a formula. No two of them, however often repeated, may cause a panic.
const fragments: List<Text> = [
  "(",
  "abs(",
  "min(x, ",
  "-",
  "x + ",
  "x * ",
  "1 / ",
  "if ",
  "not ",
  "x < ",
  "x < 1 and ",
  "x < 1 or ",
  "if x < 1 then ",
  "if x < 1 then 1 else ",
]

fn check_repeated_fragments() {
  for start in ["", "if "] {
    for first in fragments {
      for second in fragments {
        _ = piecewise.parse(start + (first + second).repeat(3000) + "x") catch ParseError(_) {
          continue
        }
      }
    }
  }
}

fn check_default_limit() {
  check(parentheses(5000), "too deep at 1:102")
  check(parentheses(101), "too deep at 1:102")
  check(parentheses(100), "any x: x")
  check(condition(101), "too deep at 1:105")
  check(condition(100), "x < 1: 1\nx >= 1: 2")
  check(branches(102), "too deep at 1:1414")
  check(branches(101), "x < 1: x\nx >= 1: 2")
  check(comparisons(300), "too deep at 1:4240")
  check(comparisons(100), "x <= 0: 1\nx > 0: 2")

  // A chain is one level however long it is, so its length mustn't take stack.
  many_branches = "if x == 9 then 2 else ".repeat(255)
  check_tallest(many_branches, "")
  check_tallest("", many_branches)
  check_tallest("", "")
}

// Text at a limit that the caller chose is read, flattened and printed.
fn handles_text_at(limit: NestingLimit) -> Bool {
  texts = [
    nest("abs(", "x", ")", limit),
    nest("1 + 2 * -(", "x", ")", limit),
    nest("if not 1 < (", "x", ") then 2 else 0", limit),
    nest("if x < 9 then 1 - 2 * -min(", "x", ") else 0", limit),
    tallest("x", "", "", limit),
  ]

  texts.all(text => {
    (whole, x) = (piecewise.parse(text, limit), Fraction(3))
    piecewise.flatten(whole).value_at(x) == whole.value_at(x) and "{whole}".size >= limit
  })
}

fn main() -> u8 {
  limit: NestingLimit = if Env.args() is [given] {
    given.to_int() else return 2
  } else {
    native_limit
  }

  check_default_limit()
  check_repeated_fragments()
  if handles_text_at(limit) { 0 } else { 1 }
}
