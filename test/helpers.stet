// Helpers that the tests and the scripts share. A script can't import a .tests file, so this is an
// ordinary module. It has no `main`, and so isn't run.

import piecewise { Fraction, Interval, Table }

pub fn table_for(text: Str) -> Table { piecewise.flatten(piecewise.parse(text)) }

// `start` times a rate for each whole number below `count` that x has come to.
pub fn compounded(start: Str, count: Size, rate: Str) -> Text {
  start + List.filled_by(count, i => " * (if x < {i} then 1 else {rate})").join("")
}

// The range on which README.md times the questions about compounded rates.
pub fn amounts() -> Interval {
  Interval { low: :closed(Fraction(0)), high: :closed(Fraction(100_000_000)) }
}

pub fn nest(opening: Str, inner: Str, closing: Str, levels: Size) -> Text {
  opening.repeat(levels) + inner + closing.repeat(levels)
}

// What `parse` says of text that's nested beyond the limit.
pub fn too_deep(limit: Int) -> Text { "the formula is nested more than {limit} levels deep" }
