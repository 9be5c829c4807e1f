// Prints a very long formula compactly.

import piecewise

const count = 50_000

fn main() -> u8 {
  sum = piecewise.parse(List.filled_by(count, i => "max(x - {i + 1}, 0)").join(" + "))
  expected = List.filled_by(count, i => "max(x-{i + 1},0)").join("+")
  if sum.compact_text() == expected { 0 } else { 1 }
}
