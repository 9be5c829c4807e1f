// Prints very long and very deep formulas compactly, on the stack that a real program has.

import piecewise { Branch, Formula, Fraction }

const count = 50_000
const depth = 10_000

fn prints_a_long_sum() -> Bool {
  sum = piecewise.parse(List.filled_by(count, i => "max(x - {i + 1}, 0)").join(" + "))
  sum.compact_text() == List.filled_by(count, i => "max(x-{i + 1},0)").join("+")
}

fn prints_a_deep_tree() -> Bool {
  one = Formula.number(Fraction(1))
  var in_operands = Formula.x, in_conditions = Formula.x
  for _ in 0..depth {
    in_operands = :min([one, in_operands])
    in_conditions =
      :cases([Branch { condition: :compare(in_conditions, :less, one), value: :x }], :x)
  }

  in_operands.compact_text() == "{"min(1,".repeat(depth)}x{")".repeat(depth)}"
    and "({in_conditions.compact_text()})"
      == "{"(if ".repeat(depth)}x{"<1 then x else x)".repeat(depth)}"
}

fn main() -> u8 {
  if prints_a_long_sum() and prints_a_deep_tree() { 0 } else { 1 }
}
