// Flattens trees as deep as README.md allows, on the stack that a real program has.

import piecewise { Branch, Formula, Fraction }

const depth = 10_000

fn main() -> u8 {
  one = Formula.number(Fraction(1))
  var in_values = Formula.x, in_conditions = Formula.x
  for _ in 0..depth {
    in_values = :cases([Branch { condition: :compare(:x, :less, one), value: in_values }], :x)
    in_conditions =
      :cases([Branch { condition: :compare(in_conditions, :less, one), value: :x }], :x)
  }

  expected = piecewise.flatten(:x)
  if piecewise.flatten(in_values) == expected and piecewise.flatten(in_conditions) == expected {
    0
  } else {
    1
  }
}
