// Flattens trees as deep as README.md allows, on the stack that a real program has. other_builds.sh
// runs this as JavaScript and as Wasm too.

import piecewise { Branch, Formula, Fraction }

const depth = 10_000

// Each level is a chain, which counts once more for each time that its length doubles.
fn is_flattened(doublings: Size) -> Bool {
  one = Formula.number(Fraction(1))
  others = List.filled(2.pow(doublings) - 1, Branch { condition: :all_of([]), value: :x })
  var in_values = Formula.x, in_conditions = Formula.x
  for _ in 0..depth / (1 + doublings) {
    in_values =
      :cases([Branch { condition: :compare(:x, :less, one), value: in_values }] + others, :x)
    in_conditions =
      :cases([Branch { condition: :compare(in_conditions, :less, one), value: :x }] + others, :x)
  }

  expected = piecewise.flatten(:x)
  piecewise.flatten(in_values) == expected and piecewise.flatten(in_conditions) == expected
}

fn flattens_a_sum() -> Bool {
  var sum = Formula.x
  for _ in 0..depth { sum = :sum([sum, :number(Fraction(1))]) }
  "{piecewise.flatten(sum)}" == "any x: x + {depth}"
}

fn main() -> u8 {
  if flattens_a_sum() and [0, 1, 3, 6].all(doublings => is_flattened(doublings)) { 0 } else { 1 }
}
