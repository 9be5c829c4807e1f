// A tree as deep as README.md allows fits the stack that a real program has. other_builds.sh runs
// this as JavaScript and as Wasm too, and passes the depth that's promised there.

import piecewise { Branch, Condition, Formula, Fraction }
import ./helpers { nest }

const native_depth = 10_000

// Each level is a chain. README.md counts one more level for each time that a chain's length
// doubles, so that's what is tried here. The count is cautious, since a chain's length takes no
// stack.
fn flattens_chains(depth: Size, doublings: Size) -> Bool {
  one = Formula.number(Fraction(1))
  others = List.filled(2.pow(doublings) - 1, Branch { condition: :all_of([]), value: :x })
  var in_values = Formula.x, in_conditions = Formula.x
  for _ in 0..depth / (1 + doublings) {
    in_values =
      :cases([Branch { condition: :compare(:x, :less, one), value: in_values }] + others, :x)
    in_conditions =
      :cases([Branch { condition: :compare(in_conditions, :less, one), value: :x }] + others, :x)
  }

  expected = piecewise.flatten(:x)
  piecewise.flatten(in_values) == expected and piecewise.flatten(in_conditions) == expected
}

fn flattens_a_sum(depth: Size) -> Bool {
  var sum = Formula.x
  for _ in 0..depth { sum = :sum([sum, :number(Fraction(1))]) }
  "{piecewise.flatten(sum)}" == "any x: x + {depth}"
}

// Each place in a formula or a condition that can hold the next level.
type Place =
  | negated
  | abs
  | sum
  | product
  | min
  | max
  | value
  | otherwise
  | left
  | right
  | all_of
  | any_of
  | opposite

fn when(take condition: Condition, take value: Formula) -> Formula {
  :cases([Branch { condition, value }], :number(Fraction(0)))
}

// A tree with every level in the same place.
fn tower(depth: Size, place: Place, take bottom: Formula) -> Formula {
  one = Formula.number(Fraction(1))
  var formula = copy bottom, condition = Condition.compare(bottom, :less, one)
  for _ in 0..depth {
    match place {
      :negated => formula = :negated(formula)
      :abs => formula = :abs(formula)
      :sum => formula = :sum([one, formula])
      :product => formula = :product([one, formula])
      :min => formula = :min([one, formula])
      :max => formula = :max([one, formula])
      :value => formula = when(:compare(:x, :less, one), formula)
      :otherwise => formula = :cases([Branch { condition: :any_of([]), value: one }], formula)
      :left => formula = when(:compare(formula, :less, one), :x)
      :right => formula = when(:compare(one, :less, formula), :x)
      :all_of => condition = :all_of([condition])
      :any_of => condition = :any_of([condition])
      :opposite => condition = :opposite(condition)
    }
  }

  if place is :all_of | :any_of | :opposite { when(condition, :x) } else { formula }
}

// Makes each call that walks through a tree.
fn handles_a_tower(depth: Size, place: Place) -> Bool {
  (straight, x) = (tower(depth, place, :x), Fraction(-3))
  piecewise.flatten(straight).value_at(x) == straight.value_at(x)
    and straight == tower(depth, place, :x)
    and straight.compact_text().replace(" ", "") == "{straight}".replace(" ", "")
    and is_refused_at_the_bottom(depth, tower(depth, place, :product([:x, :x])))
}

fn is_refused_at_the_bottom(depth: Size, curved: Formula) -> Bool {
  _ = piecewise.flatten(curved) catch refusal { return refusal.path.size >= depth }
  false
}

fn prints_compactly(depth: Size) -> Bool {
  tower(depth, :min, :x).compact_text() == nest("min(1,", "x", ")", depth)
    and "({tower(depth, :left, :x).compact_text()})"
      == nest("(if ", "x", "<1 then x else 0)", depth)
}

fn main() -> u8 {
  depth: Size = if Env.args() is [given] { given.to_int() else return 2 } else { native_depth }
  holds = flattens_a_sum(depth)
    and prints_compactly(depth)
    and [0, 1, 3, 6].all(doublings => flattens_chains(depth, doublings))
    and Place.all.all(place => handles_a_tower(depth, place))

  if holds { 0 } else { 1 }
}
