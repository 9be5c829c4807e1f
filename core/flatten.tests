import ./samples
import /test/helpers { table_for }

fn expect_agreement(whole: Formula, function: Table) {
  for x in samples.probes(function) { expect function.value_at(x) == whole.value_at(x) }
}

test "the table agrees with the formula on, beside and between its breakpoints" {
  for seed in 0..1500 {
    whole = samples.straight_formula(seed)
    expect_agreement(whole, flatten(whole))
  }
}

test "formulas for the same function give the same table" {
  (first, second) = each(
    ("abs(x)", "max(-x, x)"),
    ("abs(x)", "x * (if x <= 0 then -1 else 1)"),
    ("min(max(x, 0), 5)", "(abs(x) - abs(x - 5) + 5) / 2"),
    ("if x == 2 then 4 else 2 * x", "x + x"),
    ("if x < 1 then x else 1", "if x > 1 then 1 else x"),
    ("max(x, 0) * min(x, 0)", "0"),
  )

  expect table_for(first) == table_for(second)
}

test "formulas that differ at a single input give different tables" {
  expect table_for("if x < 1 then 0 else 1") != table_for("if x <= 1 then 0 else 1")
}

test "identities hold between tables" (first_seed: Int, second_seed: Int) {
  (a, b) = (samples.straight_formula(first_seed), samples.straight_formula(second_seed))
  expect flatten(:sum([:min([a, b]), :max([b, a])])) == flatten(:sum([a, b]))
  expect table_for("if ({a}) < ({b}) then ({b}) - ({a}) else ({a}) - ({b})")
    == flatten(:abs(:sum([a, :negated(b)])))
}

test "a tax with an allowance that tapers away has five pieces, and no cliff" {
  allowance = "max(12570 - 0.5 * max(x - 100000, 0), 0)"
  taxes = "0.2 * max(x - A, 0) - 0.2 * max(x - A - 37700, 0) - 0.05 * max(x - 125140, 0)"
  pay = table_for("x - {taxes.replace("A", allowance)}")
  expect "{pay}" == """
    x < 12570: x
    12570 <= x < 50270: 0.8 * x + 2514
    50270 <= x < 100000: 0.6 * x + 12568
    100000 <= x < 125140: 0.4 * x + 32568
    x >= 125140: 0.55 * x + 13797
    """
  expect pay.jumps().is_empty() and pay.never_falls()
  expect "{pay.solve(Fraction(70000))}" == "[x == 95720]"
}

test "a curved product is refused with its path" {
  (text, message) = each(
    ("x * x", "the product x * x at the top is curved for any x"),
    (
      "1 + min(9, abs(x * max(x, 0)))",
      "the product x * max(x, 0) at operand(1).operand(1).inner is curved for x > 0",
    ),
    (
      "if x < 1 then 0 else if x < 2 then x * x else 0",
      "the product x * x at value(1) is curved for 1 < x < 2",
    ),
    (
      "if x < 1 then 0 else if x > 5 or not 3 < x * x then 1 else 0",
      "the product x * x at condition(1).operand(1).inner.right is curved for x > 1",
    ),
    (
      "if x < 1 then 0 else x * x - x * x",
      "the product x * x at otherwise.operand(0) is curved for x > 1",
    ),
  )

  expect table_for(text) fails Curved(curved) and "{curved}" == message
}

test "a curved stretch leaves out an input where the product isn't used" {
  (text, stretch) = each(
    ("if x == 0 then 1 else x * x", "x < 0"),
    ("if x > -5 and x != 2 then (x - 2) * x else 0", "-5 < x < 0"),
    ("if x != 2 then (x - 2) * (x - 2) else 0", "x < 2"),
  )

  expect table_for(text) fails Curved(curved) and "{curved.stretch}" == stretch
}

test "of several curved products, the first and innermost is reported" {
  expect table_for("1 + x * abs(x * x) * x + x * x") fails Curved(curved)
    and curved.path == [:operand(1), :operand(1), :inner]
}

test "in a long chain, the first curved condition or value is reported" {
  // Part 2 * i is the condition of branch i, and the next is its value. The last is the `else`.
  (first, second) = (each(0..15), each(0..15))
  parts = List.filled_by(15, at => if at == first or at == second { "x * x" } else { "x" })
  chain = List.filled_by(7, i => "if 0 * ({parts[2 * i]}) < {i} - x then {parts[2 * i + 1]} else ")
  at = min(first, second)
  step: Step = if at == 14 {
    :otherwise
  } else if at % 2 == 0 {
    :condition(at / 2)
  } else {
    :value(at / 2)
  }

  expect table_for(chain.join("") + parts[14]) fails Curved(curved) and curved.path[0] == step
}

test "a product is accepted if it's straight wherever it's used" {
  expect table_for("if x < 0 then x * max(x, 0) else 1") == table_for("if x < 0 then 0 else 1")
  expect table_for("if x == 3 then x * x else 0") == table_for("if x == 3 then 9 else 0")
  expect table_for("if x != 2 then 0 else if x * x == 4 then 1 else 0").breakpoints.size == 1
  expect table_for("x * x * 0") == table_for("0")
}

test "parentheses make a product of their own, which is judged by itself" {
  expect "{table_for("max(x, 0) * x * min(x, 0)")}" == "any x: 0"
  expect table_for("max(x, 0) * (x * min(x, 0))") fails Curved(curved)
    and "{curved}" == "the product x * min(x, 0) at operand(1) is curved for x < 0"
}

test "a curve is refused even if the rest of the formula would hide it" {
  expect table_for(each("min(x * x, -1)", "(x * x) * 0")) fails Curved(curved)
    and "{curved}" == "the product x * x at operand(0) is curved for any x"
}

test "an earlier branch keeps a curved product from being used, and an `or` doesn't" {
  expect table_for("if x > 0 or x * max(x, 0) > 1 then 1 else 0") fails Curved(curved)
    and "{curved}"
      == "the product x * max(x, 0) at condition(0).operand(1).left is curved for x > 0"
  expect "{table_for("if x > 0 then 1 else if x * max(x, 0) > 1 then 1 else 0")}"
    == "x <= 0: 0\nx > 0: 1"
}

type Node = formula(Formula) | condition(Condition)

// Takes one step down, and expects that the formula takes that step too at this input.
fn step_down(node: Node, step: Step, x: Fraction) -> Node {
  match (node, step) {
    (:formula(:sum(list) | :product(list)), :operand(at)) => :formula(list[at])
    (:formula(:min(list) | :max(list)), :operand(at)) => :formula(list[at])
    (:formula(:negated(inner) | :abs(inner)), :inner) => :formula(inner)
    (:formula(:cases(branches, _)), :condition(at)) => {
      expect not branches[..at].any(branch => branch.condition.holds_at(x))
      :condition(branches[at].condition)
    }
    (:formula(:cases(branches, _)), :value(at)) => {
      expect branches.find_where(branch => branch.condition.holds_at(x)) == at
      :formula(branches[at].value)
    }
    (:formula(:cases(branches, otherwise)), :otherwise) => {
      expect not branches.any(branch => branch.condition.holds_at(x))
      :formula(otherwise)
    }
    (:condition(:all_of(parts) | :any_of(parts)), :operand(at)) => :condition(parts[at])
    (:condition(:opposite(inner)), :inner) => :condition(inner)
    (:condition(:compare(left, _, _)), :left) => :formula(left)
    (:condition(:compare(_, _, right)), :right) => :formula(right)
    else => panic("the path leaves the formula")
  }
}

fn inside(stretch: Interval) -> Fraction {
  match (stretch.low, stretch.high) {
    (:open(low), :open(high)) => low.add(high.sub(low).mul(Fraction(500, 1009)))
    (:open(low), _) => low.add(Fraction(1, 1009))
    (_, :open(high)) => high.sub(Fraction(1, 1009))
    else => Fraction(1, 1009)
  }
}

fn expect_curve(whole: Formula, curved: Curved) {
  (x, tiny) = (inside(curved.stretch), samples.probe_step())
  for input in [x] + samples.grid().filter(each => curved.stretch.has(each)) {
    var node = Node.formula(whole)
    for step in curved.path { node = step_down(node, step, input) }
    expect node == :formula(curved.product) and curved.product is :product(_)
  }

  sides = curved.product.value_at(x.sub(tiny)).add(curved.product.value_at(x.add(tiny)))
  expect sides != curved.product.value_at(x).mul(Fraction(2))
}

test "a formula is either flattened exactly, or has a curve that's used where its path says" {
  var refusals = 0
  for seed in 0..1500 {
    whole = samples.any_formula(seed)
    function = flatten(whole) catch curved {
      expect_curve(whole, curved)
      refusals += 1
      continue
    }

    expect_agreement(whole, function)
  }

  expect 100 < refusals < 1000
}
