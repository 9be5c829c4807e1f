fn number(n: Int) -> Formula { :number(Fraction(n)) }

fn values(formula: Formula, inputs: [Int]) -> Text {
  inputs.map(x => "{formula.value_at(Fraction(x))}").join(" ")
}

test "each operation has its usual value" {
  inputs = [-2, 0, 3]
  expect values(:negated(:x), inputs) == "2 0 -3"
  expect values(:abs(:x), inputs) == "2 0 3"
  expect values(:sum([:x, :x, number(1)]), inputs) == "-3 1 7"
  expect values(:product([:x, :x, number(2)]), inputs) == "8 0 18"
  expect values(:min([number(2), :x, number(1)]), inputs) == "-2 0 1"
  expect values(:max([number(-1), :x]), inputs) == "-1 0 3"
}

test "each comparison is exact on its threshold" {
  (comparison, expected) = each(
    (Comparison.less, [true, false, false]),
    (Comparison.at_most, [true, true, false]),
    (Comparison.equal, [false, true, false]),
    (Comparison.not_equal, [true, false, true]),
    (Comparison.at_least, [false, true, true]),
    (Comparison.greater, [false, false, true]),
  )

  condition = Condition.compare(:x, comparison, number(5))
  expect [4, 5, 6].map(x => condition.holds_at(Fraction(x))) == expected
}

test "the first branch that applies wins" {
  small = Branch { condition: :compare(:x, :less, number(1)), value: number(10) }
  medium = Branch { condition: :compare(:x, :less, number(2)), value: number(20) }
  expect values(:cases([small, medium], number(30)), [0, 1, 2]) == "10 20 30"
  expect values(:cases([medium, small], number(30)), [0, 1, 2]) == "20 20 30"
}

test "empty lists have their usual meanings" {
  expect values(:sum([]), [7]) == "0" and values(:product([]), [7]) == "1"
  expect values(:cases([], :x), [7]) == "7"
  expect Condition.all_of([]).holds_at(Fraction(7))
  expect Condition.opposite(:any_of([])).holds_at(Fraction(7))
}
