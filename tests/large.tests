// Formulas with thousands of parts, which a quadratic step or a deep recursion wouldn't get
// through.

import piecewise { Fraction }
import /test/helpers { compounded, table_for }

test "a sum of 3,000 ramps is flattened, solved and written back" {
  set_time_limit(120s)
  ramps = List.filled_by(3000, i => "max(x - {i}, 0)").join(" + ")
  function = table_for(ramps)
  expect function.pieces().size == 3001
  expect "{function.solve(Fraction(3000 * 3001 / 2))}" == "[x == 3000]"
  expect function.to_formula() is :max(lines) and lines.size == 3001
}

test "a chain of 10,000 brackets is written back as it was" {
  set_time_limit(120s)
  brackets = List.filled_by(10_000, i => "if x < {i} then {i + 2} * x else ").join("") + "0"
  expect "{table_for(brackets).to_formula()}" == brackets
}

test "each fold of a zigzag doubles its pieces" {
  zigzag = table_for("abs(2 * ".repeat(10) + "x" + " - 1)".repeat(10))
  expect zigzag.pieces().size == 1024 and zigzag.falling_stretches().size == 512
}

test "a chain of 10,000 bands with gaps between them is flattened" {
  set_time_limit(120s)
  bands = List.filled_by(10_000, i => "if x >= {i} and x <= {i}.99 then {i + 2} * x else ")
  function = table_for(bands.join("") + "1")
  expect function.pieces().size == 20_001
  expect function.value_at(Fraction(9000)) == Fraction(9000 * 9002)
  expect function.value_at(Fraction(9_000_995, 1000)) == Fraction(1)
}

test "a chain of 10,000 single inputs is written back as it was" {
  set_time_limit(120s)
  lookup = List.filled_by(10_000, i => "if x == {i} then {i + 2} else ").join("") + "0"
  expect "{table_for(lookup).to_formula()}" == lookup
}

test "a sum with 200 different denominators stays exact" {
  set_time_limit(120s)
  sum = piecewise.parse(List.filled_by(200, i => "max(x / {i + 800} - {i}, 0)").join(" + "))
  function = piecewise.flatten(sum)
  x = Fraction(1_000_000)
  expect function.pieces().size == 201 and function.never_falls()
  expect function.solve(sum.value_at(x)) == [piecewise.Interval.point(x)]
}

test "a product of 600 rates, each starting at its own threshold, is flattened" {
  set_time_limit(60s)
  grown = piecewise.parse(compounded("x", 600, "1.004167"))
  function = piecewise.flatten(grown)
  expect function.pieces().size == 601
  for x in [-1, 1, 300, 600] {
    expect function.value_at(Fraction(x)) == grown.value_at(Fraction(x))
  }
}

// Working through any of these lists one part at a time would take minutes.
test "each kind of list is flattened with 20,000 parts that each add a breakpoint" {
  set_time_limit(60s)
  (before, part, separator, after) = each(
    ("", "abs(x - #)", " + ", ""),
    ("min(", "abs(x - #)", ", ", ")"),
    ("max(", "# * x - # * #", ", ", ")"),
    ("", "if x == # then # else", " ", " -1"),
    ("if ", "x != #", " and ", " then 1 else 0"),
    ("if ", "x == #", " or ", " then 1 else 0"),
    ("x * ", "(if x < # then 1 else -1)", " * ", ""),
    // Each factor slopes, but no two do so together.
    ("", "min(max(2 * (x - #), -1), 1)", " * ", ""),
    // Two factors slope together, but only where the product isn't used.
    ("if x > 0 then min(x, 1) * min(x + 1, 1) * ", "(if x < # then 1 else -1)", " * ", " else 0"),
  )

  parts = List.filled_by(20_000, i => part.replace("#", "{i}"))
  formula = piecewise.parse(before + parts.join(separator) + after)
  function = piecewise.flatten(formula)
  expect function.breakpoints.size >= 19_999
  for x in [Fraction(10_000), Fraction(40_001, 4)] {
    expect function.value_at(x) == formula.value_at(x)
  }
}
