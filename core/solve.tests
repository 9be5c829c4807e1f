import ./model
import ./samples
import /test/helpers { table_for }

test "solutions are points and stretches" {
  (text, target, solutions) = each(
    ("3 * x", 1, "[x == 1/3]"),
    ("abs(x)", 2, "[x == -2, x == 2]"),
    ("abs(x)", 0, "[x == 0]"),
    ("abs(x)", -1, "[]"),
    ("4", 4, "[any x]"),
    ("min(x, 5)", 5, "[x >= 5]"),
    ("if x == 1 then 0 else 5", 5, "[x < 1, x > 1]"),
    ("if x == 1 then 0 else 5", 0, "[x == 1]"),
    // The line comes as near to 2 as you like, and jumps over it.
    ("if x < 2 then x else x + 1", 2, "[]"),
  )

  expect "{table_for(text).solve(Fraction(target))}" == solutions
}

test "an input is in a solution exactly when the formula gives the target there" {
  for seed in 0..500 {
    whole = samples.straight_formula(seed)
    function = flatten(whole)
    probes = samples.probes(function)
    target = whole.value_at(probes[seed % probes.size])
    solutions = function.solve(target)
    points = solutions.filter_map(solution => solution.only_input())
    expect model.lists_just(solutions, probes + points, x => whole.value_at(x) == target)
  }
}
