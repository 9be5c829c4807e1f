import ./samples
import /test/helpers { table_for }

test "a table is written back in a simple form" {
  (text, simple) = each(
    ("abs(x) - max(x, -x) + 2 * (x - 1)", "2 * x - 2"),
    ("abs(x - 1)", "max(1 - x, x - 1)"),
    (
      "0.1 * x + 0.2 * max(x - 10, 0) + 0.1 * max(x - 50, 0)",
      "max(0.1 * x, 0.3 * x - 2, 0.4 * x - 7)",
    ),
    ("if x < 0 then 0 else if x > 5 then 5 else x", "min(max(0, x), 5)"),
    ("-min(max(x, 0), 5)", "max(min(0, -x), -5)"),
    ("x * (if x > 3 then 2 else 1)", "if x <= 3 then x else 2 * x"),
    ("if x != 3 then x else 7", "if x == 3 then 7 else x"),
    ("if x == 0 then 5 else abs(x)", "if x < 0 then -x else if x == 0 then 5 else x"),
    // Here min(max(-x, x), 5) would wrongly cap the left side too.
    ("if x < 5 then abs(x) else 5", "if x < 0 then -x else if x < 5 then x else 5"),
  )

  expect "{table_for(text).to_formula()}" == simple
}

test "the formula that's written back gives the same table, as a tree and as text" {
  for seed in 0..1500 {
    function = flatten(samples.straight_formula(seed))
    written = function.to_formula()
    expect flatten(written) == function
    expect table_for("{written}") == function
  }
}
