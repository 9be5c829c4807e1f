import ./shorthand { line_of }

test "a line is written without a needless 0 or 1" {
  (slope, intercept, text) = each(
    (0, 0, "0"),
    (0, -2, "-2"),
    (1, 0, "x"),
    (-1, 0, "-x"),
    (1, -2, "x - 2"),
    (3, 5, "3 * x + 5"),
    (-3, 5, "5 - 3 * x"),
    (-3, -5, "-3 * x - 5"),
  )

  expect "{line_of(slope, intercept)}" == text
}
