test "an interval holds its closed ends, and not its open ones" {
  (one, three) = (Fraction(1), Fraction(3))
  (interval, text, members) = each(
    (Interval { low: :unbounded, high: :unbounded }, "any x", "0 1 2 3 4"),
    (Interval { low: :unbounded, high: :open(three) }, "x < 3", "0 1 2"),
    (Interval { low: :open(one), high: :unbounded }, "x > 1", "2 3 4"),
    (Interval { low: :closed(one), high: :unbounded }, "x >= 1", "1 2 3 4"),
    (Interval { low: :open(one), high: :closed(three) }, "1 < x <= 3", "2 3"),
    (Interval { low: :closed(one), high: :open(three) }, "1 <= x < 3", "1 2"),
    (Interval.point(one), "x == 1", "1"),
  )

  expect "{interval}" == text
  expect [0, 1, 2, 3, 4].filter(x => interval.has(Fraction(x))).map(x => "{x}").join(" ") == members
}
