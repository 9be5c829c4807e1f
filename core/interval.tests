test "an interval holds its closed ends, and not its open ones" {
  (one, three) = (Fraction(1), Fraction(3))
  (interval, text, members) = each(
    (Interval { low: :unbounded, high: :unbounded }, "any x", "0 1 2 3 4"),
    (Interval { low: :unbounded, high: :open(three) }, "x < 3", "0 1 2"),
    (Interval { low: :open(one), high: :unbounded }, "x > 1", "2 3 4"),
    (Interval { low: :closed(one), high: :unbounded }, "x >= 1", "1 2 3 4"),
    (Interval { low: :open(one), high: :closed(three) }, "1 < x <= 3", "2 3"),
    (Interval { low: :closed(one), high: :open(three) }, "1 <= x < 3", "1 2"),
    (Interval.point(one), "x == 1", "1"),
  )

  expect "{interval}" == text
  expect [0, 1, 2, 3, 4].filter(x => interval.has(Fraction(x))).map(x => "{x}").join(" ") == members
}

// Every interval whose ends are at 1 or 3, or are unbounded.
fn small_intervals() -> List<Interval> {
  (one, three) = (Fraction(1), Fraction(3))
  bounds: List<Bound> = [:unbounded, :open(one), :closed(one), :open(three), :closed(three)]
  bounds.flat_map(low => bounds.map(high => Interval { low, high }))
}

test "an interval is empty if it has no input, and an intersection has those that are in both" {
  inputs = List.filled_by(5, i => Fraction(i))
  for first in small_intervals() {
    expect first.is_empty() == not inputs.any(x => first.has(x))
    for second in small_intervals() {
      both = first.intersection(second)
      for x in inputs { expect both.has(x) == (first.has(x) and second.has(x)) }
    }
  }
}
