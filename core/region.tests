import ./shorthand { drawn, line_of, point }

type Small = Int where -3 <= it <= 3

data Sketch { first: (Small, Small), points: List<(Small, Small, (Small, Small))> }

fn Sketch.to_table(self) -> Table {
  points = @points.map(((x, value, after)) => point(x, value, line_of(after.0, after.1)))
  drawn(line_of(@first.0, @first.1), points)
}

// Every breakpoint and root of a sketch is a multiple of a sixth, so this has those and the gaps.
fn twelfths() -> List<Fraction> { List.filled_by(97, i => Fraction(i - 48, 12)) }

fn Region.indicates(self, x: Fraction) -> Bool {
  value = @indicator.value_at(x)
  expect value == Fraction(0) or value == Fraction(1)
  expect @holds(x) == (value == Fraction(1))
  value == Fraction(1)
}

test "a region has just the inputs that pass its comparison" (
  sketch: Sketch,
  comparison: Comparison,
) {
  function = sketch.to_table()
  region = Region.of(function, comparison)
  for x in twelfths() {
    expect region.indicates(x) == comparison.accepts(function.value_at(x).sign())
  }
}

test "regions combine as sets do" (first: Sketch, second: Sketch) {
  (a, b) = (Region.of(first.to_table(), :less), Region.of(second.to_table(), :at_most))
  only_a = a.intersection(b.complement())
  for x in twelfths() {
    expect only_a.indicates(x) == (a.indicates(x) and not b.indicates(x))
  }
}
