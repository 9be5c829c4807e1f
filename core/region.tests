type Small = Int where -3 <= it <= 3

data Sketch { first: (Small, Small), points: List<(Small, Small, (Small, Small))> }

fn line_of(numbers: (Small, Small)) -> Line {
  Line { slope: Fraction(numbers.0), intercept: Fraction(numbers.1) }
}

fn Sketch.drawn(self) -> Table {
  var built = Table.straight(line_of(@first))
  for (x, value, after) in @points {
    built.set_from(Breakpoint { x: Fraction(x), value: Fraction(value), after: line_of(after) })
  }

  built
}

// Every breakpoint and root of a sketch is a multiple of a sixth, so this has those and the gaps.
fn twelfths() -> List<Fraction> { List.filled_by(97, i => Fraction(i - 48, 12)) }

fn Region.indicates(self, x: Fraction) -> Bool {
  value = @indicator.value_at(x)
  expect value == Fraction(0) or value == Fraction(1)
  expect @holds(x) == (value == Fraction(1))
  value == Fraction(1)
}

test "a region has just the inputs that pass its comparison" (
  sketch: Sketch,
  comparison: Comparison,
) {
  function = sketch.drawn()
  region = Region.of(function, comparison)
  for x in twelfths() {
    expect region.indicates(x) == comparison.accepts(function.value_at(x).sign())
  }
}

test "regions combine as sets do" (first: Sketch, second: Sketch) {
  (a, b) = (Region.of(first.drawn(), :less), Region.of(second.drawn(), :at_most))
  only_a = a.intersection(b.complement())
  for x in twelfths() {
    expect only_a.indicates(x) == (a.indicates(x) and not b.indicates(x))
  }
}
