import ./shorthand { drawn, line_of, point }

fn values(function: Table) -> Text {
  [-1, 0, 1, 2, 3].map(x => "{function.value_at(Fraction(x))}").join(" ")
}

// Is 0 up to 0, and x from there.
fn ramp() -> Table { drawn(line_of(0, 0), [point(0, 0, line_of(1, 0))]) }

// Is 1 below 2, 7 exactly there, and 3 above.
fn step() -> Table { drawn(line_of(0, 1), [point(2, 7, line_of(0, 3))]) }

test "a breakpoint has a value of its own" {
  expect values(ramp()) == "0 0 1 2 3"
  expect values(step()) == "1 1 1 7 3"
}

test "setting the function from an input onward replaces the later breakpoints" {
  var changed = step()
  changed.set_from(point(each(0, 2), 1, line_of(0, 1)))
  expect changed == Table.constant(Fraction(1))
}

test "sums and products have the breakpoints of both sides" {
  expect values(ramp().add(step())) == "1 1 2 9 6"
  expect values(ramp().mul(step())) == "0 0 1 14 9"
  expect step().mul(ramp()) == ramp().mul(step())
}

test "breakpoints that cancel leave no trace" {
  expect ramp().add(step()).add(ramp().neg()) == step()
}

test "a product is refused where both sides slope" {
  expect ramp().mul(ramp().mul(step())) fails Curve(found) and "{found.stretch}" == "0 < x < 2"
}
