import ./shorthand { straight }

fn corners(function: Table) -> Text {
  function.breakpoints.map(point => "({point.x}, {point.value})").join(" ")
}

test "a minimum or a maximum bends exactly where its lines cross" {
  lines = [straight(3, 0), straight(0, 1), straight(-1, 5)]
  expect corners(join_all(:min, lines)) == "(1/3, 1) (4, 1)"
  expect corners(join_all(:max, lines)) == "(1.25, 3.75)"
  expect join_all(:sum, lines) == straight(2, 6)
}

test "lines that never cross give no breakpoint" {
  expect join(straight(2, 1), :min, straight(2, each(1, 9))) == straight(2, 1)
}

test "a product may be curved where it isn't used" {
  x = straight(1, 0)
  factors = [x, join(x, :max, straight(0, 0))]
  expect product(factors, Scope.everywhere.narrowed(Region.of(x, :at_most))) == straight(0, 0)
  expect product(factors, :everywhere) fails Curve(found) and "{found.stretch}" == "x > 0"
}

test "a product that's used at a single input has its value there" {
  x = straight(1, 0)
  three = Region.of(straight(1, -3), :equal)
  expect corners(product([x, x], Scope.everywhere.narrowed(three))) == "(3, 9)"
}

test "a factor of zero straightens a product, wherever it stands" {
  var factors: List<Table> = [straight(1, 0), straight(1, 1)]
  factors.insert(each(0, 1, 2), straight(0, 0))
  expect product(factors, :everywhere) == straight(0, 0)
}
