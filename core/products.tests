import ./joins { join }
import ./shorthand { corners, straight }

test "a product may be curved where it isn't used" {
  x = straight(1, 0)
  factors = [x, join(x, :max, straight(0, 0))]
  expect product(factors, Scope.everywhere.narrowed(Region.of(x, :at_most))) == straight(0, 0)
  expect product(factors, :everywhere) fails Curve(found) and "{found.stretch}" == "x > 0"
}

test "a product that's used at a single input has its value there" {
  x = straight(1, 0)
  three = Region.of(straight(1, -3), :equal)
  expect corners(product([x, x], Scope.everywhere.narrowed(three))) == "(3, 9)"
}

test "a factor of zero straightens a product, wherever it stands" {
  var factors: List<Table> = [straight(1, 0), straight(1, 1)]
  factors.insert(each(0, 1, 2), straight(0, 0))
  expect product(factors, :everywhere) == straight(0, 0)
}
