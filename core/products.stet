// The product of any number of tables, which is refused if it's curved where it's used.
//
// Two tables can only be multiplied if they never slope together. When two factors do, the product
// may still be straight wherever it matters, so `product` works in three stages:
// 1. `condensed` shortens the list. That's only for speed, and never refuses anything.
// 2. `multiply_all` multiplies what's left, at every input. Nearly all products end here.
// 3. If that meets a curve, `product_where_needed` tries again, without the inputs where a curve
//    does no harm. Only this stage refuses a product, and curves.stet proves that it's right to.

part curves

import ./fraction { Fraction }
import ./interval { Interval }
import ./joins { values_at }
import ./line { Line }
import ./polynomial { Polynomial }
import ./rational { Rational, integer, product_of }
import ./region { Region }
import ./scope { Scope }
import ./tables { Curve, Table }

// Returns a table that's the product within `used`, and fails if the product is curved there.
internal fn product(factors: [Table], used: Scope) -> Table fails Curve {
  claim every x: Rational {
    if succeeds and used.has(x) { result.meaning(x) == product_of(values_at(factors, x)) }
  }

  claim if fails Curve(found) {
    used.has_all(found.stretch) and curve_together(factors, found.stretch)
  }

  fewer = condensed(factors)
  multiply_all(Table.constant(Fraction(1)), fewer) catch _ { product_where_needed(fewer, used) }
}

// Returns fewer factors with the same product, by multiplying neighbors that don't slope together.
// Halving keeps a long list from taking quadratic time.
fn condensed(factors: [Table]) -> List<Table> {
  decreases factors.size
  claim every x: Rational {
    product_of(values_at(result, x)) == product_of(values_at(factors, x))
  }

  if factors.size <= 1 { return copy factors }
  half = factors.size / 2
  (first, second) = (condensed(factors[..half]), condensed(factors[half..]))
  prove every x: Rational {
    product_of(values_at(first + second, x)) == product_of(values_at(factors, x))
  } by {
    product_splits(values_at(factors, x), half)
    product_splits(values_at(first + second, x), first.size)
  }

  if first is [left] and second is [right] {
    return [left.mul(right)] catch _ { first + second }
  }

  first + second
}

// Multiplies `start` by each factor in turn, and fails at the first that slopes together with the
// product so far.
fn multiply_all(start: Table, factors: [Table]) -> Table fails Curve {
  claim every x: Rational {
    if succeeds {
      result.meaning(x) == start.meaning(x).times(product_of(values_at(factors, x)))
    }
  }

  claim if fails Curve(found) {
    any at in 0..factors.size { stops_at(start, factors, at, found) }
  }

  var total = copy start
  for at, factor in factors {
    invariant every x: Rational {
      total.meaning(x) == start.meaning(x).times(product_of(values_at(factors, x)[..at]))
    }

    total = total.mul(factor)
    prove every x: Rational {
      total.meaning(x) == start.meaning(x).times(product_of(values_at(factors, x)[..at + 1]))
    } by {
      rational.times_associates(
        start.meaning(x),
        product_of(values_at(factors, x)[..at]),
        factor.meaning(x),
      )
    }
  }

  total
}

// A curve does no harm outside `used`, or where some factor is zero. So this multiplies from a
// start that's 0 in those places and 1 elsewhere, and any curve that it then meets is a real one.
fn product_where_needed(factors: [Table], used: Scope) -> Table fails Curve {
  claim every x: Rational {
    if succeeds and used.has(x) { result.meaning(x) == product_of(values_at(factors, x)) }
  } by {
    zero_factor(values_at(factors, x))
  }

  claim if fails Curve(found) {
    used.has_all(found.stretch) and curve_together(factors, found.stretch)
  }

  inputs = used.part_of(Region.everywhere())
  start = without_zeros(inputs, factors).restrict(Table.constant(Fraction(1)))
  multiply_all(start, factors) catch curve {
    proof is_curved_where_used(start, factors, curve, inputs)
    fail trimmed(curve, inputs)
  }
}

// The part of the region where no factor is zero.
fn without_zeros(inputs: Region, factors: [Table]) -> Region {
  claim every x: Rational {
    result.has(x) == (inputs.has(x) and not values_at(factors, x).has(integer(0)))
  }

  var needed = copy inputs
  for at, factor in factors {
    invariant every x: Rational {
      needed.has(x)
        == (inputs.has(x) and every done in factors[..at] { done.meaning(x) != integer(0) })
    }

    needed = needed.intersection(Region.of(factor, :not_equal))
  }

  needed
}

// Ends the curve's stretch before any input where the product isn't used.
//
// Such an input is 0 in the start, and that usually makes a breakpoint, which ends the stretch. But
// it makes none at the left line's root, where the product so far is 0 anyway. So without this,
// `if x == 0 then 1 else x * x` would be called curved for any x, though 0 never reaches `x * x`.
fn trimmed(take curve: Curve, used: Region) -> Curve {
  proved require curve.is_proper()
  claim result.stretch.is_stretch()
  claim every x: Rational {
    if result.stretch.covers(x) {
      (old curve).stretch.covers(x) and (used.has(x) or (old curve).left.meaning(x) != integer(0))
    }
  }

  root = curve.left.root() else panic("a curve's lines slope")
  if not curve.stretch.has(root) or used.holds(root) { return curve }
  Curve { ..curve, stretch: Interval { low: curve.stretch.low, high: :open(root) } }
}

proof fn product_splits(values: [Rational], at: Int) {
  require 0 <= at <= values.size
  decreases values.size
  claim product_of(values) == product_of(values[..at]).times(product_of(values[at..]))

  if at < values.size {
    last = values.size - 1
    product_splits(values[..last], at)
    rational.times_associates(product_of(values[..at]), product_of(values[at..last]), values[last])
  }
}

proof fn zero_factor(values: [Rational]) {
  claim values.has(integer(0)) == (product_of(values) == integer(0))

  if values.last() is some(last) {
    zero_factor(values[..values.size - 1])
    rational.sign_of_product(product_of(values[..values.size - 1]), last)
    rational.zero_and_one(last)
    rational.zero_and_one(product_of(values[..values.size - 1]))
  }
}
