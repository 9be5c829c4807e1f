// The proof that a product of tables is curved wherever multiplying them fails.

part of products

// The product of the factors is on the line, at each input between the two.
internal spec fn run_along(
  factors: [Table],
  straight: Line,
  low: Rational,
  high: Rational,
) -> Bool {
  every x: Rational {
    if low.is_below(x) and x.is_below(high) {
      product_of(values_at(factors, x)) == straight.meaning(x)
    }
  }
}

// No line fits the product on any part of the stretch.
internal spec fn curve_together(factors: [Table], stretch: Interval) -> Bool {
  stretch.is_stretch() and every straight: Line, low: Rational, high: Rational {
    if stretch.covers(low) and stretch.covers(high) and low.is_below(high) {
      not run_along(factors, straight, low, high)
    }
  }
}

// On the curve's stretch, the product so far follows its left line, and the next factor its right.
spec fn stops_at(start: Table, factors: [Table], at: Int, curve: Curve) -> Bool {
  0 <= at < factors.size and curve.is_proper() and every x: Rational {
    if curve.stretch.covers(x) {
      start.meaning(x).times(product_of(values_at(factors, x)[..at])) == curve.left.meaning(x)
        and factors[at].meaning(x) == curve.right.meaning(x)
    }
  }
}

// `start` is 1 where the product is used and no factor is zero, and 0 everywhere else.
spec fn marks_need(start: Table, factors: [Table], used: Region) -> Bool {
  every x: Rational {
    start.meaning(x)
      == if used.has(x) and not values_at(factors, x).has(integer(0)) {
        integer(1)
      } else {
        integer(0)
      }
  }
}

proof fn is_curved_where_used(start: Table, factors: [Table], curve: Curve, used: Region) {
  require marks_need(start, factors, used)
  require any at in 0..factors.size { stops_at(start, factors, at, curve) }
  claim curve.is_proper() and curve_together(factors, curve.stretch)
  claim every x: Rational {
    if curve.stretch.covers(x) and curve.left.meaning(x) != integer(0) { used.has(x) }
  }

  prove every at in 0..factors.size {
    every straight: Line, low: Rational, high: Rational {
      if stops_at(start, factors, at, curve)
          and curve.stretch.covers(low)
          and curve.stretch.covers(high)
          and low.is_below(high) {
        not run_along(factors, straight, low, high)
      }
    }
  } by {
    no_line_fits(start, factors, at, curve, used, straight, low, high)
  }
}

proof fn no_line_fits(
  start: Table,
  factors: [Table],
  at: Int,
  curve: Curve,
  used: Region,
  straight: Line,
  low: Rational,
  high: Rational,
) {
  require marks_need(start, factors, used), stops_at(start, factors, at, curve)
  require curve.stretch.covers(low), curve.stretch.covers(high), low.is_below(high)
  claim not run_along(factors, straight, low, high)

  // We keep clear of the left line's root, so the start is 1 throughout.
  root = curve.left.input_for(integer(0))
  end = if low.is_below(root) { high.min(root) } else { high }
  prove every x: Rational {
    if low.is_below(x) and x.is_below(end) {
      curve.stretch.covers(x) and start.meaning(x) == integer(1)
    }
  } by {
    curve.left.moves_with_slope(root, x)
  }

  both = Polynomial.one().times(curve.left).times(curve.right)
  if run_along(factors, straight, low, high) {
    stays_curved(both, factors, at + 1, straight, low, end)
  }
}

// Between the two inputs, no factor is zero, and the polynomial is the product of the first few.
spec fn matches(
  so_far: Polynomial,
  factors: [Table],
  count: Int,
  low: Rational,
  high: Rational,
) -> Bool {
  0 <= count <= factors.size and low.is_below(high) and every x: Rational {
    if low.is_below(x) and x.is_below(high) {
      not values_at(factors, x).has(integer(0))
        and so_far.meaning(x) == product_of(values_at(factors, x)[..count])
    }
  }
}

// Each later factor is a line for some way above `low`, and can't lower the degree.
proof fn stays_curved(
  so_far: Polynomial,
  factors: [Table],
  count: Int,
  straight: Line,
  low: Rational,
  high: Rational,
) {
  require so_far.terms.size >= 2, matches(so_far, factors, count, low, high)
  decreases factors.size - count
  claim not run_along(factors, straight, low, high)

  if count < factors.size {
    (next, end) =
      (so_far.times(factors[count].line_above(low)), factors[count].end_above(low, high))
    stays_curved(next, factors, count + 1, straight, low, end)
  } else if run_along(factors, straight, low, high) {
    so_far.is_never_straight(straight.slope.exact(), straight.intercept.exact(), low, high)
    x = rational.between(low, high)
    zero_factor(values_at(factors, x))
  }
}
