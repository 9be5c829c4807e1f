// Just enough about polynomials to prove that a product of sloping lines is curved. None of this is
// compiled.

import ./line { Line }
import ./rational { Rational, commutes, integer, times_associates, times_distributes }

// A polynomial is `scale` times what you get by starting from 1 and applying each term in turn. Its
// degree is the number of terms, unless the scale is 0.
internal spec data Polynomial { scale: Rational, terms: List<Term> }

// Multiplies by `x - root`, and then adds `offset`.
internal spec data Term { root: Rational, offset: Rational }

internal spec fn Polynomial.meaning(self, x: Rational) -> Rational {
  opaque
  applied(@terms, x).times(@scale)
}

spec fn applied(terms: [Term], x: Rational) -> Rational {
  last = terms.last() else return integer(1)
  last.offset.plus(x.minus(last.root).times(applied(terms[..terms.size - 1], x)))
}

internal spec fn Polynomial.one() -> Polynomial {
  opaque

  claim every x: Rational { result.meaning(x) == integer(1) }

  Polynomial { scale: integer(1), terms: [] }
}

internal spec fn Polynomial.times(self, factor: Line) -> Polynomial {
  opaque

  claim result.terms.size == @terms.size + if factor.is_constant() { 0 } else { 1 }
  claim every x: Rational { result.meaning(x) == @meaning(x).times(factor.meaning(x)) } by {
    inner = applied(@terms, x)
    if factor.is_constant() {
      times_associates(inner, @scale, factor.intercept.exact())
    } else {
      root = factor.input_for(integer(0))
      rational.line_rises(factor.slope.exact(), factor.intercept.exact(), root, x)
      commutes(inner, x.minus(root))
      rational.products_regroup(inner, @scale, x.minus(root), factor.slope.exact())
    }
  }

  if factor.is_constant() {
    return Polynomial { scale: @scale.times(factor.intercept.exact()), terms: @terms }
  }

  term = Term { root: factor.input_for(integer(0)), offset: integer(0) }
  Polynomial { scale: @scale.times(factor.slope.exact()), terms: @terms + [term] }
}

// The terms of `(p(x) - p(a)) / (x - a)`, whose degree is one lower than p's.
spec fn quotient(terms: [Term], a: Rational) -> [Term] {
  require terms.size > 0
  claim result.size == terms.size - 1

  inner = terms[..terms.size - 1]
  if inner.size == 0 { return [] }
  quotient(inner, a) + [Term { root: terms[terms.size - 1].root, offset: applied(inner, a) }]
}

proof fn quotient_divides(terms: [Term], a: Rational, x: Rational) {
  require terms.size > 0
  decreases terms.size
  claim applied(terms, x)
    == applied(terms, a).plus(x.minus(a).times(applied(quotient(terms, a), x)))

  (inner, last) = (terms[..terms.size - 1], terms[terms.size - 1])
  if inner.size > 0 { quotient_divides(inner, a, x) }
  rise = if inner.size > 0 { applied(quotient(inner, a), x) } else { integer(0) }

  // With the inner terms divided, what's left is the product rule for the last one.
  prove applied(inner, x) == applied(inner, a).plus(x.minus(a).times(rise))
  rational.differences_add(x, a, last.root)
  product_rule(last.offset, a.minus(last.root), x.minus(a), applied(inner, a), rise)
}

// What happens to `offset + u * v` when u goes up by `step`, and v by `step * rise`.
proof fn product_rule(offset: Rational, u: Rational, step: Rational, v: Rational, rise: Rational) {
  claim offset.plus(u.plus(step).times(v.plus(step.times(rise))))
    == offset.plus(u.times(v)).plus(step.times(v.plus(u.plus(step).times(rise))))

  moved = u.plus(step)
  rational.times_distributes_left(moved, v, step.times(rise))
  rational.times_distributes_left(step, v, moved.times(rise))
  times_distributes(u, step, v)
  times_associates(moved, step, rise)
  times_associates(step, moved, rise)
  rational.plus_associates(u.times(v), step.times(v), step.times(moved.times(rise)))
}

// A polynomial can't follow a line of lower degree for any distance, unless it's zero everywhere.
internal proof fn Polynomial.is_never_straight(
  self,
  slope: Rational,
  intercept: Rational,
  low: Rational,
  high: Rational,
) {
  require low.is_below(high)
  require @terms.size
    >= if slope != integer(0) { 2 } else if intercept != integer(0) { 1 } else { 0 }
  require every x: Rational {
    if low.is_below(x) and x.is_below(high) { @meaning(x) == slope.times(x).plus(intercept) }
  }

  decreases @terms.size
  claim every x: Rational { @meaning(x) == integer(0) }
  claim @scale == integer(0)

  a = rational.between(low, high)
  prove @meaning(a) == slope.times(a).plus(intercept)
  if @terms.size > 0 {
    lower = Polynomial { scale: @scale, terms: quotient(@terms, a) }
    prove every x: Rational {
      if low.is_below(x) and x.is_below(a) { lower.meaning(x) == slope }
    } by {
      @has_slope(slope, intercept, a, x)
    }

    lower.is_never_straight(integer(0), slope, low, a)
  }
}

// Between two inputs where a polynomial is on a line, its quotient is the line's slope.
proof fn Polynomial.has_slope(
  self,
  slope: Rational,
  intercept: Rational,
  a: Rational,
  x: Rational,
) {
  require @terms.size > 0, x != a
  require @meaning(a) == slope.times(a).plus(intercept),
    @meaning(x) == slope.times(x).plus(intercept)
  claim applied(quotient(@terms, a), x).times(@scale) == slope

  (step, rise) = (x.minus(a), applied(quotient(@terms, a), x))
  quotient_divides(@terms, a, x)
  rational.line_rises(slope, intercept, a, x)
  times_distributes(applied(@terms, a), step.times(rise), @scale)
  times_associates(step, rise, @scale)
  rational.cancels(@meaning(a), step, rise.times(@scale), slope)
}
