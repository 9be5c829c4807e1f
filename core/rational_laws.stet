// The laws of arithmetic and order, proved from the definitions.

part of rational

proof fn gcd_scales(a: Int, b: Int, factor: Int) {
  require a >= 0, b >= 0, factor > 0
  decreases b
  claim gcd(a * factor, b * factor) == gcd(a, b) * factor

  if b > 0 { gcd_scales(b, a % b, factor) }
}

proof fn gcd_divides(a: Int, b: Int) {
  require a >= 0, b >= 0, a > 0 or b > 0
  decreases b
  claim a == a / gcd(a, b) * gcd(a, b) and b == b / gcd(a, b) * gcd(a, b)

  if b > 0 {
    gcd_divides(b, a % b)
    common = gcd(a, b)
    times = (a / b) * (b / common) + (a % b) / common
    prove a == times * common
  }
}

// Two multiples of a number are equal if they're closer together than that.
pub proof fn cancel_factor(a: Int, b: Int, factor: Int) {
  require magnitude(a * factor - b * factor) < factor
  claim a == b
}

// A number has only one form in lowest terms.
pub proof fn lowest_terms_are_unique(a: Rational, b: Rational) {
  require a.top * b.bottom == b.top * a.bottom
  claim a == b

  gcd_scales(magnitude(a.top), a.bottom, b.bottom)
  gcd_scales(magnitude(b.top), b.bottom, a.bottom)
}

pub proof fn ratios_are_equal(a: Int, b: Int, c: Int, d: Int) {
  require b > 0, d > 0, a * d == c * b
  claim ratio(a, b) == ratio(c, d)

  (left, right) = (ratio(a, b), ratio(c, d))
  scale = gcd(magnitude(a), b) * gcd(magnitude(c), d)
  prove right.top * left.bottom * scale == c * b
  lowest_terms_are_unique(left, right)
}

proof fn plus_of_ratio(top: Int, bottom: Int, other: Rational) {
  require bottom > 0
  claim ratio(top, bottom).plus(other)
    == ratio(top * other.bottom + other.top * bottom, bottom * other.bottom)

  lowest = ratio(top, bottom)
  ratios_are_equal(
    lowest.top * other.bottom + other.top * lowest.bottom,
    lowest.bottom * other.bottom,
    top * other.bottom + other.top * bottom,
    bottom * other.bottom,
  )
}

proof fn times_of_ratio(top: Int, bottom: Int, other: Rational) {
  require bottom > 0
  claim ratio(top, bottom).times(other) == ratio(top * other.top, bottom * other.bottom)

  lowest = ratio(top, bottom)
  ratios_are_equal(
    lowest.top * other.top,
    lowest.bottom * other.bottom,
    top * other.top,
    bottom * other.bottom,
  )
}

pub proof fn commutes(a: Rational, b: Rational) {
  claim a.plus(b) == b.plus(a) and a.times(b) == b.times(a)
}

pub proof fn plus_associates(a: Rational, b: Rational, c: Rational) {
  claim a.plus(b).plus(c) == a.plus(b.plus(c))

  plus_of_ratio(a.top * b.bottom + b.top * a.bottom, a.bottom * b.bottom, c)
  plus_of_ratio(b.top * c.bottom + c.top * b.bottom, b.bottom * c.bottom, a)
}

pub proof fn sums_regroup(a: Rational, b: Rational, c: Rational, d: Rational) {
  claim a.plus(b).plus(c.plus(d)) == a.plus(c).plus(b.plus(d))

  plus_associates(b, c, d)
  plus_associates(c, b, d)
}

pub proof fn times_associates(a: Rational, b: Rational, c: Rational) {
  claim a.times(b).times(c) == a.times(b.times(c))

  times_of_ratio(a.top * b.top, a.bottom * b.bottom, c)
  times_of_ratio(b.top * c.top, b.bottom * c.bottom, a)
}

pub proof fn times_distributes(a: Rational, b: Rational, factor: Rational) {
  claim a.plus(b).times(factor) == a.times(factor).plus(b.times(factor))

  bottom = a.bottom * b.bottom * factor.bottom
  top = (a.top * b.bottom + b.top * a.bottom) * factor.top
  times_of_ratio(a.top * b.bottom + b.top * a.bottom, a.bottom * b.bottom, factor)
  sum_of_ratios(
    a.top * factor.top,
    a.bottom * factor.bottom,
    b.top * factor.top,
    b.bottom * factor.bottom,
  )
  ratios_are_equal(top, bottom, top * factor.bottom, bottom * factor.bottom)
}

proof fn sum_of_ratios(a: Int, b: Int, c: Int, d: Int) {
  require b > 0, d > 0
  claim ratio(a, b).plus(ratio(c, d)) == ratio(a * d + c * b, b * d)

  right = ratio(c, d)
  plus_of_ratio(a, b, right)
  ratios_are_equal(a * right.bottom + right.top * b, b * right.bottom, a * d + c * b, b * d)
}

pub proof fn ratio_of_parts(a: Rational) { claim ratio(a.top, a.bottom) == a }

pub proof fn zero_and_one(a: Rational) {
  claim (a.top == 0) == (a == integer(0))
  claim a.plus(integer(0)) == a and integer(0).plus(a) == a
  claim a.times(integer(1)) == a and integer(1).times(a) == a
  claim a.times(integer(0)) == integer(0) and integer(0).times(a) == integer(0)
  claim a.times(integer(-1)) == a.negated()
  claim a.minus(a) == integer(0)

  ratio_of_parts(a)
  ratios_are_equal(0, a.bottom, 0, 1)
  ratios_are_equal(0, a.bottom * a.bottom, 0, 1)
}

pub proof fn difference_adds_back(a: Rational, b: Rational) {
  claim b.plus(a.minus(b)) == a

  plus_associates(b, b.negated(), a)
  zero_and_one(b)
}

pub proof fn reciprocal_undoes(a: Rational, reciprocal: Rational, b: Rational) {
  require reciprocal.top * b.top == b.bottom * reciprocal.bottom
  claim a.times(reciprocal).times(b) == a

  ratios_are_equal(reciprocal.top * b.top, reciprocal.bottom * b.bottom, 1, 1)
  times_associates(a, reciprocal, b)
}

pub proof fn sign_of_product(a: Rational, b: Rational) {
  claim a.times(b).sign() == a.sign() * b.sign()
}

pub proof fn sign_of_difference(a: Rational, b: Rational) { claim a.minus(b).sign() == a.order(b) }

pub proof fn order_of_sum(a: Rational, b: Rational) {
  claim a.plus(b).order(a) == b.sign()

  sign_of_difference(a.plus(b), a)
  plus_associates(b, a, a.negated())
  zero_and_one(a)
}

pub proof fn negation_distributes(a: Rational, b: Rational) {
  claim a.negated().plus(b.negated()) == a.plus(b).negated()
  claim a.negated().times(b) == a.times(b).negated()

  times_distributes(a, b, integer(-1))
  times_associates(a, b, integer(-1))
  times_associates(a, integer(-1), b)
  zero_and_one(a)
  zero_and_one(b)
  zero_and_one(a.plus(b))
  zero_and_one(a.times(b))
}

pub proof fn times_distributes_left(factor: Rational, a: Rational, b: Rational) {
  claim factor.times(a.plus(b)) == factor.times(a).plus(factor.times(b))

  times_distributes(a, b, factor)
}

pub proof fn products_regroup(a: Rational, b: Rational, c: Rational, d: Rational) {
  claim a.times(b).times(c.times(d)) == a.times(c).times(b.times(d))

  times_associates(b, c, d)
  times_associates(c, b, d)
}

pub proof fn differences_add(a: Rational, b: Rational, c: Rational) {
  claim b.minus(c).plus(a.minus(b)) == a.minus(c)

  sums_regroup(b, c.negated(), a.minus(b), integer(0))
  difference_adds_back(a, b)
}

// From one input to another, a line's value moves by its slope times the distance.
pub proof fn line_rises(slope: Rational, intercept: Rational, a: Rational, b: Rational) {
  claim slope.times(b).plus(intercept)
    == slope.times(a).plus(intercept).plus(b.minus(a).times(slope))

  difference_adds_back(b, a)
  times_distributes(a, b.minus(a), slope)
  sums_regroup(a.times(slope), b.minus(a).times(slope), intercept, integer(0))
}

// Different slopes from one start give different values.
pub proof fn cancels(start: Rational, distance: Rational, a: Rational, b: Rational) {
  require distance != integer(0), start.plus(distance.times(a)) == start.plus(distance.times(b))
  claim a == b

  line_rises(distance, start, a, b)
  order_of_sum(distance.times(a).plus(start), b.minus(a).times(distance))
  sign_of_product(b.minus(a), distance)
  sign_of_difference(b, a)
  zero_and_one(distance)
}

// A line that's zero at two inputs is zero everywhere.
pub proof fn one_root(slope: Rational, intercept: Rational, u: Rational, v: Rational) {
  require u != v,
    slope.times(u).plus(intercept) == integer(0),
    slope.times(v).plus(intercept) == integer(0)
  claim slope == integer(0) and intercept == integer(0)

  sign_of_difference(slope.times(u), intercept.negated())
  sign_of_line(slope, intercept, u, v)
  zero_and_one(slope)
}

// A line has its slope's sign above its root, and the opposite sign below.
pub proof fn sign_of_line(slope: Rational, intercept: Rational, root: Rational, x: Rational) {
  require root.times(slope) == intercept.negated()
  claim slope.times(x).plus(intercept).sign() == x.order(root) * slope.sign()

  times_distributes(x, root.negated(), slope)
  times_associates(integer(-1), root, slope)
  zero_and_one(root)
  zero_and_one(root.times(slope))
  sign_of_product(x.minus(root), slope)
  sign_of_difference(x, root)
}

// Of two numbers, exactly one is below the other, unless they're equal.
pub proof fn order_is_total(a: Rational, b: Rational) {
  about a.is_below(b)
  claim a.is_below(b) == (a != b and not b.is_below(a))

  if a.top * b.bottom == b.top * a.bottom { lowest_terms_are_unique(a, b) }
}

pub proof fn order_is_transitive(a: Rational, b: Rational, c: Rational) {
  about a.is_below(b), b.is_below(c)
  claim if a.is_below(b) and b.is_below(c) { a.is_below(c) }
}

pub proof fn adding_zero(a: Rational, b: Rational) {
  about a.plus(b)
  claim if a == integer(0) { a.plus(b) == b }
  claim if b == integer(0) { a.plus(b) == a }
}

pub proof fn multiplying_by_zero_or_one(a: Rational, b: Rational) {
  about a.times(b)
  claim if a == integer(0) or b == integer(0) { a.times(b) == integer(0) }
  claim if a == integer(1) { a.times(b) == b }
  claim if b == integer(1) { a.times(b) == a }

  zero_and_one(a)
  zero_and_one(b)
}

// Some number above, below or between others, for a proof that needs one.
pub spec fn above(a: Rational) -> Rational {
  opaque

  claim a.is_below(result)

  integer(magnitude(a.top) + 1)
}

pub spec fn below(a: Rational) -> Rational {
  opaque

  claim result.is_below(a)

  integer(-magnitude(a.top) - 1)
}

pub spec fn between(a: Rational, b: Rational) -> Rational {
  opaque

  require a.is_below(b)
  claim a.is_below(result) and result.is_below(b)

  ratio(a.top + b.top, a.bottom + b.bottom)
}
