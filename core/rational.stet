// The rational numbers and their laws, which the claims are written in. None of this is compiled.

// A rational number, in lowest terms.
pub spec data Rational { top: Int, bottom: Int } where is_reduced(top, bottom)

pub spec fn is_reduced(top: Int, bottom: Int) -> Bool {
  bottom > 0 and gcd(magnitude(top), bottom) == 1
}

pub spec fn magnitude(n: Int) -> Int {
  if n < 0 { -n } else { n }
}

pub spec fn gcd(a: Int, b: Int) -> Int {
  require a >= 0, b >= 0
  decreases b
  claim result >= 0 and (result > 0 or (a == 0 and b == 0))

  if b == 0 { a } else { gcd(b, a % b) }
}

proof fn gcd_scales(a: Int, b: Int, factor: Int) {
  require a >= 0, b >= 0, factor > 0
  decreases b
  claim gcd(a * factor, b * factor) == gcd(a, b) * factor

  if b > 0 { gcd_scales(b, a % b, factor) }
}

proof fn gcd_divides(a: Int, b: Int) {
  require a >= 0, b >= 0, a > 0 or b > 0
  decreases b
  claim a == a / gcd(a, b) * gcd(a, b) and b == b / gcd(a, b) * gcd(a, b)

  if b > 0 {
    gcd_divides(b, a % b)
    common = gcd(a, b)
    times = (a / b) * (b / common) + (a % b) / common
    prove a == times * common
  }
}

// Two multiples of a number are equal if they're closer together than that.
pub proof fn cancel_factor(a: Int, b: Int, factor: Int) {
  require magnitude(a * factor - b * factor) < factor
  claim a == b
}

// The number `top / bottom`.
pub spec fn ratio(top: Int, bottom: Int) -> Rational {
  opaque

  require bottom > 0
  claim top == result.top * gcd(magnitude(top), bottom)
  claim bottom == result.bottom * gcd(magnitude(top), bottom)

  common = gcd(magnitude(top), bottom)
  proof gcd_divides(magnitude(top), bottom)
  proof gcd_scales(magnitude(top) / common, bottom / common, common)
  size = magnitude(top) / common
  Rational { top: if top < 0 { -size } else { size }, bottom: bottom / common }
}

// A number has only one form in lowest terms.
pub proof fn lowest_terms_are_unique(a: Rational, b: Rational) {
  require a.top * b.bottom == b.top * a.bottom
  claim a == b

  gcd_scales(magnitude(a.top), a.bottom, b.bottom)
  gcd_scales(magnitude(b.top), b.bottom, a.bottom)
}

pub proof fn ratios_are_equal(a: Int, b: Int, c: Int, d: Int) {
  require b > 0, d > 0, a * d == c * b
  claim ratio(a, b) == ratio(c, d)

  (left, right) = (ratio(a, b), ratio(c, d))
  scale = gcd(magnitude(a), b) * gcd(magnitude(c), d)
  prove right.top * left.bottom * scale == c * b
  lowest_terms_are_unique(left, right)
}

pub spec fn whole(n: Int) -> Rational {
  prove gcd(magnitude(n), 1) == gcd(1, 0)

  Rational { top: n, bottom: 1 }
}

pub spec fn Rational.negated(self) -> Rational { Rational { top: -@top, bottom: @bottom } }

pub spec fn Rational.abs(self) -> Rational {
  if @top < 0 { @negated() } else { self }
}

pub spec fn Rational.plus(self, other: Rational) -> Rational {
  opaque
  ratio(@top * other.bottom + other.top * @bottom, @bottom * other.bottom)
}

pub spec fn Rational.minus(self, other: Rational) -> Rational { @plus(other.negated()) }

pub spec fn Rational.times(self, other: Rational) -> Rational {
  opaque
  ratio(@top * other.top, @bottom * other.bottom)
}

pub spec fn Rational.is_below(self, other: Rational) -> Bool {
  opaque
  @top * other.bottom < other.top * @bottom
}

pub spec fn Rational.sign(self) -> Int {
  if @top < 0 { -1 } else if @top == 0 { 0 } else { 1 }
}

proof fn plus_of_ratio(top: Int, bottom: Int, other: Rational) {
  require bottom > 0
  claim ratio(top, bottom).plus(other)
    == ratio(top * other.bottom + other.top * bottom, bottom * other.bottom)

  it = ratio(top, bottom)
  ratios_are_equal(
    it.top * other.bottom + other.top * it.bottom,
    it.bottom * other.bottom,
    top * other.bottom + other.top * bottom,
    bottom * other.bottom,
  )
}

proof fn times_of_ratio(top: Int, bottom: Int, other: Rational) {
  require bottom > 0
  claim ratio(top, bottom).times(other) == ratio(top * other.top, bottom * other.bottom)

  it = ratio(top, bottom)
  ratios_are_equal(
    it.top * other.top,
    it.bottom * other.bottom,
    top * other.top,
    bottom * other.bottom,
  )
}

pub proof fn commutes(a: Rational, b: Rational) {
  claim a.plus(b) == b.plus(a) and a.times(b) == b.times(a)
}

pub proof fn plus_associates(a: Rational, b: Rational, c: Rational) {
  claim a.plus(b).plus(c) == a.plus(b.plus(c))

  plus_of_ratio(a.top * b.bottom + b.top * a.bottom, a.bottom * b.bottom, c)
  plus_of_ratio(b.top * c.bottom + c.top * b.bottom, b.bottom * c.bottom, a)
}

pub proof fn sums_regroup(a: Rational, b: Rational, c: Rational, d: Rational) {
  claim a.plus(b).plus(c.plus(d)) == a.plus(c).plus(b.plus(d))

  plus_associates(b, c, d)
  plus_associates(c, b, d)
}

pub proof fn times_associates(a: Rational, b: Rational, c: Rational) {
  claim a.times(b).times(c) == a.times(b.times(c))

  times_of_ratio(a.top * b.top, a.bottom * b.bottom, c)
  times_of_ratio(b.top * c.top, b.bottom * c.bottom, a)
}

pub proof fn times_distributes(a: Rational, b: Rational, factor: Rational) {
  claim a.plus(b).times(factor) == a.times(factor).plus(b.times(factor))

  (left, right) = (a.times(factor), b.times(factor))
  bottom = a.bottom * b.bottom * factor.bottom
  top = (a.top * b.bottom + b.top * a.bottom) * factor.top
  times_of_ratio(a.top * b.bottom + b.top * a.bottom, a.bottom * b.bottom, factor)
  sum_of_ratios(
    a.top * factor.top,
    a.bottom * factor.bottom,
    b.top * factor.top,
    b.bottom * factor.bottom,
  )
  ratios_are_equal(top, bottom, top * factor.bottom, bottom * factor.bottom)
}

proof fn sum_of_ratios(a: Int, b: Int, c: Int, d: Int) {
  require b > 0, d > 0
  claim ratio(a, b).plus(ratio(c, d)) == ratio(a * d + c * b, b * d)

  right = ratio(c, d)
  plus_of_ratio(a, b, right)
  ratios_are_equal(a * right.bottom + right.top * b, b * right.bottom, a * d + c * b, b * d)
}

pub proof fn ratio_of_parts(a: Rational) { claim ratio(a.top, a.bottom) == a }

pub proof fn zero_and_one(a: Rational) {
  claim (a.top == 0) == (a == whole(0))
  claim a.plus(whole(0)) == a and whole(0).plus(a) == a
  claim a.times(whole(1)) == a and whole(1).times(a) == a
  claim a.times(whole(0)) == whole(0) and whole(0).times(a) == whole(0)
  claim a.times(whole(-1)) == a.negated()
  claim a.minus(a) == whole(0)

  ratio_of_parts(a)
  ratios_are_equal(0, a.bottom, 0, 1)
  ratios_are_equal(0, a.bottom * a.bottom, 0, 1)
}

pub proof fn difference_adds_back(a: Rational, b: Rational) {
  claim b.plus(a.minus(b)) == a

  plus_associates(b, b.negated(), a)
  zero_and_one(b)
}

pub proof fn reciprocal_undoes(a: Rational, reciprocal: Rational, b: Rational) {
  require reciprocal.top * b.top == b.bottom * reciprocal.bottom
  claim a.times(reciprocal).times(b) == a

  ratios_are_equal(reciprocal.top * b.top, reciprocal.bottom * b.bottom, 1, 1)
  times_associates(a, reciprocal, b)
}

pub proof fn sign_of_product(a: Rational, b: Rational) {
  claim a.times(b).sign() == a.sign() * b.sign()
}

// -1, 0 or 1, as this number is below, equal to or above the other.
pub spec fn Rational.order(self, other: Rational) -> Int {
  if @is_below(other) { -1 } else if self == other { 0 } else { 1 }
}

pub proof fn sign_of_difference(a: Rational, b: Rational) { claim a.minus(b).sign() == a.order(b) }

pub proof fn negation_distributes(a: Rational, b: Rational) {
  claim a.negated().plus(b.negated()) == a.plus(b).negated()
  claim a.negated().times(b) == a.times(b).negated()

  times_distributes(a, b, whole(-1))
  times_associates(a, b, whole(-1))
  times_associates(a, whole(-1), b)
  zero_and_one(a)
  zero_and_one(b)
  zero_and_one(a.plus(b))
  zero_and_one(a.times(b))
}

// A line that's zero at two inputs is zero everywhere.
pub proof fn one_root(slope: Rational, intercept: Rational, u: Rational, v: Rational) {
  require u != v,
    slope.times(u).plus(intercept) == whole(0),
    slope.times(v).plus(intercept) == whole(0)
  claim slope == whole(0) and intercept == whole(0)

  sign_of_difference(slope.times(u), intercept.negated())
  sign_of_line(slope, intercept, u, v)
  zero_and_one(slope)
}

// A line has its slope's sign above its root, and the opposite sign below.
pub proof fn sign_of_line(slope: Rational, intercept: Rational, root: Rational, x: Rational) {
  require root.times(slope) == intercept.negated()
  claim slope.times(x).plus(intercept).sign() == x.order(root) * slope.sign()

  times_distributes(x, root.negated(), slope)
  times_associates(whole(-1), root, slope)
  zero_and_one(root)
  zero_and_one(root.times(slope))
  sign_of_product(x.minus(root), slope)
  sign_of_difference(x, root)
}

// Of two numbers, exactly one is below the other, unless they're equal.
pub proof fn order_is_total(a: Rational, b: Rational) {
  about a.is_below(b)
  claim a.is_below(b) == (a != b and not b.is_below(a))

  if a.top * b.bottom == b.top * a.bottom { lowest_terms_are_unique(a, b) }
}

pub proof fn order_is_transitive(a: Rational, b: Rational, c: Rational) {
  about a.is_below(b), b.is_below(c)
  claim if a.is_below(b) and b.is_below(c) { a.is_below(c) }
}

pub proof fn adding_zero(a: Rational, b: Rational) {
  about a.plus(b)
  claim if a == whole(0) { a.plus(b) == b }
  claim if b == whole(0) { a.plus(b) == a }
}

pub proof fn multiplying_by_zero_or_one(a: Rational, b: Rational) {
  about a.times(b)
  claim if a == whole(0) or b == whole(0) { a.times(b) == whole(0) }
  claim if a == whole(1) { a.times(b) == b }
  claim if b == whole(1) { a.times(b) == a }

  zero_and_one(a)
  zero_and_one(b)
}

pub spec fn above(a: Rational) -> Rational {
  opaque

  claim a.is_below(result)

  whole(magnitude(a.top) + 1)
}

pub spec fn below(a: Rational) -> Rational {
  opaque

  claim result.is_below(a)

  whole(-magnitude(a.top) - 1)
}

pub spec fn between(a: Rational, b: Rational) -> Rational {
  opaque

  require a.is_below(b)
  claim a.is_below(result) and result.is_below(b)

  ratio(a.top + b.top, a.bottom + b.bottom)
}

pub spec fn Rational.min(self, other: Rational) -> Rational {
  if other.is_below(self) { other } else { self }
}

pub spec fn Rational.max(self, other: Rational) -> Rational {
  if @is_below(other) { other } else { self }
}

pub spec fn sum_of(values: [Rational]) -> Rational {
  last = values.last() else return whole(0)
  sum_of(values[..values.size - 1]).plus(last)
}

pub spec fn product_of(values: [Rational]) -> Rational {
  last = values.last() else return whole(1)
  product_of(values[..values.size - 1]).times(last)
}

// A minimum or a maximum always has an operand, so the 0 in these two is never used.
pub spec fn least_of(values: [Rational]) -> Rational {
  last = values.last() else return whole(0)
  if values.size == 1 { last } else { least_of(values[..values.size - 1]).min(last) }
}

pub spec fn greatest_of(values: [Rational]) -> Rational {
  last = values.last() else return whole(0)
  if values.size == 1 { last } else { greatest_of(values[..values.size - 1]).max(last) }
}
