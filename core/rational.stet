// The rational numbers, which the claims are written in. None of this is compiled.

part coprime, rational_laws

// A rational number, in lowest terms.
pub spec data Rational { top: Int, bottom: Int } where is_reduced(top, bottom)

pub spec fn is_reduced(top: Int, bottom: Int) -> Bool {
  bottom > 0 and gcd(magnitude(top), bottom) == 1
}

pub spec fn magnitude(n: Int) -> Int {
  if n < 0 { -n } else { n }
}

pub spec fn gcd(a: Int, b: Int) -> Int {
  require a >= 0, b >= 0
  decreases b
  claim result >= 0 and (result > 0 or (a == 0 and b == 0))

  if b == 0 { a } else { gcd(b, a % b) }
}

// The number `top / bottom`.
pub spec fn ratio(top: Int, bottom: Int) -> Rational {
  opaque

  require bottom > 0
  claim top == result.top * gcd(magnitude(top), bottom)
  claim bottom == result.bottom * gcd(magnitude(top), bottom)

  common = gcd(magnitude(top), bottom)
  proof gcd_divides(magnitude(top), bottom)
  proof gcd_scales(magnitude(top) / common, bottom / common, common)
  size = magnitude(top) / common
  Rational { top: if top < 0 { -size } else { size }, bottom: bottom / common }
}

pub spec fn integer(n: Int) -> Rational {
  prove gcd(magnitude(n), 1) == gcd(1, 0)

  Rational { top: n, bottom: 1 }
}

pub spec fn Rational.negated(self) -> Rational { Rational { top: -@top, bottom: @bottom } }

pub spec fn Rational.abs(self) -> Rational {
  if @top < 0 { @negated() } else { self }
}

pub spec fn Rational.plus(self, other: Rational) -> Rational {
  opaque
  ratio(@top * other.bottom + other.top * @bottom, @bottom * other.bottom)
}

pub spec fn Rational.minus(self, other: Rational) -> Rational { @plus(other.negated()) }

pub spec fn Rational.times(self, other: Rational) -> Rational {
  opaque
  ratio(@top * other.top, @bottom * other.bottom)
}

pub spec fn Rational.over(self, divisor: Rational) -> Rational {
  opaque

  require divisor != integer(0)
  claim result.times(divisor) == self

  proof zero_and_one(divisor)

  reciprocal = ratio(divisor.bottom * divisor.sign(), magnitude(divisor.top))
  proof reciprocal_undoes(self, reciprocal, divisor)
  @times(reciprocal)
}

pub spec fn Rational.is_below(self, other: Rational) -> Bool {
  opaque
  @top * other.bottom < other.top * @bottom
}

pub spec fn Rational.sign(self) -> Int {
  if @top < 0 { -1 } else if @top == 0 { 0 } else { 1 }
}

// -1, 0 or 1, as this number is below, equal to or above the other.
pub spec fn Rational.order(self, other: Rational) -> Int {
  if @is_below(other) { -1 } else if self == other { 0 } else { 1 }
}

pub spec fn Rational.min(self, other: Rational) -> Rational {
  if other.is_below(self) { other } else { self }
}

pub spec fn Rational.max(self, other: Rational) -> Rational {
  if @is_below(other) { other } else { self }
}

pub spec fn sum_of(values: [Rational]) -> Rational {
  last = values.last() else return integer(0)
  sum_of(values[..values.size - 1]).plus(last)
}

pub spec fn product_of(values: [Rational]) -> Rational {
  last = values.last() else return integer(1)
  product_of(values[..values.size - 1]).times(last)
}

// A minimum or a maximum always has an operand, so the 0 in these two is never used.
pub spec fn least_of(values: [Rational]) -> Rational {
  last = values.last() else return integer(0)
  if values.size == 1 { last } else { least_of(values[..values.size - 1]).min(last) }
}

pub spec fn greatest_of(values: [Rational]) -> Rational {
  last = values.last() else return integer(0)
  if values.size == 1 { last } else { greatest_of(values[..values.size - 1]).max(last) }
}
