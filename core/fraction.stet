// Exact fractions of any size.

import big { Integer, Nat }
import ./rational { Rational, gcd, integer, is_reduced, ratio }

// A fraction is always in lowest terms, with a positive denominator, so `==` compares values.
pub type Fraction { pub readonly numerator: Integer, pub readonly denominator: Integer }
  claim is_reduced(@numerator.value(), @denominator.value())

Fraction is Equal

// The number that the fraction stands for, for use in claims.
pub spec fn Fraction.exact(self) -> Rational {
  Rational { top: @numerator.value(), bottom: @denominator.value() }
}

pub proof fn Fraction.equals_by_value(self, other: Fraction) {
  about @exact(), other.exact()
  claim (self == other) == (@exact() == other.exact())

  @numerator.equals_by_value(other.numerator)
  @denominator.equals_by_value(other.denominator)
}

pub type Denominator = Int where it != 0

// `Fraction(5)` is five, and `Fraction(1, 3)` is a third.
pub fn Fraction.new(numerator: Int, denominator: Denominator = 1) -> Fraction {
  claim result.exact().top * denominator == numerator * result.exact().bottom
  claim if denominator == 1 { result.exact() == integer(numerator) }

  signed_ratio(Integer.from_int(numerator), Integer.from_int(denominator))
}

// Returns none if the denominator is zero.
pub fn Fraction.from_integers(numerator: Integer, denominator: Integer) -> Fraction? {
  claim (result is none) == (denominator.value() == 0)
  claim if result is some(fraction) {
    fraction.exact().top * denominator.value() == numerator.value() * fraction.exact().bottom
  }

  if denominator.is_zero() { none } else { signed_ratio(numerator, denominator) }
}

fn signed_ratio(numerator: Integer, denominator: Integer) -> Fraction {
  proved require denominator.value() != 0
  claim result.exact().top * denominator.value() == numerator.value() * result.exact().bottom

  if denominator.sign() < 0 {
    reduced(numerator.neg(), denominator.neg())
  } else {
    reduced(numerator, denominator)
  }
}

pub fn Fraction.is_zero(self) -> Bool {
  claim result == (@exact() == integer(0))

  @numerator.is_zero()
}

pub fn Fraction.is_negative(self) -> Bool {
  claim result == (@exact().sign() < 0)

  @sign() < 0
}

// Returns -1, 0 or 1, as this fraction is negative, zero or positive.
pub fn Fraction.sign(self) -> Int {
  claim result == @exact().sign()

  proof @numerator.magnitude.equals_by_value(Nat.zero())
  @numerator.sign()
}

// Returns -1, 0 or 1, as this fraction is less than, equal to or greater than the other.
pub fn Fraction.compare(self, other: Fraction) -> Int {
  claim result == @exact().order(other.exact())

  if @denominator == other.denominator { return @numerator.compare(other.numerator) }
  @numerator.mul(other.denominator).compare(other.numerator.mul(@denominator))
}

pub fn Fraction.neg(self) -> Fraction {
  claim result.exact() == @exact().negated()

  Fraction { numerator: @numerator.neg(), denominator: @denominator }
}

pub fn Fraction.add(self, other: Fraction) -> Fraction {
  claim result.exact() == @exact().plus(other.exact())

  if @is_zero() { return other }
  if other.is_zero() { return self }
  if not @is_short() or not other.is_short() { return @add_long(other) }
  numerator = @numerator.mul(other.denominator).add(other.numerator.mul(@denominator))
  reduced(numerator, @denominator.mul(other.denominator))
}

fn Fraction.add_long(self, other: Fraction) -> Fraction {
  claim result.exact() == @exact().plus(other.exact())

  // Only a factor that the denominators share can cancel. `left` and `right` are the rest of each.
  common = greatest_common_divisor(@denominator.magnitude, other.denominator.magnitude).to_integer()
  (left, right) = (quotient(@denominator, common), quotient(other.denominator, common))
  spec rests = ratio(@exact().bottom, other.exact().bottom)
  proof rational.cancel_factor(left.value(), rests.top, common.value())
  proof rational.cancel_factor(right.value(), rests.bottom, common.value())
  proof rational.sum_is_reduced(@exact(), other.exact())

  part = reduced(@numerator.mul(right).add(other.numerator.mul(left)), common)
  Fraction { numerator: part.numerator, denominator: part.denominator.mul(left).mul(right) }
}

pub fn Fraction.sub(self, other: Fraction) -> Fraction {
  claim result.exact() == @exact().minus(other.exact())

  @add(other.neg())
}

pub fn Fraction.mul(self, other: Fraction) -> Fraction {
  claim result.exact() == @exact().times(other.exact())

  if @is_zero() { return self }
  if other.is_zero() { return other }
  if not @is_short() or not other.is_short() { return @mul_long(other) }
  reduced(@numerator.mul(other.numerator), @denominator.mul(other.denominator))
}

fn Fraction.mul_long(self, other: Fraction) -> Fraction {
  claim result.exact() == @exact().times(other.exact())

  // Cancelling first is quick if either fraction is short, and leaves nothing more to cancel.
  left = reduced(copy @numerator, copy other.denominator)
  right = reduced(copy other.numerator, copy @denominator)
  proof rational.product_is_reduced(@exact(), other.exact())
  Fraction {
    numerator: left.numerator.mul(right.numerator),
    denominator: left.denominator.mul(right.denominator),
  }
}

// Returns none if the divisor is zero.
pub fn Fraction.div(self, divisor: Fraction) -> Fraction? {
  claim (result is none) == (divisor.exact() == integer(0))
  claim if result is some(fraction) { fraction.exact().times(divisor.exact()) == @exact() }

  if divisor.is_zero() { return none }

  // Turned over, a fraction is still in lowest terms.
  proof rational.coprime_commutes(divisor.exact().top, divisor.exact().bottom)
  reciprocal = Fraction {
    numerator: if divisor.is_negative() { divisor.denominator.neg() } else { divisor.denominator },
    denominator: divisor.numerator.abs(),
  }

  proof rational.reciprocal_undoes(@exact(), reciprocal.exact(), divisor.exact())
  @mul(reciprocal)
}

// Returns the nearest float, or none if that would be infinite.
pub fn Fraction.to_float(self) -> F64? { @numerator.divide_to_float(@denominator) }

// Both parts fit in a word, so it's quickest to work a result out and then reduce it. Reducing a
// long result would take time in proportion to the square of its length.
fn Fraction.is_short(self) -> Bool {
  @numerator.magnitude.limbs.size <= 1 and @denominator.magnitude.limbs.size <= 1
}

fn reduced(take numerator: Integer, take denominator: Integer) -> Fraction {
  proved require denominator.value() > 0
  claim result.exact() == ratio(old numerator.value(), old denominator.value())

  if denominator.to_int() == 1 { return Fraction { numerator, denominator } }

  spec goal = ratio(numerator.value(), denominator.value())
  common = greatest_common_divisor(numerator.magnitude, denominator.magnitude).to_integer()
  if common.to_int() == 1 { return Fraction { numerator, denominator } }

  (top, bottom) = (quotient(numerator, common), quotient(denominator, common))
  proof rational.cancel_factor(top.value(), goal.top, common.value())
  proof rational.cancel_factor(bottom.value(), goal.bottom, common.value())
  Fraction { numerator: top, denominator: bottom }
}

fn quotient(multiple: Integer, divisor: Integer) -> Integer {
  claim rational.magnitude(result.value() * divisor.value() - multiple.value())
    < rational.magnitude(divisor.value())

  division = multiple.div_rem_truncated(divisor) else panic("a common divisor isn't zero")
  division.quotient
}

// Euclid's algorithm. `big` has one too, but it comes with no claims for a proof to rely on.
fn greatest_common_divisor(first: Nat, second: Nat) -> Nat {
  claim result.value() == gcd(first.value(), second.value())

  if first.to_u64() is some(a) and second.to_u64() is some(b) {
    return Nat.from_u64(small_common_divisor(a, b))
  }

  var a = copy first, b = copy second
  while a.div_rem(b) is some(division) {
    invariant gcd(a.value(), b.value()) == gcd(first.value(), second.value())
    decreases b.value()

    (a, b) = (b, division.remainder)
  }

  a
}

// The same for numbers that fit in a word, which needs no memory.
fn small_common_divisor(first: u64, second: u64) -> u64 {
  claim result == gcd(first, second)

  var a = first, b = second
  while b != 0 { (a, b) = (b, a % b) }

  a
}

// Reads a whole number, a decimal or a ratio of whole numbers, such as "12", "-0.25" or "1/3".
pub fn Fraction.parse(text: Str) -> Fraction? {
  if text.strip_prefix("-") is some(rest) { return (try parse_unsigned(rest)).neg() }
  parse_unsigned(text)
}

fn parse_unsigned(text: Str) -> Fraction? {
  if text.cut('/') is (top, some(bottom)) {
    return Fraction.from_integers(try parse_digits(top), try parse_digits(bottom))
  }

  (before_point, after_point) = text.cut('.')
  if after_point == "" { return none }
  places = after_point else ""
  Fraction.from_integers(try parse_digits("{before_point}{places}"), power_of_ten(places.size))
}

fn parse_digits(digits: Str) -> Integer? {
  (try Nat.parse_decimal(digits, max_digits: digits.size)).to_integer()
}

fn power_of_ten(exponent: Size) -> Integer { Integer.from_int(10).pow(exponent) }

// A fraction prints as a decimal if that's exact, as in "0.25", and otherwise as in "1/3".
Fraction is Shown {
  fn text(self) -> Text {
    // The denominator has fewer factors of 2, or of 5, than it has bits.
    places = @denominator.magnitude.bit_length()
    scaled = @mul(reduced(power_of_ten(places), Integer.from_int(1)))
    if scaled.denominator.to_int() != 1 { return "{@numerator}/{@denominator}" }

    sign = if @is_negative() { "-" } else { "" }
    digits = scaled.numerator.magnitude.decimal().pad_start(places + 1, '0')
    var text = "{sign}{digits[..digits.size - places]}.{digits[digits.size - places..]}"
    while text.ends_with("0") { _ = text.pop() }
    if text.ends_with(".") { _ = text.pop() }
    text
  }
}
