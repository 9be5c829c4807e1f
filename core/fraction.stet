// Exact fractions of any size.

import big { Integer, Nat }

// A fraction is always in lowest terms, with a positive denominator, so `==` compares values.
pub type Fraction { pub readonly numerator: Integer, pub readonly denominator: Integer }

Fraction is Equal

pub type Denominator = Int where it != 0

// `Fraction(5)` is five, and `Fraction(1, 3)` is a third.
pub fn Fraction.new(numerator: Int, denominator: Denominator = 1) -> Fraction {
  reduced(Integer.from_int(numerator), Integer.from_int(denominator))
}

// Returns none if the denominator is zero.
pub fn Fraction.from_integers(numerator: Integer, denominator: Integer) -> Fraction? {
  if denominator.is_zero() { none } else { reduced(numerator, denominator) }
}

pub fn Fraction.is_zero(self) -> Bool { @numerator.is_zero() }

pub fn Fraction.is_negative(self) -> Bool { @numerator.negative }

// Returns -1, 0 or 1, as this fraction is negative, zero or positive.
pub fn Fraction.sign(self) -> Int { @numerator.sign() }

// Returns -1, 0 or 1, as this fraction is less than, equal to or greater than the other.
pub fn Fraction.compare(self, other: Fraction) -> Int {
  if @denominator == other.denominator { return @numerator.compare(other.numerator) }
  @numerator.mul(other.denominator).compare(other.numerator.mul(@denominator))
}

pub fn Fraction.neg(self) -> Fraction {
  Fraction { numerator: @numerator.neg(), denominator: @denominator }
}

pub fn Fraction.add(self, other: Fraction) -> Fraction {
  if @is_zero() { return other }
  if other.is_zero() { return self }
  numerator = @numerator.mul(other.denominator).add(other.numerator.mul(@denominator))
  reduced(numerator, @denominator.mul(other.denominator))
}

pub fn Fraction.sub(self, other: Fraction) -> Fraction { @add(other.neg()) }

pub fn Fraction.mul(self, other: Fraction) -> Fraction {
  if @is_zero() { return self }
  if other.is_zero() { return other }
  reduced(@numerator.mul(other.numerator), @denominator.mul(other.denominator))
}

// Returns none if the divisor is zero.
pub fn Fraction.div(self, divisor: Fraction) -> Fraction? {
  Fraction.from_integers(@numerator.mul(divisor.denominator), @denominator.mul(divisor.numerator))
}

// Returns the nearest float, or none if that would be infinite.
pub fn Fraction.to_float(self) -> F64? { @numerator.divide_to_float(@denominator) }

fn reduced(take numerator: Integer, take denominator: Integer) -> Fraction {
  require not denominator.is_zero()

  common = greatest_common_divisor(numerator.magnitude, denominator.magnitude)
  if common.to_u64() == 1 and not denominator.negative {
    return Fraction { numerator, denominator }
  }

  divisor = Integer.from_sign_and_magnitude(denominator.negative, common)
  Fraction { numerator: quotient(numerator, divisor), denominator: quotient(denominator, divisor) }
}

fn quotient(multiple: Integer, divisor: Integer) -> Integer {
  division = multiple.div_rem_truncated(divisor) else panic("a common divisor isn't zero")
  division.quotient
}

// Euclid's algorithm. `big` has one too, but it comes with no claims for a proof to rely on.
fn greatest_common_divisor(first: Nat, second: Nat) -> Nat {
  if first.to_u64() is some(a) and second.to_u64() is some(b) {
    return Nat.from_u64(small_common_divisor(a, b))
  }

  var a = copy first, b = copy second
  while a.div_rem(b) is some(division) { (a, b) = (b, division.remainder) }
  a
}

// The same for numbers that fit in a word, which needs no memory.
fn small_common_divisor(first: u64, second: u64) -> u64 {
  var a = first, b = second
  while b != 0 { (a, b) = (b, a % b) }
  a
}

// Reads a whole number, a decimal or a ratio of whole numbers, such as "12", "-0.25" or "1/3".
pub fn Fraction.parse(text: Str) -> Fraction? {
  if text.strip_prefix("-") is some(rest) { return (try parse_unsigned(rest)).neg() }
  parse_unsigned(text)
}

fn parse_unsigned(text: Str) -> Fraction? {
  if text.cut('/') is (top, some(bottom)) {
    return Fraction.from_integers(try parse_digits(top), try parse_digits(bottom))
  }

  (whole, after_point) = text.cut('.')
  if after_point == "" { return none }
  places = after_point else ""
  Fraction.from_integers(try parse_digits("{whole}{places}"), power_of_ten(places.size))
}

fn parse_digits(digits: Str) -> Integer? {
  (try Nat.parse_decimal(digits, max_digits: digits.size)).to_integer()
}

fn power_of_ten(exponent: Size) -> Integer { Integer.from_int(10).pow(exponent) }

// A fraction prints as a decimal if that's exact, as in "0.25", and otherwise as in "1/3".
Fraction is Shown {
  fn text(self) -> Text {
    // The denominator has fewer factors of 2, or of 5, than it has bits.
    places = @denominator.magnitude.bit_length()
    scaled = @mul(reduced(power_of_ten(places), Integer.from_int(1)))
    if scaled.denominator.to_int() != 1 { return "{@numerator}/{@denominator}" }

    sign = if @is_negative() { "-" } else { "" }
    digits = scaled.numerator.magnitude.decimal().pad_start(places + 1, '0')
    var text = "{sign}{digits[..digits.size - places]}.{digits[digits.size - places..]}"
    while text.ends_with("0") { _ = text.pop() }
    if text.ends_with(".") { _ = text.pop() }
    text
  }
}
