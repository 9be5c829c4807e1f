test "fractions with the same value are equal" {
  expect Fraction(2, 4) == Fraction(-3, -6)
  expect Fraction(0, -7) == Fraction(0)
  expect Fraction(6, -4).numerator.to_int() == -3 and Fraction(6, -4).denominator.to_int() == 2
}

type Small = Int where -1000 <= it <= 1000
type SmallPositive = Int where 1 <= it <= 1000

test "arithmetic follows the school rules" (
  a: Small,
  b: SmallPositive,
  c: Small,
  d: SmallPositive,
) {
  (left, right) = (Fraction(a, b), Fraction(c, d))
  expect left.add(right) == Fraction(a * d + c * b, b * d)
  expect left.sub(right) == Fraction(a * d - c * b, b * d)
  expect left.mul(right) == Fraction(a * c, b * d)
  expect left.div(right) == if c == 0 { none } else { some(Fraction(a * d, b * c)) }
  expect left.compare(right) == (a * d - c * b).sign()
}

test "numbers outgrow 64 bits without loss" {
  (huge, least) = (Fraction(Int.max_value(), 3), Fraction(Int.min_value(), -1))
  expect "{least}" == "9223372036854775808"
  expect huge.mul(least).mul(least).div(huge) == least.mul(least)
  expect huge.mul(huge).add(Fraction(1, 7)).sub(huge.mul(huge)) == Fraction(1, 7)
}

test "a fraction prints as a decimal only if that's exact" {
  expect "{Fraction(0)} {Fraction(100)} {Fraction(-1, 8)}" == "0 100 -0.125"
  expect "{Fraction(29, 1000)} {Fraction(-1, 3)} {Fraction(7, 30)}" == "0.029 -1/3 7/30"
}

test "what's printed reads back" (numerator: Int, denominator: Denominator) {
  fraction = Fraction(numerator, denominator)
  expect Fraction.parse("{fraction}") == fraction
}

test "a number may have any number of digits" {
  digits = "9".repeat(6000)
  expect Fraction.parse(digits) is some(fraction) and "{fraction}" == digits
}

test "text that isn't a number is refused" {
  text = each("", "-", ".", "1.", "1/0", "1/", "1/-2", "1.2.3", "--1", "1e3", " 1", "0.5/2")
  expect Fraction.parse(text) is none
}

test "a number has no sign or separator among its digits" {
  expect Fraction.parse(each("+1", ".+5", ".-5", "1/+2", "1_000", "1.0_0", "1/2/3")) is none
}

test "a float is the nearest one" (numerator: Small, denominator: SmallPositive) {
  expect Fraction(numerator, denominator).to_float() == F64(numerator) / F64(denominator)
}

test "a fraction is too large for a float only if its value is" {
  huge = "1{"0".repeat(400)}"
  expect Fraction.parse(huge) is some(fraction) and fraction.to_float() is none
  expect Fraction.parse("{huge}1/{huge}") is some(fraction) and fraction.to_float() == 10.0
}

expect Fraction.parse("-.50") == Fraction(-1, 2)
expect Fraction(1, 4).to_float() == 0.25
