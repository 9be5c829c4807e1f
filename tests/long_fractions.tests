// Formulas whose fractions grow to thousands of digits.
//
// These set no time limit of their own, so each is held to Stet's limit on a test's steps. That's
// some ten seconds of work, and is the same on every machine.

import big { Integer }
import piecewise { Fraction, Interval }
import /test/helpers { amounts, compounded, table_for }

// Worked out with whole numbers, and not by multiplying fractions.
fn power(top: Int, bottom: Int, exponent: Size) -> Fraction {
  Fraction.from_integers(
    Integer.from_int(top).pow(exponent),
    Integer.from_int(bottom).pow(exponent),
  ) else panic("the bottom isn't zero")
}

test "x divided or multiplied by 1.01 4,000 times is read in well under a second" {
  (step, slope) = each((" / 1.01", power(100, 101, 4000)), (" * 1.01", power(101, 100, 4000)))
  for _ in 0..30 {
    function = table_for("x" + step.repeat(4000))
    expect function.pieces() is [only]
      and only.line.slope == slope
      and only.line.intercept.is_zero()
  }
}

type Digits = Int where 1 <= it <= 9999

// Reducing the whole of each product would take the square of its length at every step.
test "a long fraction is multiplied and divided by a short one quickly, on either side" (
  top: Digits,
  bottom: Digits,
) {
  (short, start) = (Fraction(top, bottom), power(-97, 100, 4001))
  var long = copy start
  for _ in 0..500 {
    long = short.mul(long.mul(short))
    for _ in 0..2 { long = short.div(long) else panic("a power isn't zero") }
    for _ in 0..2 { long = long.div(short) else panic("the top isn't zero") }
  }

  expect long == start
}

// Every question about a range adds a line's intercept, or one table's values to another's.
test "a short fraction is added to a long one and taken off it quickly, on either side" (
  top: Digits,
  bottom: Digits,
) {
  (short, start) = (Fraction(top, bottom), power(-97, 100, 4001))
  var long = copy start
  for _ in 0..500 {
    long = short.add(long.add(short))
    long = short.sub(short.sub(long)).sub(short).sub(short)
  }

  expect long == start
}

test "each question about a range is answered on 1,000 compounded rates" {
  function = table_for(compounded("x", 1000, "0.99"))
  expect function.least(amounts()) == :reached(Fraction(0), [Interval.point(Fraction(0))])
  expect function.greatest(amounts()) == :reached(Fraction(100_000_000).mul(power(99, 100, 1000)), [
    Interval.point(Fraction(100_000_000)),
  ])
  expect function.setbacks(amounts()).size == 99
  expect function.overcharges(amounts()).size == 1
  expect function.levelled_up(amounts()).pieces().size == 200
  expect function.levelled_down(amounts()).pieces().size == 4
}

test "a cliff is measured and levelled on other compounded rates" {
  (start, rate) = each(("(x + 3)", "1.004167"), ("(7 - x / 3)", "96/97"))
  function = table_for(compounded(start, 300, rate))
  (up, down) = (function.levelled_up(amounts()), function.levelled_down(amounts()))
  expect up.setbacks(amounts()).is_empty() and down.overcharges(amounts()).is_empty()
  expect function.setbacks(amounts()).is_empty() == (up == function)
  expect function.overcharges(amounts()).is_empty() == (down == function)
}
