// Questions about a range of inputs, asked as another program would.

import piecewise { EmptyRange, Fraction, Interval, Table }

const fee = "min(max(0.03 * x, 1), 25) - (if x >= 500 then 2 else 0)"

fn table_for(text: Str) -> Table { piecewise.flatten(piecewise.parse(text)) }

fn all_inputs() -> Interval { Interval { low: :unbounded, high: :unbounded } }

fn from(low: Int) -> Interval { Interval { low: :closed(Fraction(low)), high: :unbounded } }

fn from_to(low: Int, high: Int) -> Interval {
  Interval { low: :closed(Fraction(low)), high: :closed(Fraction(high)) }
}

test "a fee's greatest value is approached below its discount, and reached further on" {
  function = table_for(fee)
  expect "{function.least(from_to(0, 500))}" == "1, reached for 0 <= x <= 100/3"
  expect function.greatest(from_to(0, 500)) == :approached(Fraction(15))

  end = Fraction(1700, 3)
  expect function.greatest(Interval { low: :closed(Fraction(0)), high: :closed(end) })
    == :reached(Fraction(15), [Interval.point(end)])
}

test "a range may be a single input" {
  (function, only) = (table_for(fee), from_to(500, 500))
  expect function.least(only) == :reached(Fraction(13), [only])
  expect function.greatest(only) == :reached(Fraction(13), [only])
}

test "an extreme is reached, only approached or has no bound" {
  inside = Interval { low: :open(Fraction(-1)), high: :open(Fraction(1)) }
  (text, range, least, greatest) = each(
    ("abs(x)", all_inputs(), "0, reached for x == 0", "no bound"),
    ("abs(x)", from_to(-1, 1), "0, reached for x == 0", "1, reached for x == -1 or x == 1"),
    ("x", inside, "-1, only approached", "1, only approached"),
    ("-x", from(2), "no bound", "-2, reached for x == 2"),
    ("4", all_inputs(), "4, reached for any x", "4, reached for any x"),
    (
      "if x == 0 then 5 else 0",
      inside,
      "0, reached for -1 < x < 0 or 0 < x < 1",
      "5, reached for x == 0",
    ),
    // The 9 is just outside the range.
    ("if x == 1 then 9 else 0", inside, "0, reached for -1 < x < 1", "0, reached for -1 < x < 1"),
  )

  expect "{table_for(text).least(range)}" == least
  expect "{table_for(text).greatest(range)}" == greatest
}

test "each question refuses an empty range" {
  (function, five) = (table_for(fee), Fraction(5))
  range = each(
    Interval { low: :open(five), high: :closed(five) },
    Interval { low: :closed(five), high: :open(five) },
    Interval { low: :open(five), high: :open(five) },
    from_to(6, 5),
  )

  expect function.least(range) fails EmptyRange(refusal) and refusal.range == range
  expect function.greatest(range) fails EmptyRange { .. }
}

test "a refusal says what's wrong" {
  expect "{EmptyRange { range: from_to(6, 5) }}" == "the range 6 <= x <= 5 has no input in it"
}
