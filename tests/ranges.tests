// Questions about a range of inputs, asked as another program would.

import piecewise { EmptyRange, Endless, Fraction, Interval }
import /test/helpers { table_for }

const fee = "min(max(0.03 * x, 1), 25) - (if x >= 500 then 2 else 0)"

const pay =
  "x - 0.2 * max(x - 12570, 0) - 0.2 * max(x - 50270, 0) + (if x <= 100000 then 2000 else 0)"

const freight = "if x < 100 then 5 * x else if x < 500 then 4 * x else 3 * x"
const two_drops = "x - (if x >= 10 then 5 else 0) - (if x >= 12 then 5 else 0)"
const spike = "if x == 3 then 7 else x"
const two_slopes = "if x <= 0 then -x else 10 - x"

fn all_inputs() -> Interval { Interval { low: :unbounded, high: :unbounded } }

fn from(low: Int) -> Interval { Interval { low: :closed(Fraction(low)), high: :unbounded } }

fn from_to(low: Int, high: Int) -> Interval {
  Interval { low: :closed(Fraction(low)), high: :closed(Fraction(high)) }
}

test "a fee's greatest value is approached below its discount, and reached further on" {
  function = table_for(fee)
  expect "{function.least(from_to(0, 500))}" == "1, reached for 0 <= x <= 100/3"
  expect function.greatest(from_to(0, 500)) == :approached(Fraction(15))

  end = Fraction(1700, 3)
  expect function.greatest(Interval { low: :closed(Fraction(0)), high: :closed(end) })
    == :reached(Fraction(15), [Interval.point(end)])
}

test "a range may be a single input" {
  (function, only) = (table_for(fee), from_to(500, 500))
  expect function.least(only) == :reached(Fraction(13), [only])
  expect function.greatest(only) == :reached(Fraction(13), [only])
}

test "an extreme is reached, only approached or has no bound" {
  inside = Interval { low: :open(Fraction(-1)), high: :open(Fraction(1)) }
  (text, range, least, greatest) = each(
    ("abs(x)", all_inputs(), "0, reached for x == 0", "no bound"),
    ("abs(x)", from_to(-1, 1), "0, reached for x == 0", "1, reached for x == -1 or x == 1"),
    ("x", inside, "-1, only approached", "1, only approached"),
    ("-x", from(2), "no bound", "-2, reached for x == 2"),
    ("4", all_inputs(), "4, reached for any x", "4, reached for any x"),
    (
      "if x == 0 then 5 else 0",
      inside,
      "0, reached for -1 < x < 0 or 0 < x < 1",
      "5, reached for x == 0",
    ),
    // The 9 is just outside the range.
    ("if x == 1 then 9 else 0", inside, "0, reached for -1 < x < 1", "0, reached for -1 < x < 1"),
  )

  expect "{table_for(text).least(range)}" == least
  expect "{table_for(text).greatest(range)}" == greatest
}

test "a setback is the longest run of inputs that give less than a smaller one does" {
  (text, range, setbacks) = each(
    (pay, from(0), "[100000 < x < 310000/3 (worst: 2000, only approached)]"),
    (fee, from_to(0, 500), "[x == 500 (worst: 2, reached for x == 500)]"),
    (fee, from_to(500, 500), "[]"),
    (two_drops, all_inputs(), "[10 <= x < 20 (worst: 8, reached for x == 12)]"),
    (two_drops, from(10), "[12 <= x < 17 (worst: 5, reached for x == 12)]"),
    (spike, all_inputs(), "[3 < x < 7 (worst: 4, only approached)]"),
    ("abs(x)", all_inputs(), "[any x (worst: no bound)]"),
    ("abs(x)", from(-2), "[-2 < x < 2 (worst: 2, reached for x == 0)]"),
    (two_slopes, from_to(-1, 1), "[-1 < x <= 1 (worst: 1, reached for x == 0 or x == 1)]"),
  )

  expect "{table_for(text).setbacks(range)}" == setbacks
}

test "an equal value isn't a setback, even at a single input between two setbacks" {
  setbacks = table_for("if x <= 0 or x == 1 then 5 else 4").setbacks(from(0))
  expect "{setbacks.map(cliff => cliff.interval)}" == "[0 < x < 1, x > 1]"
}

test "an overcharge is the longest run of inputs that give more than a greater one does" {
  (text, range, overcharges) = each(
    (fee, from_to(500, 500), "[]"),
    (spike, all_inputs(), "[x == 3 (worst: 4, reached for x == 3)]"),
    ("abs(x)", all_inputs(), "[x < 0 (worst: no bound)]"),
    ("-abs(x)", from(-2), "[x >= -2 (worst: no bound)]"),
  )

  expect "{table_for(text).overcharges(range)}" == overcharges
}

test "each of freight's cliffs has an overcharge below it and a setback above it" {
  function = table_for(freight)
  expect function.overcharges(from(0)).map(cliff => "{cliff}")
    == ["80 < x < 100 (worst: 100, only approached)", "375 < x < 500 (worst: 500, only approached)"]
  expect function.setbacks(from(0)).map(cliff => "{cliff}") == [
    "100 <= x < 125 (worst: 100, reached for x == 100)",
    "500 <= x < 2000/3 (worst: 500, reached for x == 500)",
  ]
}

test "take-home pay is levelled up to one flat stretch, with no jump" {
  levelled = table_for(pay).levelled_up(from(0))
  expect "{levelled.flat_stretches()}" == "[100000 <= x <= 310000/3]"
  expect levelled.solve(Fraction(74568)) == levelled.flat_stretches()
  expect levelled.jumps().is_empty()
}

test "a table that's levelled down equals that of a formula for the same function" {
  (text, range, expected) = each(
    (freight, from(0), "min(5 * x, max(4 * x, 400), max(3 * x, 1500))"),
    (spike, all_inputs(), "x"),
    ("abs(x)", all_inputs(), "max(x, 0)"),
  )

  expect table_for(text).levelled_down(range) == table_for(expected)
}

test "levelling leaves the inputs outside the range alone" {
  levelled = table_for(two_drops).levelled_up(from_to(0, 15))
  expect levelled.value_at(Fraction(15)) == Fraction(10)
  expect levelled.value_at(Fraction(16)) == Fraction(6)
}

test "levelling down can leave a drop at the start of the range" {
  levelled = table_for(freight).levelled_down(from_to(90, 200))
  expect "{levelled}" == """
    x < 90: 5 * x
    90 <= x < 100: 400
    100 <= x < 500: 4 * x
    x >= 500: 3 * x
    """
  expect "{levelled.jumps()[0]}" == "at 90: 450 just below, 400 there, 400 just above"
}

test "a falling piece is levelled up to a value that it only approaches" {
  expect table_for(two_slopes).levelled_up(from_to(-1, 1))
    == table_for("if x < -1 then -x else if x <= 0 then 1 else if x <= 1 then 10 else 10 - x")
}

test "levelling is refused if a single input's loss or excess is endless" {
  expect table_for("abs(x)").levelled_up(all_inputs()) fails Endless.loss
  expect table_for("-abs(x)").levelled_down(from(0)) fails Endless.excess
}

test "each question refuses an empty range" {
  (function, five) = (table_for(fee), Fraction(5))
  range = each(
    Interval { low: :open(five), high: :closed(five) },
    Interval { low: :closed(five), high: :open(five) },
    Interval { low: :open(five), high: :open(five) },
    from_to(6, 5),
  )

  expect function.least(range) fails EmptyRange(refusal) and refusal.range == range
  expect function.greatest(range) fails EmptyRange { .. }
  expect function.setbacks(range) fails EmptyRange { .. }
  expect function.overcharges(range) fails EmptyRange { .. }
  expect function.levelled_up(range) fails EmptyRange { .. }
  expect function.levelled_down(range) fails EmptyRange { .. }
}

test "a refusal says what's wrong" {
  expect "{EmptyRange { range: from_to(6, 5) }}" == "the range 6 <= x <= 5 has no input in it"
  expect "{Endless.loss}" == "can't level up, since each input's loss is endless"
  expect "{Endless.excess}" == "can't level down, since each input's excess is endless"
}
