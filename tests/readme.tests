// The examples in README.md, which use only what another program can.

import piecewise { Formula, Fraction, Interval }

test "a fee is flattened from text" {
  formula = piecewise.parse("min(max(0.03 * x, 1), 25) - (if x >= 500 then 2 else 0)")
  fee = piecewise.flatten(formula)
  expect "{fee}" == """
    x < 100/3: 1
    100/3 <= x < 500: 0.03 * x
    500 <= x < 2500/3: 0.03 * x - 2
    x >= 2500/3: 23
    """
  expect fee.value_at(Fraction(500)) == Fraction(13)
  expect "{fee.jumps()}" == "[at 500: 15 just below, 13 there, 13 just above]"
  expect "{fee.flat_stretches()}" == "[x <= 100/3, x >= 2500/3]"
  expect "{fee.solve(Fraction(14))}" == "[x == 1400/3, x == 1600/3]"
  expect not fee.never_falls()
}

test "a formula is built as a tree" {
  capped: Formula = :min([:product([:number(Fraction(1, 3)), :x]), :number(Fraction(5))])
  expect piecewise.flatten(capped)
    == piecewise.flatten(piecewise.parse("if x > 15 then 5 else x / 3"))
}

test "a formula is printed in both forms" {
  formula = piecewise.parse("min(max(0.03 * x, 1), 25) - (if x >= 500 then 2 else 0)")
  expect "{formula}" == "min(max(0.03 * x, 1), 25) - (if x >= 500 then 2 else 0)"
  expect formula.compact_text() == "min(max(0.03*x,1),25)-(if x>=500 then 2 else 0)"
}

test "a cliff in take-home pay is found and levelled" {
  after_tax = "x - 0.2 * max(x - 12570, 0) - 0.2 * max(x - 50270, 0)"
  pay = piecewise.flatten(piecewise.parse("{after_tax} + (if x <= 100000 then 2000 else 0)"))
  earnings = Interval { low: :closed(Fraction(0)), high: :unbounded }
  expect "{pay.setbacks(earnings)}" == "[100000 < x < 310000/3 (worst: 2000, only approached)]"
  expect "{pay.levelled_up(earnings)}" == """
    x < 12570: x + 2000
    12570 <= x < 50270: 0.8 * x + 4514
    50270 <= x < 100000: 0.6 * x + 14568
    100000 <= x < 310000/3: 74568
    x >= 310000/3: 0.6 * x + 12568
    """
}

test "a curved product is refused" {
  expect piecewise.flatten(piecewise.parse("1 + abs(x * x)")) fails piecewise.Curved(curved)
    and curved.path == [:operand(1), :inner]
}
