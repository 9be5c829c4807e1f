// Asks each question about a range on 2,000 compounded rates, whose fractions have 4,000 digits.

import piecewise { Fraction, Interval }

fn main() -> u8 {
  rates = List.filled_by(2000, i => " * (if x < {i} then 1 else 0.99)")
  function = piecewise.flatten(piecewise.parse("x" + rates.join("")))
  range = Interval { low: :closed(Fraction(0)), high: :closed(Fraction(100_000_000)) }
  var peak = Fraction(100)
  for _ in 0..100 { peak = peak.mul(Fraction(99, 100)) }

  is_right = function.least(range) == :reached(Fraction(0), [Interval.point(Fraction(0))])
    and function.greatest(range) == :approached(peak)
    and function.setbacks(range).size == 99
    and function.overcharges(range).size == 1
    and function.levelled_up(range).pieces().size == 200
    and function.levelled_down(range).pieces().size == 4

  if is_right { 0 } else { 1 }
}
