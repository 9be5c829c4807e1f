// Asks each question about a range on 2,000 compounded rates, whose fractions have 4,000 digits.

import piecewise { Fraction, Interval }
import ./helpers { amounts, compounded, table_for }

fn main() -> u8 {
  (function, range) = (table_for(compounded("x", 2000, "0.99")), amounts())
  var peak = Fraction(100)
  for _ in 0..100 { peak = peak.mul(Fraction(99, 100)) }

  is_right = function.least(range) == :reached(Fraction(0), [Interval.point(Fraction(0))])
    and function.greatest(range) == :approached(peak)
    and function.setbacks(range).size == 99
    and function.overcharges(range).size == 1
    and function.levelled_up(range).pieces().size == 200
    and function.levelled_down(range).pieces().size == 4

  if is_right { 0 } else { 1 }
}
