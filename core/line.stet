// Straight lines with exact slopes.

import ./formula { Formula }
import ./fraction { Fraction }

// The function `slope * x + intercept`.
pub data Line { slope: Fraction, intercept: Fraction }

pub fn Line.flat(take value: Fraction) -> Line { Line { slope: Fraction(0), intercept: value } }

pub fn Line.is_flat(self) -> Bool { @slope.is_zero() }

pub fn Line.value_at(self, x: Fraction) -> Fraction { @slope.mul(x).add(@intercept) }

internal fn Line.add(self, other: Line) -> Line {
  Line { slope: @slope.add(other.slope), intercept: @intercept.add(other.intercept) }
}

internal fn Line.scaled(self, factor: Fraction) -> Line {
  Line { slope: @slope.mul(factor), intercept: @intercept.mul(factor) }
}

// Returns none if both lines slope, since their product is then curved.
internal fn Line.mul(self, other: Line) -> Line? {
  if other.is_flat() { return @scaled(other.intercept) }
  if @is_flat() { other.scaled(@intercept) } else { none }
}

// Returns where the line crosses zero, or none if it's flat.
internal fn Line.root(self) -> Fraction? { @intercept.neg().div(@slope) }

// Writes the line without a needless 0 or 1, as in "x - 2" or "5 - 3 * x".
pub fn Line.to_formula(self) -> Formula {
  if @is_flat() { return :number(@intercept) }
  if @intercept.is_zero() { return multiple_of_x(@slope) }
  if @intercept.is_negative() {
    :sum([multiple_of_x(@slope), :negated(:number(@intercept.neg()))])
  } else if @slope.is_negative() {
    :sum([:number(@intercept), :negated(multiple_of_x(@slope.neg()))])
  } else {
    :sum([multiple_of_x(@slope), :number(@intercept)])
  }
}

fn multiple_of_x(factor: Fraction) -> Formula {
  if factor == Fraction(1) { return :x }
  if factor == Fraction(-1) { :negated(:x) } else { :product([:number(factor), :x]) }
}

Line is Shown {
  fn text(self) -> Text { "{@to_formula()}" }
}
