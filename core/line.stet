// Straight lines with exact slopes.

import ./fraction { Fraction }

// The function `slope * x + intercept`.
pub data Line { slope: Fraction, intercept: Fraction }

pub fn Line.flat(take value: Fraction) -> Line { Line { slope: Fraction(0), intercept: value } }

pub fn Line.is_flat(self) -> Bool { @slope.is_zero() }

pub fn Line.value_at(self, x: Fraction) -> Fraction { @slope.mul(x).add(@intercept) }

internal fn Line.add(self, other: Line) -> Line {
  Line { slope: @slope.add(other.slope), intercept: @intercept.add(other.intercept) }
}

internal fn Line.scaled(self, factor: Fraction) -> Line {
  Line { slope: @slope.mul(factor), intercept: @intercept.mul(factor) }
}

// Returns none if both lines slope, since their product is then curved.
internal fn Line.mul(self, other: Line) -> Line? {
  if other.is_flat() { return @scaled(other.intercept) }
  if @is_flat() { other.scaled(@intercept) } else { none }
}

// Returns where the line crosses zero, or none if it's flat.
internal fn Line.root(self) -> Fraction? { @intercept.neg().div(@slope) }
