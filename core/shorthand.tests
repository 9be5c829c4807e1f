// Short ways to write lines and tables in whole numbers.

import ./fraction { Fraction }
import ./line { Line }
import ./tables { Breakpoint, Table }

pub fn line_of(slope: Int, intercept: Int) -> Line {
  Line { slope: Fraction(slope), intercept: Fraction(intercept) }
}

pub fn point(x: Int, value: Int, after: Line) -> Breakpoint {
  Breakpoint { x: Fraction(x), value: Fraction(value), after }
}

// Each point replaces any earlier ones that aren't below it.
pub fn drawn(first: Line, points: [Breakpoint]) -> Table {
  var built = Table.straight(first)
  for each in points { built.set_from(each) }
  built
}

pub fn straight(slope: Int, intercept: Int) -> Table { Table.straight(line_of(slope, intercept)) }
