// Short ways for a test to build a line or a table, and to show one.

import ./fraction { Fraction }
import ./line { Line }
import ./tables { Breakpoint, Table }

pub fn line_of(slope: Int, intercept: Int) -> Line {
  Line { slope: Fraction(slope), intercept: Fraction(intercept) }
}

pub fn point(x: Int, value: Int, after: Line) -> Breakpoint {
  Breakpoint { x: Fraction(x), value: Fraction(value), after }
}

// Each point replaces any earlier ones that aren't below it.
pub fn drawn(first: Line, points: [Breakpoint]) -> Table {
  var built = Table.straight(first)
  for each in points { built.set_from(each) }
  built
}

pub fn straight(slope: Int, intercept: Int) -> Table { Table.straight(line_of(slope, intercept)) }

// Each breakpoint's input and value, as in "(1/3, 1) (4, 1)".
pub fn corners(function: Table) -> Text {
  function.breakpoints.map(each => "({each.x}, {each.value})").join(" ")
}
