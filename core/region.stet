// Sets of inputs, such as those where a condition holds.
//
// A set is kept as a table that's 1 inside it and 0 outside, so the sums and products of tables do
// nearly all of the work. Only `Region.of` finds new breakpoints.

import ./formula { Comparison }
import ./fraction { Fraction }
import ./interval { Interval }
import ./line { Line }
import ./tables { Breakpoint, Table }

internal type Region { indicator: Table }

internal fn Region.everywhere() -> Region { Region { indicator: Table.constant(Fraction(1)) } }

// The inputs at which the function's value compares with zero in this way.
internal fn Region.of(function: Table, comparison: Comparison) -> Region {
  var indicator = Table.constant(indicate(comparison, sign_at_start(function.first)))
  if function.first.root() is some(root) {
    indicator.set_from(crossing(function.first, root, comparison))
  }

  // A line's crossing may lie beyond its piece, and then the next breakpoint replaces it.
  for point in function.breakpoints { follow(edit indicator, point, comparison) }

  Region { indicator }
}

// Sets the indicator from a breakpoint onward, as though the line after it went on forever.
fn follow(edit indicator: Table, point: Breakpoint, comparison: Comparison) {
  value = indicate(comparison, point.value.sign())
  if point.after.root() is some(root) and point.x.compare(root) < 0 {
    after = Line.flat(indicate(comparison, sign_at_start(point.after)))
    indicator.set_from(Breakpoint { x: point.x, value, after })
    indicator.set_from(crossing(point.after, root, comparison))
  } else {
    after = Line.flat(indicate(comparison, sign_at_end(point.after)))
    indicator.set_from(Breakpoint { x: point.x, value, after })
  }
}

// The indicator's breakpoint where a line crosses zero.
fn crossing(sloped: Line, take root: Fraction, comparison: Comparison) -> Breakpoint {
  after = Line.flat(indicate(comparison, sign_at_end(sloped)))
  Breakpoint { x: root, value: indicate(comparison, 0), after }
}

// A line's sign below its root, and above it. A flat line has one sign everywhere.
fn sign_at_start(of: Line) -> Int {
  if of.is_flat() { of.intercept.sign() } else { -of.slope.sign() }
}

fn sign_at_end(of: Line) -> Int {
  if of.is_flat() { of.intercept.sign() } else { of.slope.sign() }
}

fn indicate(comparison: Comparison, sign: Int) -> Fraction {
  Fraction(if comparison.accepts(sign) { 1 } else { 0 })
}

internal fn Region.complement(self) -> Region {
  Region { indicator: Table.constant(Fraction(1)).add(@indicator.neg()) }
}

internal fn Region.intersection(self, other: Region) -> Region {
  Region { indicator: @restrict(other.indicator) }
}

// The inputs that are in all of the regions. Halving keeps a long list from taking quadratic time.
internal fn Region.common(regions: [Region]) -> Region {
  if regions.is_empty() { return Region.everywhere() }
  if regions.size == 1 { return regions[0] }
  half = regions.size / 2
  Region.common(regions[..half]).intersection(Region.common(regions[half..]))
}

// Returns a function that's the same inside the region, and 0 outside it.
internal fn Region.restrict(self, function: Table) -> Table {
  function.mul(@indicator) catch _ { panic("an indicator doesn't slope") }
}

// The region's unbroken parts, from left to right.
internal fn Region.intervals(self) -> List<Interval> {
  var intervals = List<Interval>()
  for piece in @indicator.pieces() {
    if not piece.line.intercept.is_zero() { intervals.push(piece.interval) }
  }

  intervals
}
