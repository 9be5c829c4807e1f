// Sets of inputs, such as those where a condition holds.
//
// A set is kept as a table that's 1 inside it and 0 outside, so the sums and products of tables do
// nearly all of the work. Only `Region.of` finds new breakpoints.

import ./formula { Comparison }
import ./fraction { Fraction }
import ./interval { Interval, are_separate, covering }
import ./line { Line }
import ./rational { Rational, integer }
import ./tables { Breakpoint, Piece, Table, pieces_at, value_of }

internal type Region { indicator: Table }
  claim @indicator.is_stepped()
  claim every x: Rational {
    @indicator.meaning(x) == integer(0) or @indicator.meaning(x) == integer(1)
  }

internal spec fn Region.has(self, x: Rational) -> Bool { @indicator.meaning(x) == integer(1) }

internal fn Region.holds(self, x: Fraction) -> Bool {
  claim result == @has(x.exact())

  not @indicator.value_at(x).is_zero()
}

// What the indicator should be where the function has this value.
spec fn indication(comparison: Comparison, value: Rational) -> Rational {
  if comparison.accepts(value.sign()) { integer(1) } else { integer(0) }
}

internal fn Region.everywhere() -> Region {
  claim every x: Rational { result.has(x) }

  Region { indicator: Table.constant(Fraction(1)) }
}

// The inputs in an interval.
internal fn Region.within(range: Interval) -> Region {
  claim every x: Rational { result.has(x) == range.covers(x) }

  (outside, inside) = (Fraction(0), Fraction(1))
  var indicator = Table.constant(outside)
  indicator.follow_from(range.low, Line.flat(inside))
  match range.high {
    :unbounded => {}
    :open(x) => indicator.follow_from(:closed(x), Line.flat(outside))
    :closed(x) => indicator.follow_from(:open(x), Line.flat(outside))
  }

  Region { indicator }
}

// The inputs at which the function's value compares with zero in this way.
internal fn Region.of(function: Table, comparison: Comparison) -> Region {
  claim every x: Rational {
    result.has(x) == comparison.accepts(function.meaning(x).sign())
  }

  var indicator = Table.constant(indicate(comparison, sign_at_start(function.first)))
  if function.first.root() is some(root) {
    indicator.set_from(crossing(function.first, root, comparison))
  }

  // A line's crossing may lie beyond its piece, and then the next breakpoint replaces it.
  for at, point in function.breakpoints {
    invariant every x: Rational {
      indicator.meaning(x)
        == indication(comparison, value_of(function.first, function.breakpoints[..at], x))
    }

    follow(edit indicator, point, comparison)
  }

  Region { indicator }
}

// The inputs at which two functions compare in this way.
internal fn Region.comparing(left: Table, comparison: Comparison, right: Table) -> Region {
  claim every x: Rational {
    result.has(x) == comparison.relates(left.meaning(x), right.meaning(x))
  } by {
    rational.sign_of_difference(left.meaning(x), right.meaning(x))
  }

  Region.of(left.add(right.neg()), comparison)
}

// Sets the indicator from a breakpoint onward, as though the line after it went on forever.
fn follow(edit indicator: Table, point: Breakpoint, comparison: Comparison) {
  claim if (old indicator).is_stepped() { indicator.is_stepped() }
  claim every x: Rational {
    indicator.meaning(x)
      == if x.is_below(point.x.exact()) {
        (old indicator).meaning(x)
      } else {
        indication(comparison, point.meaning(x))
      }
  }

  value = indicate(comparison, point.value.sign())
  if point.after.root() is some(root) and point.x.compare(root) < 0 {
    after = Line.flat(indicate(comparison, sign_at_start(point.after)))
    indicator.set_from(Breakpoint { x: point.x, value, after })
    indicator.set_from(crossing(point.after, root, comparison))
  } else {
    after = Line.flat(indicate(comparison, sign_at_end(point.after)))
    indicator.set_from(Breakpoint { x: point.x, value, after })
  }
}

// The indicator's breakpoint where a line crosses zero.
fn crossing(sloped: Line, take root: Fraction, comparison: Comparison) -> Breakpoint {
  after = Line.flat(indicate(comparison, sign_at_end(sloped)))
  Breakpoint { x: root, value: indicate(comparison, 0), after }
}

// A line's sign below its root, and above it. A flat line has one sign everywhere.
fn sign_at_start(of: Line) -> Int {
  if of.is_flat() { of.intercept.sign() } else { -of.slope.sign() }
}

fn sign_at_end(of: Line) -> Int {
  if of.is_flat() { of.intercept.sign() } else { of.slope.sign() }
}

fn indicate(comparison: Comparison, sign: Int) -> Fraction {
  claim result.exact() == if comparison.accepts(sign) { integer(1) } else { integer(0) }

  Fraction(if comparison.accepts(sign) { 1 } else { 0 })
}

internal fn Region.complement(self) -> Region {
  claim every x: Rational { result.has(x) == not @has(x) }

  proof rational.zero_and_one(integer(1))
  Region { indicator: Table.constant(Fraction(1)).add(@indicator.neg()) }
}

internal fn Region.intersection(self, other: Region) -> Region {
  claim every x: Rational { result.has(x) == (@has(x) and other.has(x)) }

  Region { indicator: @restrict(other.indicator) }
}

// The inputs that are in all of the regions. Halving keeps a long list from taking quadratic time.
internal fn Region.common(regions: [Region]) -> Region {
  decreases regions.size
  claim every x: Rational {
    result.has(x) == every region in regions { region.has(x) }
  }

  if regions.is_empty() { return Region.everywhere() }
  if regions.size == 1 { return regions[0] }
  half = regions.size / 2
  Region.common(regions[..half]).intersection(Region.common(regions[half..]))
}

// The inputs that are in any of the regions.
internal fn Region.union(regions: [Region]) -> Region {
  claim every x: Rational {
    result.has(x) == any region in regions { region.has(x) }
  }

  Region.common(regions.map(region => region.complement())).complement()
}

// Returns a function that's the same inside the region, and 0 outside it.
internal fn Region.restrict(self, function: Table) -> Table {
  claim if function.is_stepped() { result.is_stepped() }
  claim every x: Rational {
    result.meaning(x) == if @has(x) { function.meaning(x) } else { integer(0) }
  }

  function.mul(@indicator) catch _ { panic("an indicator doesn't slope") }
}

// The region's unbroken parts, from left to right.
internal fn Region.intervals(self) -> List<Interval> {
  claim every x: Rational {
    covering(result, x) == if @has(x) { 1 } else { 0 }
  }

  claim are_separate(result)

  var intervals = List<Interval>()
  pieces = @indicator.pieces()
  for at, piece in pieces {
    invariant every x: Rational {
      covering(intervals, x) == if @has(x) { pieces_at(pieces[..at], x) } else { 0 }
    }

    invariant are_separate(intervals)
    invariant every each in intervals {
      every later in at..pieces.size {
        pieces[later].line.intercept.exact() == integer(0)
          or each.stops_short_of(pieces[later].interval)
      }
    }

    is_inside = not piece.line.intercept.is_zero()

    prove every x: Rational {
      pieces_at(pieces[..at + 1], x)
        == pieces_at(pieces[..at], x) + if piece.interval.covers(x) { 1 } else { 0 }
    }

    prove every x: Rational {
      covering(intervals + [piece.interval], x)
        == covering(intervals, x) + if piece.interval.covers(x) { 1 } else { 0 }
    }

    prove every later in at + 1..pieces.size {
      if is_inside and pieces[later].line.intercept.exact() != integer(0) {
        piece.interval.stops_short_of(pieces[later].interval)
      }
    } by {
      @parts_are_apart(piece, pieces[at + 1], pieces[later])
    }

    if is_inside { intervals.push(piece.interval) }
  }

  intervals
}

// The piece after one that's inside the region is outside it, and so parts it from any later one.
proof fn Region.parts_are_apart(self, piece: Piece, next: Piece, later: Piece) {
  require every each in [piece, next, later] {
    @indicator.follows(each.line, each.interval)
      and each.line.is_constant()
      and each.interval.is_inhabited()
  }

  require piece.line.intercept.exact() != integer(0), later.line.intercept.exact() != integer(0)
  require not @indicator.is_straight_across(piece.interval, next.interval)
  require piece.interval.precedes(next.interval),
    next == later or next.interval.precedes(later.interval)
  claim piece.interval.stops_short_of(later.interval)

  prove piece.interval.covers(piece.interval.member())
    and later.interval.covers(later.interval.member())
  prove next != later
}
