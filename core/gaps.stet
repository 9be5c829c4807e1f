// The gaps between a table's breakpoints, and how a proof finds the value at an input among them.
// A gap is numbered by how many breakpoints are below it.

part of tables

// The inputs that are between this many breakpoints and the rest.
spec fn Table.gap(self, passed: Int) -> Interval {
  Interval {
    low: if @breakpoints.get(passed - 1) is some(point) { :open(point.x) } else { :unbounded },
    high: if @breakpoints.get(passed) is some(point) { :open(point.x) } else { :unbounded },
  }
}

// The line that the function follows in that gap.
spec fn Table.gap_line(self, passed: Int) -> Line {
  require 0 <= passed <= @breakpoints.size

  last_line(@first, @breakpoints[..passed])
}

// Exactly this many of the breakpoints are below x.
spec fn Table.has_passed(self, count: Int, x: Rational) -> Bool {
  0 <= count <= @breakpoints.size
    and (count == 0 or @breakpoints[count - 1].x.exact().is_below(x))
    and (count == @breakpoints.size or not @breakpoints[count].x.exact().is_below(x))
}

// x is below the breakpoint with this index, or there's no such breakpoint.
spec fn Table.is_before(self, index: Int, x: Rational) -> Bool {
  if @breakpoints.get(index) is some(point) { x.is_below(point.x.exact()) } else { true }
}

// The inputs just above an open bound are between this many breakpoints and the rest.
spec fn Table.has_in_gap(self, passed: Int, low: Bound) -> Bool {
  0 <= passed <= @breakpoints.size and match low {
    :unbounded => passed == 0
    :open(x) => @is_before(passed, x.exact())
      and (passed == 0 or not x.exact().is_below(@breakpoints[passed - 1].x.exact()))
    :closed(_) => false
  }
}

// How many of the points are below x.
spec fn count_below(points: [Breakpoint], x: Rational) -> Int {
  claim 0 <= result <= points.size
  claim result == 0 or points[result - 1].x.exact().is_below(x)
  claim result == points.size or not points[result].x.exact().is_below(x)

  last = points.last() else return 0
  if last.x.exact().is_below(x) { points.size } else { count_below(points[..points.size - 1], x) }
}

// Breakpoints above an input don't affect its value.
proof fn later_points_are_ignored(first: Line, points: [Breakpoint], count: Int, x: Rational) {
  require 0 <= count <= points.size
  require every at in count..points.size { x.is_below(points[at].x.exact()) }
  claim value_of(first, points, x) == value_of(first, points[..count], x)

  if count < points.size {
    later_points_are_ignored(first, points[..points.size - 1], count, x)
  }
}

// The value at x comes from the next breakpoint if it's there, or else from its gap's line.
proof fn Table.look_up(self, passed: Int, x: Rational) {
  require @has_passed(passed, x)
  claim @meaning(x)
    == if passed < @breakpoints.size and @breakpoints[passed].x.exact() == x {
      @breakpoints[passed].value.exact()
    } else {
      @gap_line(passed).meaning(x)
    }

  if passed < @breakpoints.size and @breakpoints[passed].x.exact() == x {
    later_points_are_ignored(@first, @breakpoints, passed + 1, x)
  } else {
    later_points_are_ignored(@first, @breakpoints, passed, x)
  }
}

proof fn Table.follows_gap(self, passed: Int) {
  require 0 <= passed <= @breakpoints.size
  claim @gap(passed).is_stretch() and @follows(@gap_line(passed), @gap(passed))

  prove every x: Rational {
    if @gap(passed).covers(x) { @meaning(x) == @gap_line(passed).meaning(x) }
  } by {
    @look_up(passed, x)
  }
}

// The gap that holds the inputs just above x.
spec fn Table.gap_above(self, x: Rational) -> Int {
  passed = count_below(@breakpoints, x)
  if @is_before(passed, x) { passed } else { passed + 1 }
}

// The line that the function follows just above x.
internal spec fn Table.line_above(self, x: Rational) -> Line {
  opaque
  @gap_line(@gap_above(x))
}

// An input between x and `ceiling`, up to which the function keeps to that line.
internal spec fn Table.end_above(self, x: Rational, ceiling: Rational) -> Rational {
  opaque

  require x.is_below(ceiling)
  claim x.is_below(result) and result.is_below(ceiling)
  claim every y: Rational {
    if x.is_below(y) and y.is_below(result) { @meaning(y) == @line_above(x).meaning(y) }
  }

  proof @follows_gap(@gap_above(x))

  rational.between(x, ceiling.min(@gap(@gap_above(x)).high.place() else ceiling))
}
