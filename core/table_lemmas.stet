// Lemmas about finding a table's value among its breakpoints.

part of tables

// Breakpoints above an input don't affect its value.
proof fn later_points_are_ignored(first: Line, points: [Breakpoint], count: Int, x: Rational) {
  require 0 <= count <= points.size
  require every at in count..points.size { x.is_below(points[at].x.exact()) }
  claim value_of(first, points, x) == value_of(first, points[..count], x)

  if count < points.size {
    later_points_are_ignored(first, points[..points.size - 1], count, x)
  }
}

// Exactly this many of the breakpoints are below x.
spec fn Table.has_passed(self, count: Int, x: Rational) -> Bool {
  0 <= count <= @breakpoints.size
    and (count == 0 or @breakpoints[count - 1].x.exact().is_below(x))
    and (count == @breakpoints.size or not @breakpoints[count].x.exact().is_below(x))
}

// x is below the breakpoint with this index, or there's no such breakpoint.
spec fn Table.is_before(self, index: Int, x: Rational) -> Bool {
  if @breakpoints.get(index) is some(point) { x.is_below(point.x.exact()) } else { true }
}

// The value at x comes from the next breakpoint if it's there, or else from the line before that.
proof fn Table.look_up(self, passed: Int, x: Rational) {
  require @has_passed(passed, x)
  claim @meaning(x)
    == if passed < @breakpoints.size and @breakpoints[passed].x.exact() == x {
      @breakpoints[passed].value.exact()
    } else {
      last_line(@first, @breakpoints[..passed]).meaning(x)
    }

  if passed < @breakpoints.size and @breakpoints[passed].x.exact() == x {
    later_points_are_ignored(@first, @breakpoints, passed + 1, x)
  } else {
    later_points_are_ignored(@first, @breakpoints, passed, x)
  }
}

// `low` is a right start for the piece that follows this many breakpoints.
spec fn Table.starts_piece(self, passed: Int, low: Bound) -> Bool {
  point = @breakpoints.get(passed - 1) else return low is :unbounded
  low == :open(point.x)
    or (low == :closed(point.x) and point.after.meaning(point.x.exact()) == point.value.exact())
}

// From such a start up to the next breakpoint, the function follows one line.
proof fn Table.follows_line(self, passed: Int, low: Bound) {
  require 0 <= passed <= @breakpoints.size, @starts_piece(passed, low)
  claim every x: Rational {
    if low.allows_above(x) and @is_before(passed, x) {
      @meaning(x) == last_line(@first, @breakpoints[..passed]).meaning(x)
    }
  } by {
    later_points_are_ignored(@first, @breakpoints, passed, x)
  }
}

// The line can't stand in for the piece's own.
spec fn Piece.is_off(self, other: Line) -> Bool {
  if @interval.is_stretch() { return other != @line }
  @interval.low.place() is some(x) and other.meaning(x) != @line.meaning(x)
}

spec fn Piece.is_distinct_from(self, other: Piece) -> Bool {
  (@interval.is_stretch() and other.is_off(@line))
    or (other.interval.is_stretch() and @is_off(other.line))
}

spec fn are_distinct(pieces: [Piece]) -> Bool {
  every at in 1..pieces.size { pieces[at - 1].is_distinct_from(pieces[at]) }
}

// The function follows at most one line on a stretch.
proof fn Table.follows_one_line(self, stretch: Interval, a: Line, b: Line) {
  require stretch.is_stretch(), @follows(a, stretch), @follows(b, stretch)
  claim a == b

  a.is_set_by_two_points(b, stretch.sample(), stretch.sample_above(stretch.sample()))
}

proof fn Table.cannot_join(self, a: Piece, b: Piece) {
  require @follows(a.line, a.interval), @follows(b.line, b.interval), a.is_distinct_from(b)
  require a.interval.is_inhabited(), b.interval.is_inhabited()
  claim not @is_straight_across(a.interval, b.interval)

  prove every both: Line {
    not (@follows(both, a.interval) and @follows(both, b.interval))
  } by {
    if a.interval.is_stretch() { @follows_one_line(a.interval, a.line, both) }
    if b.interval.is_stretch() { @follows_one_line(b.interval, b.line, both) }
  }
}

// The inputs just above an open bound are between this many breakpoints and the rest.
spec fn Table.has_in_gap(self, passed: Int, low: Bound) -> Bool {
  0 <= passed <= @breakpoints.size and match low {
    :unbounded => passed == 0
    :open(x) => @is_before(passed, x.exact())
      and (passed == 0 or not x.exact().is_below(@breakpoints[passed - 1].x.exact()))
    :closed(_) => false
  }
}
