// Lemmas about where a piece starts, and why no two neighbors could be joined.

part of tables

// `low` is a right start for the piece that follows this many breakpoints.
spec fn Table.starts_piece(self, passed: Int, low: Bound) -> Bool {
  point = @breakpoints.get(passed - 1) else return low is :unbounded
  low == :open(point.x)
    or (low == :closed(point.x) and point.after.meaning(point.x.exact()) == point.value.exact())
}

// From such a start up to the next breakpoint, the function follows one line.
proof fn Table.follows_line(self, passed: Int, low: Bound) {
  require 0 <= passed <= @breakpoints.size, @starts_piece(passed, low)
  claim every x: Rational {
    if low.allows_above(x) and @is_before(passed, x) {
      @meaning(x) == last_line(@first, @breakpoints[..passed]).meaning(x)
    }
  } by {
    later_points_are_ignored(@first, @breakpoints, passed, x)
  }
}

// The line can't stand in for the piece's own.
spec fn Piece.is_off(self, other: Line) -> Bool {
  if @interval.is_stretch() { return other != @line }
  @interval.low.place() is some(x) and other.meaning(x) != @line.meaning(x)
}

spec fn Piece.is_distinct_from(self, other: Piece) -> Bool {
  (@interval.is_stretch() and other.is_off(@line))
    or (other.interval.is_stretch() and @is_off(other.line))
}

spec fn are_distinct(pieces: [Piece]) -> Bool {
  every at in 1..pieces.size { pieces[at - 1].is_distinct_from(pieces[at]) }
}

// The function follows at most one line on a stretch.
proof fn Table.follows_one_line(self, stretch: Interval, a: Line, b: Line) {
  require stretch.is_stretch(), @follows(a, stretch), @follows(b, stretch)
  claim a == b

  a.is_set_by_two_points(b, stretch.sample(), stretch.sample_above(stretch.sample()))
}

proof fn Table.cannot_join(self, a: Piece, b: Piece) {
  require @follows(a.line, a.interval), @follows(b.line, b.interval), a.is_distinct_from(b)
  require a.interval.is_inhabited(), b.interval.is_inhabited()
  claim not @is_straight_across(a.interval, b.interval)

  prove every both: Line {
    not (@follows(both, a.interval) and @follows(both, b.interval))
  } by {
    if a.interval.is_stretch() { @follows_one_line(a.interval, a.line, both) }
    if b.interval.is_stretch() { @follows_one_line(b.interval, b.line, both) }
  }
}
