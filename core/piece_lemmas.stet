// Lemmas about where a piece starts, and why no two neighbors could be joined.

part of tables

// A piece starts where its gap does, and may take in the breakpoint there if that's on its line.
spec fn Table.starts_piece(self, passed: Int, low: Bound) -> Bool {
  require 0 <= passed <= @breakpoints.size

  :closed(x) = low else return low == @gap(passed).low
  @gap(passed).low == :open(x) and @meaning(x.exact()) == @gap_line(passed).meaning(x.exact())
}

// The line can't stand in for the piece's own.
spec fn Piece.is_off(self, other: Line) -> Bool {
  if @interval.is_stretch() { return other != @line }
  @interval.low.place() is some(x) and other.meaning(x) != @line.meaning(x)
}

spec fn Piece.is_distinct_from(self, other: Piece) -> Bool {
  (@interval.is_stretch() and other.is_off(@line))
    or (other.interval.is_stretch() and @is_off(other.line))
}

spec fn are_distinct(pieces: [Piece]) -> Bool {
  every at in 1..pieces.size { pieces[at - 1].is_distinct_from(pieces[at]) }
}

// The function follows at most one line on a stretch.
proof fn Table.follows_one_line(self, stretch: Interval, a: Line, b: Line) {
  require stretch.is_stretch(), @follows(a, stretch), @follows(b, stretch)
  claim a == b

  a.is_set_by_two_points(b, stretch.sample(), stretch.sample_above(stretch.sample()))
}

proof fn Table.cannot_join(self, a: Piece, b: Piece) {
  require @follows(a.line, a.interval), @follows(b.line, b.interval), a.is_distinct_from(b)
  require a.interval.is_inhabited(), b.interval.is_inhabited()
  claim not @is_straight_across(a.interval, b.interval)

  prove every both: Line {
    not (@follows(both, a.interval) and @follows(both, b.interval))
  } by {
    if a.interval.is_stretch() { @follows_one_line(a.interval, a.line, both) }
    if b.interval.is_stretch() { @follows_one_line(b.interval, b.line, both) }
  }
}
