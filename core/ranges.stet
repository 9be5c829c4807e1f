// The part of a table that's within a range of inputs.

part of tables

// Returns a table that's the same within the range, without the breakpoints that are far outside
// it. Those cost next to no time, so a long table can be asked about many short ranges.
fn Table.section(self, range: Interval) -> Table {
  from = if range.low.input() is some(low) { @passed_by(low) } else { 0 }
  to = if range.high.input() is some(high) {
    passed = @passed_by(high)
    if @has_breakpoint(passed, high) { passed + 1 } else { passed }
  } else {
    @breakpoints.size
  }

  Table { first: @line_after(from), breakpoints: copy @breakpoints[from..to] }
}

// Returns the pieces that the range meets, from left to right, each cut down to the range.
fn Table.pieces_within(self, range: Interval) -> List<Piece> {
  var within = List<Piece>()
  for piece in @pieces() {
    shared = piece.interval.intersection(range)
    if not shared.is_empty() { within.push(Piece { interval: shared, line: piece.line }) }
  }

  within
}

// Returns all the inputs in the range that give the target, as `solve` does.
fn Table.solve_within(self, range: Interval, target: Fraction) -> List<Interval> {
  solutions = Region.comparing(self, :equal, Table.constant(target))
  solutions.intersection(Region.within(range)).intervals()
}
