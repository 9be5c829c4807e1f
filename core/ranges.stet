// The part of a table that's within a range of inputs.

part of tables

// Returns a table that's the same within the range, without the breakpoints that are far outside
// it. Those cost next to no time, so a long table can be asked about many short ranges.
fn Table.section(self, range: Interval) -> Table {
  proved require range.is_inhabited()
  claim every x: Rational {
    if range.covers(x) { result.meaning(x) == @meaning(x) }
  }

  from = if range.low.input() is some(low) { @passed_by(low) } else { 0 }
  to = if range.high.input() is some(high) {
    passed = @passed_by(high)
    if @has_breakpoint(passed, high) { passed + 1 } else { passed }
  } else {
    @breakpoints.size
  }

  section = Table { first: @line_after(from), breakpoints: copy @breakpoints[from..to] }
  prove every x: Rational {
    if range.covers(x) { section.meaning(x) == @meaning(x) }
  } by {
    passed = count_below(section.breakpoints, x)
    section.look_up(passed, x)
    @look_up(from + passed, x)
  }

  section
}

// The pieces are the table's own, and none is empty. Together they hold just the range's inputs.
spec fn Table.is_made_of(self, pieces: [Piece], range: Interval) -> Bool {
  (every each in pieces {
    each.interval.is_inhabited() and @follows(each.line, each.interval)
  })
    and every x: Rational {
      range.covers(x) == any each in pieces { each.interval.covers(x) }
    }
}

// Returns the pieces that the range meets, from left to right, each cut down to the range.
fn Table.pieces_within(self, range: Interval) -> List<Piece> {
  claim @is_made_of(result, range) and are_left_to_right(result)

  pieces = @pieces()
  prove every x: Rational {
    any each in pieces { each.interval.covers(x) }
  } by {
    unfold pieces_at(pieces, x)
  }

  var within = List<Piece>()
  for at, piece in pieces {
    invariant every each in within {
      each.interval.is_inhabited() and @follows(each.line, each.interval)
    }

    invariant every x: Rational {
      every done in 0..at {
        if range.covers(x) and pieces[done].interval.covers(x) {
          any each in within { each.interval.covers(x) }
        }
      }
    }

    invariant are_left_to_right(within)
    invariant every each in within {
      every later in at..pieces.size { each.interval.precedes(pieces[later].interval) }
    }

    shared = piece.interval.intersection(range)
    if not shared.is_empty() { within.push(Piece { interval: shared, line: piece.line }) }
  }

  within
}

// The intervals hold just the inputs in the range that give the value. They run from left to right,
// none is empty, and no two could be joined.
pub spec fn Table.gives_at(self, range: Interval, value: Rational, inputs: [Interval]) -> Bool {
  are_separate(inputs) and every x: Rational {
    covering(inputs, x) == if range.covers(x) and @meaning(x) == value { 1 } else { 0 }
  }
}

// Returns all the inputs in the range that give the target, as `solve` does.
fn Table.solve_within(self, range: Interval, target: Fraction) -> List<Interval> {
  claim @gives_at(range, target.exact(), result)

  solutions = Region.comparing(self, :equal, Table.constant(target))
  solutions.intersection(Region.within(range)).intervals()
}
