// A table as a list of pieces, each with the inputs that it covers.

part of tables

pub data Piece { interval: Interval, line: Line }

// The function is on the line, all through the interval.
pub spec fn Table.follows(self, followed: Line, covered: Interval) -> Bool {
  every x: Rational {
    if covered.covers(x) { followed.meaning(x) == @meaning(x) }
  }
}

// One line would do for both intervals.
pub spec fn Table.is_straight_across(self, first: Interval, second: Interval) -> Bool {
  opaque
  any followed: Line { @follows(followed, first) and @follows(followed, second) }
}

// How many of the pieces cover x.
pub spec fn pieces_at(pieces: [Piece], x: Rational) -> Int {
  opaque
  pieces.count(each => each.interval.covers(x))
}

pub spec fn are_left_to_right(pieces: [Piece]) -> Bool {
  every j in 0..pieces.size {
    every i in 0..j { pieces[i].interval.precedes(pieces[j].interval) }
  }
}

// Returns the pieces from left to right. Each input is in exactly one. A breakpoint goes with the
// piece on its right if it's on that line, or else with the one on its left. If it's on neither, it
// has a flat piece to itself.
pub fn Table.pieces(self) -> List<Piece> {
  claim terminates
  claim never panics except ["deep recursion"]
  claim every x: Rational { pieces_at(result, x) == 1 }
  claim every each in result { @follows(each.line, each.interval) }
  claim every each in result { each.interval.is_inhabited() }
  claim are_left_to_right(result)

  claim result.last() is some(last) and last.interval.high is :unbounded

  // No piece is cut in two.
  claim are_distinct(result)
  claim every at in 1..result.size {
    not @is_straight_across(result[at - 1].interval, result[at].interval)
  }

  claim if @is_stepped() {
    every each in result { each.line.is_constant() }
  }

  var pieces = List<Piece>(), low = Bound.unbounded
  for at, point in @breakpoints {
    invariant every x: Rational {
      pieces_at(pieces, x) == if low.allows_above(x) { 0 } else { 1 }
    }

    invariant every each in pieces { @follows(each.line, each.interval) }
    invariant every each in pieces { each.interval.is_inhabited() }
    invariant are_left_to_right(pieces) and are_distinct(pieces)
    invariant @starts_piece(at, low)
    invariant every each in pieces { each.interval.precedes(Interval { low, high: :unbounded }) }
    invariant if pieces.last() is some(last) { last.is_off(@gap_line(at)) }
    invariant if @is_stepped() {
      every each in pieces { each.line.is_constant() }
    }

    proof {
      @follows_gap(at)
      @look_up(at, point.x.exact())
    }

    before = @line_after(at)
    goes_right = point.after.value_at(point.x) == point.value
    goes_left = not goes_right and before.value_at(point.x) == point.value
    add_piece(edit pieces, Interval { low, high: Bound.at(point.x, goes_left) }, before)
    if not goes_left and not goes_right {
      add_piece(edit pieces, Interval.point(point.x), Line.flat(point.value))
    }

    low = Bound.at(point.x, goes_right)
  }

  proof @follows_gap(@breakpoints.size)
  add_piece(edit pieces, Interval { low, high: :unbounded }, @line_after(@breakpoints.size))
  prove every at in 1..pieces.size {
    not @is_straight_across(pieces[at - 1].interval, pieces[at].interval)
  } by {
    @cannot_join(pieces[at - 1], pieces[at])
  }

  pieces
}

fn add_piece(edit pieces: List<Piece>, covered: Interval, followed: Line) {
  claim if are_left_to_right(old pieces)
      and every each in old pieces { each.interval.precedes(covered) } {
    are_left_to_right(pieces)
  }

  claim pieces == old pieces + [Piece { interval: covered, line: followed }]
  claim every x: Rational {
    pieces_at(pieces, x) == pieces_at(old pieces, x) + if covered.covers(x) { 1 } else { 0 }
  }

  pieces.push(Piece { interval: covered, line: followed })
}

// Returns a table that follows each of the pieces, which run from left to right.
fn Table.from_pieces(pieces: [Piece]) -> Table {
  proved require are_left_to_right(pieces)
  claim every each in pieces { result.follows(each.line, each.interval) }

  var function = Table.constant(Fraction(0))
  for at, piece in pieces {
    invariant every done in 0..at { function.follows(pieces[done].line, pieces[done].interval) }

    function.follow_from(piece.interval.low, piece.line)
  }

  function
}

// Prints a row for each piece, as in "0 <= x < 10: 2 * x + 1".
Table is Shown {
  fn text(self) -> Text {
    @pieces().map(each => "{each.interval}: {each.line}").join("\n")
  }
}
