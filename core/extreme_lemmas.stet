// Lemmas about how far the values of a piece go.

part of tables

spec fn Piece.goes_past(self, direction: Direction, height: Rational) -> Bool {
  opaque
  any x: Rational {
    @interval.covers(x) and direction.precedes(height, @line.meaning(x))
  }
}

// The record is the furthest value that the pieces reach or approach.
spec fn is_record_of(pieces: [Piece], direction: Direction, record: Fraction?) -> Bool {
  every height: Rational {
    (any each in pieces { each.goes_past(direction, height) })
      == (record is some(best) and direction.precedes(height, best.exact()))
  }
}

proof fn Table.goes_past_in_a_piece(self, pieces: [Piece], range: Interval, direction: Direction) {
  require @is_made_of(pieces, range)
  claim every height: Rational {
    @goes_past(range, direction, height) == any each in pieces { each.goes_past(direction, height) }
  }
}

// A piece that slopes goes furthest at one of its ends.
proof fn Piece.goes_furthest_at_an_end(self, direction: Direction, height: Rational) {
  require @interval.is_inhabited()

  spec end = if @line.slope.exact().sign() < 0 {
    direction.start_of(@interval)
  } else {
    direction.end_of(@interval)
  }

  claim @goes_past(direction, height)
    == if @line.is_constant() {
      direction.precedes(height, @line.intercept.exact())
    } else if end.place() is some(x) {
      direction.precedes(height, @line.meaning(x))
    } else {
      true
    }

  member = @interval.member()
  if @line.is_constant() {
    prove @line.meaning(member) == @line.intercept.exact()
  } else if end.place() is some(x) {
    prove every y: Rational {
      if @interval.covers(y) { not direction.precedes(@line.meaning(x), @line.meaning(y)) }
    } by {
      @line.moves_with_slope(x, y)
    }

    if direction.precedes(height, @line.meaning(x)) { @goes_past_near(direction, height, x) }
  } else {
    crossing = @line.input_for(height)
    is_rightward = (@line.slope.exact().sign() > 0) == (direction == :up)
    far = if is_rightward {
      rational.above(crossing.max(member))
    } else {
      rational.below(crossing.min(member))
    }

    @line.moves_with_slope(crossing, far)
    prove @interval.covers(far) and direction.precedes(height, @line.meaning(far))
  }
}

// If the line is past a height at an end of the piece, it's past it just inside that end too.
proof fn Piece.goes_past_near(self, direction: Direction, height: Rational, end: Rational) {
  require @interval.is_inhabited(), end == @interval.low.place() or end == @interval.high.place()
  require direction.precedes(height, @line.meaning(end))
  claim @goes_past(direction, height)

  member = @interval.member()
  near = if member == end { end } else { @line.near(end, member, height) }
  prove @interval.covers(near) and direction.precedes(height, @line.meaning(near))
}
