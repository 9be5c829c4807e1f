// Lemmas about how far the values of a piece go.

part of tables

spec fn Piece.goes_past(self, direction: Direction, level: Rational) -> Bool {
  opaque
  any x: Rational {
    @interval.covers(x) and direction.precedes(level, @line.meaning(x))
  }
}

// The record is the furthest value that the pieces reach or approach.
spec fn is_record_of(pieces: [Piece], direction: Direction, record: Fraction?) -> Bool {
  every level: Rational {
    (any each in pieces { each.goes_past(direction, level) })
      == (record is some(best) and direction.precedes(level, best.exact()))
  }
}

proof fn Table.goes_past_in_a_piece(self, pieces: [Piece], range: Interval, direction: Direction) {
  require @is_made_of(pieces, range)
  claim every level: Rational {
    @goes_past(range, direction, level) == any each in pieces { each.goes_past(direction, level) }
  }
}

// A piece that slopes goes furthest at one of its ends.
proof fn Piece.has_limit(self, direction: Direction, level: Rational) {
  require @interval.is_inhabited()

  spec end = if @line.slope.exact().sign() < 0 {
    direction.start_of(@interval)
  } else {
    direction.end_of(@interval)
  }

  claim @goes_past(direction, level)
    == if @line.is_level() {
      direction.precedes(level, @line.intercept.exact())
    } else if end.place() is some(x) {
      direction.precedes(level, @line.meaning(x))
    } else {
      true
    }

  member = @interval.member()
  if @line.is_level() {
    prove @line.meaning(member) == @line.intercept.exact()
  } else if end.place() is some(x) {
    prove every y: Rational {
      if @interval.covers(y) { not direction.precedes(@line.meaning(x), @line.meaning(y)) }
    } by {
      @line.moves_with_slope(x, y)
    }

    if direction.precedes(level, @line.meaning(x)) { @goes_past_near(direction, level, x) }
  } else {
    crossing = @line.input_for(level)
    is_rightward = (@line.slope.exact().sign() > 0) == (direction == :up)
    far = if is_rightward {
      rational.above(crossing.max(member))
    } else {
      rational.below(crossing.min(member))
    }

    @line.moves_with_slope(crossing, far)
    prove @interval.covers(far) and direction.precedes(level, @line.meaning(far))
  }
}

// If the line is past a level at an end of the piece, it's past it just inside that end too.
proof fn Piece.goes_past_near(self, direction: Direction, level: Rational, end: Rational) {
  require @interval.is_inhabited(), end == @interval.low.place() or end == @interval.high.place()
  require direction.precedes(level, @line.meaning(end))
  claim @goes_past(direction, level)

  member = @interval.member()
  near = if member == end { end } else { @line.near(end, member, level) }
  prove @interval.covers(near) and direction.precedes(level, @line.meaning(near))
}
