// Lemmas about the marks that a table is levelled to.

part of tables

// The direction meets the pieces in this order.
spec fn are_in_turn(pieces: [Piece], direction: Direction) -> Bool {
  every j in 0..pieces.size {
    every i in 0..j {
      match direction {
        :up => pieces[i].interval.precedes(pieces[j].interval)
        :down => pieces[j].interval.precedes(pieces[i].interval)
      }
    }
  }
}

// At each of the mark's inputs, the range has gone as far as the mark or that input's own value.
spec fn Table.has_mark(self, range: Interval, direction: Direction, mark: Piece) -> Bool {
  opaque
  every x: Rational, height: Rational {
    if mark.interval.covers(x) {
      @goes_past_by(range, direction, x, height)
        == (direction.precedes(height, mark.line.meaning(x))
          or direction.precedes(height, @meaning(x)))
    }
  }
}

spec fn Piece.goes_past_by(self, direction: Direction, x: Rational, height: Rational) -> Bool {
  opaque
  any y: Rational {
    @interval.covers(y)
      and not direction.precedes(x, y)
      and direction.precedes(height, @line.meaning(y))
  }
}

// Up to x, a piece goes furthest either at its start or at x.
proof fn Piece.goes_furthest_by(self, direction: Direction, x: Rational, height: Rational) {
  require @interval.covers(x)
  claim @goes_past_by(direction, x, height)
    == (direction.precedes(height, @line.meaning(x))
      or if direction.start_of(@interval).place() is some(start) {
        direction.precedes(height, @line.meaning(start))
      } else {
        @line.slope.exact().sign() < 0
      })

  prove every y: Rational {
    if @line.slope.exact().sign() >= 0 and not direction.precedes(x, y) {
      not direction.precedes(@line.meaning(x), @line.meaning(y))
    }
  } by {
    @line.moves_with_slope(x, y)
  }

  if direction.start_of(@interval).place() is some(start) {
    prove every y: Rational {
      if @line.slope.exact().sign() < 0 and @interval.covers(y) {
        not direction.precedes(@line.meaning(start), @line.meaning(y))
      }
    } by {
      @line.moves_with_slope(start, y)
    }

    near = if start == x { x } else { @line.near(start, x, height) }
    prove @interval.covers(near) and not direction.precedes(x, near)
    prove if direction.precedes(height, @line.meaning(start)) {
      direction.precedes(height, @line.meaning(near))
    }
  } else if @line.slope.exact().sign() < 0 {
    crossing = @line.input_for(height)
    far = if direction == :up {
      rational.below(crossing.min(x))
    } else {
      rational.above(crossing.max(x))
    }

    @line.moves_with_slope(crossing, far)
    prove @interval.covers(far)
      and not direction.precedes(x, far)
      and direction.precedes(height, @line.meaning(far))
  }
}

// The inputs up to x are those of the earlier pieces, and those of its own piece up to x.
proof fn Table.goes_past_by_pieces(
  self,
  pieces: [Piece],
  range: Interval,
  direction: Direction,
  at: Int,
  x: Rational,
  height: Rational,
) {
  require @is_made_of(pieces, range), are_in_turn(pieces, direction)
  require 0 <= at < pieces.size, pieces[at].interval.covers(x)
  claim @goes_past_by(range, direction, x, height)
    == (pieces[at].goes_past_by(direction, x, height)
      or any each in pieces[..at] { each.goes_past(direction, height) })

  prove every other in 0..pieces.size {
    every y: Rational {
      if other != at and pieces[other].interval.covers(y) {
        direction.precedes(x, y) == (at < other)
      }
    }
  }
}

proof fn Table.mark_is_right(
  self,
  pieces: [Piece],
  range: Interval,
  direction: Direction,
  at: Int,
  record: Fraction?,
) {
  require @is_made_of(pieces, range), are_in_turn(pieces, direction)
  require 0 <= at < pieces.size, is_record_of(pieces[..at], direction, record)

  spec piece = pieces[at]
  claim if piece.mark(direction, record) is some(mark) {
    @has_mark(range, direction, Piece { interval: piece.interval, line: mark })
  } else {
    every x: Rational {
      if range.covers(x) { @is_endless_at(range, direction, x) }
    }
  }

  prove at == 0 or direction.start_of(piece.interval) is not :unbounded

  if piece.mark(direction, record) is some(mark) {
    prove every x: Rational, height: Rational {
      if piece.interval.covers(x) {
        @goes_past_by(range, direction, x, height)
          == (direction.precedes(height, mark.meaning(x))
            or direction.precedes(height, @meaning(x)))
      }
    } by {
      @goes_past_by_pieces(pieces, range, direction, at, x, height)
      piece.goes_furthest_by(direction, x, height)
    }
  } else {
    prove every x: Rational, height: Rational {
      if range.covers(x) { @goes_past_by(range, direction, x, height) }
    } by {
      member = piece.interval.member()
      early = if direction.precedes(x, member) { x } else { member }
      piece.goes_furthest_by(direction, early, height)
    }
  }
}

proof fn Table.levelling_is_best(self, range: Interval, direction: Direction, levelled: Table) {
  require @levels_to(range, direction, levelled)
  claim @is_best_repaired_by(range, direction, levelled)

  prove every x: Rational {
    if range.covers(x) { not @goes_past_by(range, direction, x, levelled.meaning(x)) }
  }

  prove every a: Rational, b: Rational {
    if range.covers(a) and range.covers(b) and direction.precedes(a, b) {
      not direction.precedes(levelled.meaning(b), levelled.meaning(a))
    }
  }

  prove every other: Table, x: Rational {
    if @is_repaired_by(range, direction, other) and range.covers(x) {
      not direction.precedes(other.meaning(x), levelled.meaning(x))
    }
  } by {
    prove not @goes_past_by(range, direction, x, other.meaning(x))
  }
}
