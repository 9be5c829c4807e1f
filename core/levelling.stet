// Takes the cliffs out of a table, on a range of inputs.
//
// Levelling up goes from left to right, and gives each input the greatest value so far. Levelling
// down goes from right to left, and gives each the least.

part of tables

// No value would level an input, since the range goes on forever with ever greater values to its
// left, or ever smaller ones to its right.
pub type Endless = loss | excess

Endless is Shown {
  fn text(self) -> Text {
    match self {
      :loss => "can't level up, since each input's loss is endless"
      :excess => "can't level down, since each input's excess is endless"
    }
  }
}

// Some input in the range that's x, or comes before it, has a value that's past the height.
internal spec fn Table.goes_past_by(
  self,
  range: Interval,
  direction: Direction,
  x: Rational,
  height: Rational,
) -> Bool {
  opaque
  any y: Rational {
    range.covers(y) and not direction.precedes(x, y) and direction.precedes(height, @meaning(y))
  }
}

// Each input in the range has the furthest value that's been reached or approached by then, and
// each input outside it keeps its own.
internal spec fn Table.levels_to(
  self,
  range: Interval,
  direction: Direction,
  levelled: Table,
) -> Bool {
  opaque
  (every x: Rational { range.covers(x) or levelled.meaning(x) == @meaning(x) })
    and every x: Rational, height: Rational {
      if range.covers(x) {
        @goes_past_by(range, direction, x, height)
          == direction.precedes(height, levelled.meaning(x))
      }
    }
}

// The input's loss is endless, if the direction is up, or its excess is if it's down.
internal spec fn Table.is_endless_at(
  self,
  range: Interval,
  direction: Direction,
  x: Rational,
) -> Bool {
  opaque
  range.covers(x) and every height: Rational { @goes_past_by(range, direction, x, height) }
}

// The other table never falls within the range, and moves the values there only in this direction.
internal spec fn Table.is_repaired_by(
  self,
  range: Interval,
  direction: Direction,
  other: Table,
) -> Bool {
  other.keeps_on(:not_falling, range) and every x: Rational {
    if range.covers(x) { not direction.precedes(other.meaning(x), @meaning(x)) }
  }
}

// It's such a repair, and there's no other that moves any value less.
internal spec fn Table.is_best_repaired_by(
  self,
  range: Interval,
  direction: Direction,
  best: Table,
) -> Bool {
  opaque
  @is_repaired_by(range, direction, best) and every other: Table, x: Rational {
    if @is_repaired_by(range, direction, other) and range.covers(x) {
      not direction.precedes(other.meaning(x), best.meaning(x))
    }
  }
}

// Returns the table with its loss added to each input that's set back in the range.
pub fn Table.levelled_up(self, range: Interval) -> Table fails EmptyRange | Endless {
  claim terminates
  claim never panics except ["deep recursion"]
  claim (fails EmptyRange(_)) == not range.is_inhabited()
  claim (fails Endless.loss) == any x: Rational { @is_endless_at(range, :up, x) }
  claim never fails Endless.excess
  claim if succeeds {
    @levels_to(range, :up, result) and @is_best_repaired_by(range, :up, result)
  }

  if range.is_empty() { fail EmptyRange { range } }
  @levelled(range, :up) else fail Endless.loss
}

// Returns the table with its excess taken off each input that's overcharged in the range.
pub fn Table.levelled_down(self, range: Interval) -> Table fails EmptyRange | Endless {
  claim terminates
  claim never panics except ["deep recursion"]
  claim (fails EmptyRange(_)) == not range.is_inhabited()
  claim (fails Endless.excess) == any x: Rational { @is_endless_at(range, :down, x) }
  claim never fails Endless.loss
  claim if succeeds {
    @levels_to(range, :down, result) and @is_best_repaired_by(range, :down, result)
  }

  if range.is_empty() { fail EmptyRange { range } }
  @levelled(range, :down) else fail Endless.excess
}

// Returns none if the inputs would have to move without end. If one would, they all would.
fn Table.levelled(self, range: Interval, direction: Direction) -> Table? {
  proved require range.is_inhabited()
  claim every x: Rational {
    @is_endless_at(range, direction, x) == (result is none and range.covers(x))
  } by {
    if result is some(levelled) {
      prove not (range.covers(x) and @goes_past_by(range, direction, x, levelled.meaning(x)))
    }
  }

  claim (result is none) == any x: Rational { @is_endless_at(range, direction, x) } by {
    prove range.covers(range.member())
  }

  claim if result is some(levelled) { @levels_to(range, direction, levelled) }
  claim if result is some(levelled) { @is_best_repaired_by(range, direction, levelled) } by {
    if result is some(levelled) { @levelling_is_best(range, direction, levelled) }
  }

  marks = try @marks(range, direction)
  mark = Table.from_pieces(marks)
  further = join(self, if direction == :up { :max } else { :min }, mark)
  levelled = @add(Region.within(range).restrict(further.add(@neg())))
  prove every x: Rational {
    levelled.meaning(x) == if range.covers(x) { further.meaning(x) } else { @meaning(x) }
  } by {
    rational.difference_adds_back(further.meaning(x), @meaning(x))
  }

  prove every x: Rational {
    if range.covers(x) {
      any each in marks { each.interval.covers(x) }
    }
  }

  prove every x: Rational, height: Rational {
    if range.covers(x) {
      @goes_past_by(range, direction, x, height) == direction.precedes(height, further.meaning(x))
    }
  }

  levelled
}

// Returns a mark for each of the range's pieces, which is the furthest value that's been reached or
// approached up to its start. An input is then levelled to its piece's mark, or keeps its own
// value if that's further.
fn Table.marks(self, range: Interval, direction: Direction) -> List<Piece>? {
  claim if result is some(marks) {
    are_left_to_right(marks) and every each in marks { @has_mark(range, direction, each) }
  }

  claim every x: Rational {
    if range.covers(x) {
      if result is some(marks) {
        any each in marks { each.interval.covers(x) }
      } else {
        @is_endless_at(range, direction, x)
      }
    }
  }

  pieces = in_turn(@pieces_within(range), direction)
  prove @is_made_of(pieces, range) and are_in_turn(pieces, direction)
  var marks = List<Piece>(), record: Fraction? = none
  for at, piece in pieces {
    invariant marks.size == at
      and every done in 0..at { marks[done].interval == pieces[done].interval }
    invariant every each in marks { @has_mark(range, direction, each) }

    // The record is the furthest that the pieces behind us went.
    invariant is_record_of(pieces[..at], direction, record)

    proof @mark_is_right(pieces, range, direction, at, record)
    marks.push(Piece { interval: piece.interval, line: try piece.mark(direction, record) })

    // Only the last piece can still have no furthest value.
    furthest = piece.furthest(direction) else {
      prove at + 1 == pieces.size by {
        if at + 1 < pieces.size { prove direction.end_of(piece.interval) is not :unbounded }
      }

      break
    }

    record = direction.further(record, furthest)
  }

  prove are_in_turn(marks, direction)
  in_turn(marks, direction)
}

// Puts pieces that run from left to right in the order that the direction meets them, or puts them
// back.
fn in_turn(take pieces: List<Piece>, direction: Direction) -> List<Piece> {
  claim if are_left_to_right(old pieces) { are_in_turn(result, direction) }
  claim if are_in_turn(old pieces, direction) { are_left_to_right(result) }
  claim every each: Piece { result.has(each) == (old pieces).has(each) }

  if direction == :down { pieces.reverse() }
  pieces
}

// A piece with no start has nothing before it. It needs no levelling unless it falls, and then it
// has been falling forever.
fn Piece.mark(self, direction: Direction, record: Fraction?) -> Line? {
  if direction.start_of(@interval).input() is some(start) {
    return Line.flat(direction.further(record, @line.value_at(start)))
  }

  if @line.slope.is_negative() { none } else { @line }
}
