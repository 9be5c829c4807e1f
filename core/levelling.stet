// Takes the cliffs out of a table, on a range of inputs.
//
// Levelling up goes from left to right, and gives each input the greatest value so far. Levelling
// down goes from right to left, and gives each the least.

part of tables

// No value would level an input, since the range goes on forever with ever greater values to its
// left, or ever smaller ones to its right.
pub type Endless = loss | excess

Endless is Shown {
  fn text(self) -> Text {
    match self {
      :loss => "can't level up, since each input's loss is endless"
      :excess => "can't level down, since each input's excess is endless"
    }
  }
}

// Returns the table with its loss added to each input that's set back in the range.
pub fn Table.levelled_up(self, range: Interval) -> Table fails EmptyRange | Endless {
  if range.is_empty() { fail EmptyRange { range } }
  @levelled(range, :up) else fail Endless.loss
}

// Returns the table with its excess taken off each input that's overcharged in the range.
pub fn Table.levelled_down(self, range: Interval) -> Table fails EmptyRange | Endless {
  if range.is_empty() { fail EmptyRange { range } }
  @levelled(range, :down) else fail Endless.excess
}

// Returns none if the inputs would have to move without end.
fn Table.levelled(self, range: Interval, direction: Direction) -> Table? {
  pieces = @pieces_within(range)
  (marks, how) = match direction {
    :up => (try marks_along(pieces, direction), Join.max)
    :down => ((try marks_along(pieces.reversed(), direction)).reversed(), Join.min)
  }

  shift = join(self, how, Table.from_pieces(marks)).add(@neg())
  @add(Region.within(range).restrict(shift))
}

// Takes the pieces in the order that the direction meets them, and gives each its mark: the
// furthest value that was reached or approached up to its start. An input is then levelled to its
// piece's mark, or keeps its own value if that's further.
fn marks_along(pieces: [Piece], direction: Direction) -> List<Piece>? {
  proved require every each in pieces { each.interval.is_inhabited() }

  var marks = List<Piece>(), record: Fraction? = none
  for piece in pieces {
    marks.push(Piece { interval: piece.interval, line: try piece.mark(direction, record) })

    // Only the last piece can still be without a limit.
    limit = piece.limit(direction) else break
    record = direction.further(record, limit)
  }

  marks
}

// A piece with no start has nothing before it. It needs no levelling unless it falls, and then it
// has been falling forever.
fn Piece.mark(self, direction: Direction, record: Fraction?) -> Line? {
  if direction.start_of(@interval).input() is some(start) {
    return Line.flat(direction.further(record, @line.value_at(start)))
  }

  if @line.slope.is_negative() { none } else { @line }
}
