// A table as a list of pieces, each with the inputs that it covers.

part of tables

pub data Piece { interval: Interval, line: Line }

// Returns the pieces from left to right. Each input is in exactly one. A breakpoint goes with the
// piece on its right if it's on that line, or else with the one on its left. If it's on neither, it
// has a flat piece to itself.
pub fn Table.pieces(self) -> List<Piece> {
  var pieces = List<Piece>(), low = Bound.unbounded
  for at, point in @breakpoints {
    before = @line_after(at)
    if point.after.value_at(point.x) == point.value {
      pieces.push(piece(low, :open(point.x), before))
      low = :closed(point.x)
    } else if before.value_at(point.x) == point.value {
      pieces.push(piece(low, :closed(point.x), before))
      low = :open(point.x)
    } else {
      pieces.push(piece(low, :open(point.x), before))
      pieces.push(Piece { interval: Interval.point(point.x), line: Line.flat(point.value) })
      low = :open(point.x)
    }
  }

  pieces.push(piece(low, :unbounded, @line_after(@breakpoints.size)))
  pieces
}

fn piece(take low: Bound, take high: Bound, take on: Line) -> Piece {
  Piece { interval: Interval { low, high }, line: on }
}

// Prints a row for each piece, as in "0 <= x < 10: 2 * x + 1".
Table is Shown {
  fn text(self) -> Text {
    @pieces().map(each => "{each.interval}: {each.line}").join("\n")
  }
}
