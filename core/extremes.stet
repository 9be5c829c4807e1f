// The least and the greatest value on a range of inputs.

part of tables

// How far some values go, up or down.
pub type Extreme =
  // The value, and all the inputs that give it, from left to right.
  | reached(Fraction, List<Interval>)
  // Inputs come as close to the value as you like, and none gives it.
  | approached(Fraction)
  | unbounded

Extreme is Shown {
  fn text(self) -> Text {
    match self {
      :reached(value, inputs) => {
        places = inputs.map(each => "{each}").join(" or ")
        "{value}, reached for {places}"
      }
      :approached(value) => "{value}, only approached"
      :unbounded => "no bound"
    }
  }
}

// A question was asked about a range that has no input in it.
pub data EmptyRange { range: Interval }

EmptyRange is Shown {
  fn text(self) -> Text { "the range {@range} has no input in it" }
}

// Returns the least value that the inputs in the range reach or approach.
pub fn Table.least(self, range: Interval) -> Extreme fails EmptyRange {
  if range.is_empty() { fail EmptyRange { range } }
  @extreme(range, :down)
}

// Returns the greatest value that the inputs in the range reach or approach.
pub fn Table.greatest(self, range: Interval) -> Extreme fails EmptyRange {
  if range.is_empty() { fail EmptyRange { range } }
  @extreme(range, :up)
}

fn Table.extreme(self, range: Interval, direction: Direction) -> Extreme {
  section = @section(range)
  value = section.limit(range, direction) else return :unbounded
  inputs = section.solve_within(range, value)
  if inputs.is_empty() { :approached(value) } else { :reached(value, inputs) }
}

// The furthest value that the range reaches or approaches, or none if there's no bound.
fn Table.limit(self, range: Interval, direction: Direction) -> Fraction? {
  var record: Fraction? = none
  for piece in @pieces_within(range) {
    record = direction.further(record, try piece.limit(direction))
  }

  record
}

// The same for one piece.
fn Piece.limit(self, direction: Direction) -> Fraction? {
  if @line.is_flat() { return @line.intercept }
  end = if @line.slope.is_negative() {
    direction.start_of(@interval)
  } else {
    direction.end_of(@interval)
  }

  @line.value_at(try end.input())
}
