// The least and the greatest value on a range of inputs.

part of tables

// How far some values go, up or down.
pub type Extreme =
  // The value, and all the inputs that give it, from left to right.
  | reached(Fraction, List<Interval>)
  // Inputs come as close to the value as you like, and none gives it.
  | approached(Fraction)
  | unbounded

Extreme is Shown {
  fn text(self) -> Text {
    match self {
      :reached(value, inputs) => {
        places = inputs.map(each => "{each}").join(" or ")
        "{value}, reached for {places}"
      }
      :approached(value) => "{value}, only approached"
      :unbounded => "no bound"
    }
  }
}

// A question was asked about a range that has no input in it.
pub data EmptyRange { range: Interval }

EmptyRange is Shown {
  fn text(self) -> Text { "the range {@range} has no input in it" }
}

// Some input in the range gives more than the height, if the direction is up, or less if it's down.
internal spec fn Table.goes_past(
  self,
  range: Interval,
  direction: Direction,
  height: Rational,
) -> Bool {
  opaque
  any x: Rational { range.covers(x) and direction.precedes(height, @meaning(x)) }
}

// The range goes past every height that's short of `furthest`, and past no other.
internal spec fn Table.has_furthest(
  self,
  range: Interval,
  direction: Direction,
  furthest: Fraction?,
) -> Bool {
  every height: Rational {
    @goes_past(range, direction, height) == is_short_of(direction, height, furthest)
  }
}

// If `furthest` is none there's no bound, and every height is short of it.
internal spec fn is_short_of(direction: Direction, height: Rational, furthest: Fraction?) -> Bool {
  if furthest is some(value) { direction.precedes(height, value.exact()) } else { true }
}

internal spec fn Table.has_extreme(
  self,
  range: Interval,
  direction: Direction,
  extreme: Extreme,
) -> Bool {
  opaque
  match extreme {
    :reached(value, inputs) => @has_furthest(range, direction, value)
      and @gives_at(range, value.exact(), inputs)
      and inputs.size > 0
    :approached(value) => @has_furthest(range, direction, value) and every x: Rational {
      if range.covers(x) { @meaning(x) != value.exact() }
    }
    :unbounded => @has_furthest(range, direction, none)
  }
}

// Returns the least value that the inputs in the range reach or approach.
pub fn Table.least(self, range: Interval) -> Extreme fails EmptyRange {
  claim terminates
  claim never panics except ["deep recursion"]
  claim fails == not range.is_inhabited()
  claim if succeeds { @has_extreme(range, :down, result) }

  if range.is_empty() { fail EmptyRange { range } }
  @extreme(range, :down)
}

// Returns the greatest value that the inputs in the range reach or approach.
pub fn Table.greatest(self, range: Interval) -> Extreme fails EmptyRange {
  claim terminates
  claim never panics except ["deep recursion"]
  claim fails == not range.is_inhabited()
  claim if succeeds { @has_extreme(range, :up, result) }

  if range.is_empty() { fail EmptyRange { range } }
  @extreme(range, :up)
}

fn Table.extreme(self, range: Interval, direction: Direction) -> Extreme {
  proved require range.is_inhabited()
  claim @has_extreme(range, direction, result)

  section = @section(range)
  prove every height: Rational {
    section.goes_past(range, direction, height) == @goes_past(range, direction, height)
  }

  value = section.furthest(range, direction) else return :unbounded
  inputs = section.solve_within(range, value)
  if inputs.is_empty() { :approached(value) } else { :reached(value, inputs) }
}

// The furthest value that the range reaches or approaches, or none if there's no bound.
fn Table.furthest(self, range: Interval, direction: Direction) -> Fraction? {
  proved require range.is_inhabited()
  claim @has_furthest(range, direction, result)

  pieces = @pieces_within(range)
  proof @goes_past_in_a_piece(pieces, range, direction)
  prove range.covers(range.member())
  var record: Fraction? = none
  for at, piece in pieces {
    invariant (record is none) == (at == 0)
    invariant is_record_of(pieces[..at], direction, record)

    record = direction.further(record, try piece.furthest(direction))
  }

  record
}

// The same for one piece.
fn Piece.furthest(self, direction: Direction) -> Fraction? {
  proved require @interval.is_inhabited()
  claim every height: Rational {
    @goes_past(direction, height) == is_short_of(direction, height, result)
  } by {
    @goes_furthest_at_an_end(direction, height)
  }

  if @line.is_flat() { return @line.intercept }
  end = if @line.slope.is_negative() {
    direction.start_of(@interval)
  } else {
    direction.end_of(@interval)
  }

  @line.value_at(try end.input())
}
