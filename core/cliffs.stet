// How far a table's cliffs reach: the inputs that are set back, and those that are overcharged.

part of tables

// An unbroken run of inputs that are all set back, or all overcharged, and their worst loss or
// excess.
pub data Cliff { interval: Interval, worst: Extreme }

Cliff is Shown {
  fn text(self) -> Text { "{@interval} (worst: {@worst})" }
}

// Some smaller input in the range gives a greater value.
pub spec fn Table.is_set_back(self, range: Interval, x: Rational) -> Bool {
  range.covers(x) and any y: Rational {
    range.covers(y) and y.is_below(x) and @meaning(x).is_below(@meaning(y))
  }
}

// Some greater input in the range gives a smaller value.
pub spec fn Table.is_overcharged(self, range: Interval, x: Rational) -> Bool {
  range.covers(x) and any y: Rational {
    range.covers(y) and x.is_below(y) and @meaning(y).is_below(@meaning(x))
  }
}

pub spec fn intervals_of(cliffs: [Cliff]) -> [Interval] { cliffs.map(cliff => cliff.interval) }

// `distance` gives each input's loss, if the direction is up, or its excess if it's down.
internal spec fn Table.has_distances(
  self,
  range: Interval,
  direction: Direction,
  distance: Table,
) -> Bool {
  opaque
  any levelled: Table {
    @levels_to(range, direction, levelled) and every x: Rational {
      distance.meaning(x) == match direction {
        :up => levelled.meaning(x).minus(@meaning(x))
        :down => @meaning(x).minus(levelled.meaning(x))
      }
    }
  }
}

// The cliff's worst is the greatest of its inputs' losses or excesses, or has no bound if those are
// endless.
internal spec fn Table.has_worst(
  self,
  range: Interval,
  direction: Direction,
  cliff: Cliff,
) -> Bool {
  opaque
  if any x: Rational {
    cliff.interval.covers(x) and @is_endless_at(range, direction, x)
  } {
    return cliff.worst is :unbounded
  }

  any distance: Table {
    @has_distances(range, direction, distance)
      and distance.has_extreme(cliff.interval, :up, cliff.worst)
  }
}

// Returns the longest intervals of inputs that are set back, from left to right, each with its
// worst loss.
pub fn Table.setbacks(self, range: Interval) -> List<Cliff> fails EmptyRange {
  claim terminates
  claim never panics except ["deep recursion"]
  claim fails == not range.is_inhabited()
  claim every x: Rational {
    if succeeds {
      covering(intervals_of(result), x) == if @is_set_back(range, x) { 1 } else { 0 }
    }
  }

  claim if succeeds { are_separate(intervals_of(result)) }
  claim if succeeds {
    every cliff in result { @has_worst(range, :up, cliff) }
  }

  if range.is_empty() { fail EmptyRange { range } }
  @cliffs(range, :up)
}

// Returns the longest intervals of inputs that are overcharged, from left to right, each with its
// worst excess.
pub fn Table.overcharges(self, range: Interval) -> List<Cliff> fails EmptyRange {
  claim terminates
  claim never panics except ["deep recursion"]
  claim fails == not range.is_inhabited()
  claim every x: Rational {
    if succeeds {
      covering(intervals_of(result), x) == if @is_overcharged(range, x) { 1 } else { 0 }
    }
  }

  claim if succeeds { are_separate(intervals_of(result)) }
  claim if succeeds {
    every cliff in result { @has_worst(range, :down, cliff) }
  }

  if range.is_empty() { fail EmptyRange { range } }
  @cliffs(range, :down)
}

// An input's loss or excess is how far levelling moves it. If one is endless, they all are.
fn Table.cliffs(self, range: Interval, direction: Direction) -> List<Cliff> {
  proved require range.is_inhabited()
  claim every x: Rational {
    covering(intervals_of(result), x)
      == if range.covers(x) and @goes_past_by(range, direction, x, @meaning(x)) { 1 } else { 0 }
  }

  claim are_separate(intervals_of(result))
  claim every cliff in result { @has_worst(range, direction, cliff) }

  levelled = @levelled(range, direction) else return [Cliff { interval: range, worst: :unbounded }]
  distance = match direction {
    :up => levelled.add(@neg())
    :down => @add(levelled.neg())
  }

  prove @has_distances(range, direction, distance)
  prove every x: Rational {
    (distance.meaning(x).sign() > 0)
      == (range.covers(x) and @goes_past_by(range, direction, x, @meaning(x)))
  } by {
    rational.sign_of_difference(levelled.meaning(x), @meaning(x))
    rational.sign_of_difference(@meaning(x), levelled.meaning(x))
  }

  moved = Region.of(distance, :greater).intervals()
  cliffs = moved.map(each => Cliff { interval: each, worst: distance.extreme(each, :up) })
  prove intervals_of(cliffs) == moved
  cliffs
}
