// How far a table's cliffs reach: the inputs that are set back, and those that are overcharged.

part of tables

// An unbroken run of inputs that are all set back, or all overcharged, and their worst loss or
// excess.
pub data Cliff { interval: Interval, worst: Extreme }

Cliff is Shown {
  fn text(self) -> Text { "{@interval} (worst: {@worst})" }
}

// Returns the longest intervals of inputs for which a smaller input in the range gives a greater
// value, from left to right, each with its worst loss.
pub fn Table.setbacks(self, range: Interval) -> List<Cliff> fails EmptyRange {
  if range.is_empty() { fail EmptyRange { range } }
  @cliffs(range, :up)
}

// Returns the longest intervals of inputs for which a greater input in the range gives a smaller
// value, from left to right, each with its worst excess.
pub fn Table.overcharges(self, range: Interval) -> List<Cliff> fails EmptyRange {
  if range.is_empty() { fail EmptyRange { range } }
  @cliffs(range, :down)
}

// An input's loss or excess is how far levelling moves it. If one is endless, they all are.
fn Table.cliffs(self, range: Interval, direction: Direction) -> List<Cliff> {
  proved require range.is_inhabited()

  levelled = @levelled(range, direction) else return [Cliff { interval: range, worst: :unbounded }]
  distance = match direction {
    :up => levelled.add(@neg())
    :down => @add(levelled.neg())
  }

  moved = Region.of(distance, :greater).intervals()
  moved.map(each => Cliff { interval: each, worst: distance.extreme(each, :up) })
}
