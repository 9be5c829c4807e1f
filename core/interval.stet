// Unbroken ranges of inputs.

import ./fraction { Fraction }

// One end of an interval. A closed end belongs to the interval, and an open one doesn't.
pub type Bound = unbounded | open(Fraction) | closed(Fraction)

pub data Interval { low: Bound, high: Bound }

pub fn Interval.point(x: Fraction) -> Interval { Interval { low: :closed(x), high: :closed(x) } }

pub fn Interval.has(self, x: Fraction) -> Bool {
  is_above_low = match @low {
    :unbounded => true
    :open(low) => low.compare(x) < 0
    :closed(low) => low.compare(x) <= 0
  }

  is_above_low and match @high {
    :unbounded => true
    :open(high) => x.compare(high) < 0
    :closed(high) => x.compare(high) <= 0
  }
}

// Returns the interval's input, if it holds just one.
pub fn Interval.only_input(self) -> Fraction? {
  if @low is :closed(x) and @high == @low { x } else { none }
}

Interval is Shown {
  fn text(self) -> Text {
    if @only_input() is some(x) { return "x == {x}" }

    up_to_high = match @high {
      :unbounded => ""
      :open(high) => "x < {high}"
      :closed(high) => "x <= {high}"
    }

    match (@low, @high) {
      (:unbounded, :unbounded) => "any x"
      (:unbounded, _) => up_to_high
      (:open(low), :unbounded) => "x > {low}"
      (:closed(low), :unbounded) => "x >= {low}"
      (:open(low), _) => "{low} < {up_to_high}"
      (:closed(low), _) => "{low} <= {up_to_high}"
    }
  }
}
