// Unbroken ranges of inputs.

import ./fraction { Fraction }
import ./rational { Rational }

// One end of an interval. A closed end belongs to the interval, and an open one doesn't.
pub type Bound = unbounded | open(Fraction) | closed(Fraction)

internal fn Bound.at(take x: Fraction, is_closed: Bool) -> Bound {
  if is_closed { :closed(x) } else { :open(x) }
}

pub data Interval { low: Bound, high: Bound }

pub spec fn Interval.covers(self, x: Rational) -> Bool {
  @low.allows_above(x) and @high.allows_below(x)
}

// How many of the intervals cover x.
pub spec fn covering(intervals: [Interval], x: Rational) -> Int {
  opaque
  intervals.count(each => each.covers(x))
}

// Whether x is inside an interval that starts at this bound and has no end.
internal spec fn Bound.allows_above(self, x: Rational) -> Bool {
  match self {
    :unbounded => true
    :open(low) => low.exact().is_below(x)
    :closed(low) => not x.is_below(low.exact())
  }
}

spec fn Bound.allows_below(self, x: Rational) -> Bool {
  match self {
    :unbounded => true
    :open(high) => x.is_below(high.exact())
    :closed(high) => not high.exact().is_below(x)
  }
}

pub fn Interval.point(x: Fraction) -> Interval { Interval { low: :closed(x), high: :closed(x) } }

pub fn Interval.has(self, x: Fraction) -> Bool {
  claim result == @covers(x.exact())

  is_above_low = match @low {
    :unbounded => true
    :open(low) => low.compare(x) < 0
    :closed(low) => low.compare(x) <= 0
  }

  is_above_low and match @high {
    :unbounded => true
    :open(high) => x.compare(high) < 0
    :closed(high) => x.compare(high) <= 0
  }
}

// Returns the interval's input, if it holds just one.
pub fn Interval.only_input(self) -> Fraction? {
  if @low is :closed(x) and @high == @low { x } else { none }
}

Interval is Shown {
  fn text(self) -> Text {
    if @only_input() is some(x) { return "x == {x}" }

    up_to_high = match @high {
      :unbounded => ""
      :open(high) => "x < {high}"
      :closed(high) => "x <= {high}"
    }

    match (@low, @high) {
      (:unbounded, :unbounded) => "any x"
      (:unbounded, _) => up_to_high
      (:open(low), :unbounded) => "x > {low}"
      (:closed(low), :unbounded) => "x >= {low}"
      (:open(low), _) => "{low} < {up_to_high}"
      (:closed(low), _) => "{low} <= {up_to_high}"
    }
  }
}
