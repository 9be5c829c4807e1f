// Unbroken ranges of inputs.

import ./fraction { Fraction }
import ./rational { Rational, above, below, between, integer }

// One end of an interval. A closed end belongs to the interval, and an open one doesn't.
pub type Bound = unbounded | open(Fraction) | closed(Fraction)

internal fn Bound.at(take x: Fraction, is_closed: Bool) -> Bound {
  if is_closed { :closed(x) } else { :open(x) }
}

// The input that the bound is at.
internal fn Bound.input(self) -> Fraction? {
  match self {
    :unbounded => none
    :open(x) | :closed(x) => x
  }
}

pub data Interval { low: Bound, high: Bound }

pub spec fn Interval.covers(self, x: Rational) -> Bool {
  @low.allows_above(x) and @high.allows_below(x)
}

// How many of the intervals cover x.
pub spec fn covering(intervals: [Interval], x: Rational) -> Int {
  opaque
  intervals.count(each => each.covers(x))
}

// Whether x is inside an interval that starts at this bound and has no end.
internal spec fn Bound.allows_above(self, x: Rational) -> Bool {
  match self {
    :unbounded => true
    :open(low) => low.exact().is_below(x)
    :closed(low) => not x.is_below(low.exact())
  }
}

internal spec fn Bound.allows_below(self, x: Rational) -> Bool {
  match self {
    :unbounded => true
    :open(high) => x.is_below(high.exact())
    :closed(high) => not high.exact().is_below(x)
  }
}

// The input that the bound is at.
internal spec fn Bound.place(self) -> Rational? {
  match self {
    :unbounded => none
    :open(x) | :closed(x) => x.exact()
  }
}

// The interval holds more than one input.
pub spec fn Interval.is_stretch(self) -> Bool {
  if @low.place() is some(low) and @high.place() is some(high) { low.is_below(high) } else { true }
}

// The interval holds at least one input.
pub spec fn Interval.is_inhabited(self) -> Bool {
  @is_stretch() or (@low is :closed(_) and @high == @low)
}

// All of this interval is to the left of all of the other.
pub spec fn Interval.precedes(self, other: Interval) -> Bool {
  end = @high.place() else return false
  start = other.low.place() else return false
  end.is_below(start) or (end == start and (@high is :open(_) or other.low is :open(_)))
}

// It precedes the other, and some input lies between them, so the two couldn't be joined.
pub spec fn Interval.stops_short_of(self, other: Interval) -> Bool {
  end = @high.place() else return false
  start = other.low.place() else return false
  end.is_below(start) or (end == start and @high is :open(_) and other.low is :open(_))
}

// The intervals run from left to right, and no two overlap.
pub spec fn are_disjoint(intervals: [Interval]) -> Bool {
  every j, later in intervals {
    every i in 0..j { intervals[i].precedes(later) }
  }
}

// The intervals run from left to right, none is empty, and no two could be joined.
pub spec fn are_separate(intervals: [Interval]) -> Bool {
  every j, later in intervals {
    later.is_inhabited() and every i in 0..j { intervals[i].stops_short_of(later) }
  }
}

// x is in the interval, and isn't one of its ends.
internal spec fn Interval.surrounds(self, x: Rational) -> Bool {
  (if @low.place() is some(low) { low.is_below(x) } else { true })
    and (if @high.place() is some(high) { x.is_below(high) } else { true })
}

// Some input inside a stretch, and others on each side of one, for a proof that needs them.
internal spec fn Interval.sample(self) -> Rational {
  opaque

  require @is_stretch()
  claim @surrounds(result)

  match (@low.place(), @high.place()) {
    (some(low), some(high)) => between(low, high)
    (some(low), none) => above(low)
    (none, some(high)) => below(high)
    (none, none) => integer(0)
  }
}

internal spec fn Interval.sample_above(self, x: Rational) -> Rational {
  opaque

  require @surrounds(x)
  claim @surrounds(result) and x.is_below(result)

  if @high.place() is some(high) { between(x, high) } else { above(x) }
}

internal spec fn Interval.sample_below(self, x: Rational) -> Rational {
  opaque

  require @surrounds(x)
  claim @surrounds(result) and result.is_below(x)

  if @low.place() is some(low) { between(low, x) } else { below(x) }
}

internal spec fn Interval.member(self) -> Rational {
  opaque

  require @is_inhabited()
  claim @covers(result)

  if @is_stretch() { @sample() } else { @low.place() else integer(0) }
}

pub fn Interval.point(x: Fraction) -> Interval { Interval { low: :closed(x), high: :closed(x) } }

pub fn Interval.has(self, x: Fraction) -> Bool {
  claim result == @covers(x.exact())

  is_above_low = match @low {
    :unbounded => true
    :open(low) => low.compare(x) < 0
    :closed(low) => low.compare(x) <= 0
  }

  is_above_low and match @high {
    :unbounded => true
    :open(high) => x.compare(high) < 0
    :closed(high) => x.compare(high) <= 0
  }
}

// Returns the interval's input, if it holds just one.
pub fn Interval.only_input(self) -> Fraction? {
  claim (result is not none) == (@is_inhabited() and not @is_stretch())
  claim if result is some(x) { @covers(x.exact()) }

  if @low is :closed(x) and @high == @low { x } else { none }
}

internal fn Interval.is_empty(self) -> Bool {
  claim result == not @is_inhabited()

  low = @low.input() else return false
  high = @high.input() else return false
  low.compare(high) >= 0 and @only_input() is none
}

// The inputs that are in both intervals. There may be none.
internal fn Interval.intersection(self, other: Interval) -> Interval {
  claim every x: Rational { result.covers(x) == (@covers(x) and other.covers(x)) }

  Interval { low: tighter(@low, other.low, 1), high: tighter(@high, other.high, -1) }
}

// The bound that lets fewer inputs in. `inward` is 1 for two low bounds, and -1 for two high ones.
fn tighter(first: Bound, second: Bound, inward: Int) -> Bound {
  a = first.input() else return second
  b = second.input() else return first
  order = a.compare(b)
  if order == inward or (order == 0 and first is :open(_)) { first } else { second }
}

Interval is Shown {
  fn text(self) -> Text {
    if @only_input() is some(x) { return "x == {x}" }

    up_to_high = match @high {
      :unbounded => ""
      :open(high) => "x < {high}"
      :closed(high) => "x <= {high}"
    }

    match (@low, @high) {
      (:unbounded, :unbounded) => "any x"
      (:unbounded, _) => up_to_high
      (:open(low), :unbounded) => "x > {low}"
      (:closed(low), :unbounded) => "x >= {low}"
      (:open(low), _) => "{low} < {up_to_high}"
      (:closed(low), _) => "{low} <= {up_to_high}"
    }
  }
}
