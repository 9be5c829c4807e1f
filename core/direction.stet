// Up or down, for the questions that come in mirrored pairs.

import ./fraction { Fraction }
import ./interval { Bound, Interval }
import ./rational { Rational }

// A direction orders both inputs and values.
internal type Direction = up | down

// Going this way, we come to `first` before `second`.
internal spec fn Direction.precedes(self, first: Rational, second: Rational) -> Bool {
  match self {
    :up => first.is_below(second)
    :down => second.is_below(first)
  }
}

// The value that's further this way. There's no record until a first value has been seen.
internal fn Direction.further(self, record: Fraction?, take value: Fraction) -> Fraction {
  best = record else return value
  is_further = match self {
    :up => value.compare(best) > 0
    :down => value.compare(best) < 0
  }

  if is_further { value } else { best }
}

// Where we enter an interval when we go this way, and where we leave it.
internal fn Direction.start_of(self, covered: Interval) -> read Bound {
  match self {
    :up => covered.low
    :down => covered.high
  }
}

internal fn Direction.end_of(self, covered: Interval) -> read Bound {
  match self {
    :up => covered.high
    :down => covered.low
  }
}
