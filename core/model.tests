// A slow model of the questions about a range. It takes its values from the formula itself, and
// asks the table only where the breakpoints are.

import ./formula { Formula }
import ./fraction { Fraction }
import ./interval { Interval }
import ./samples
import ./tables { Extreme, Table }

pub fn ends(range: Interval) -> List<Fraction> {
  [range.low, range.high].filter_map(end => end.input())
}

// The function is straight between the corners, which are the breakpoints and the range's ends.
fn corners(function: Table, range: Interval) -> List<Fraction> {
  function.breakpoints.map(point => point.x) + ends(range)
}

// The greatest value on the range if `side` is 1, or the least if it's -1, and whether it's
// reached. It's none if there's no bound.
pub fn furthest(whole: Formula, function: Table, range: Interval, side: Int) -> (Fraction, Bool)? {
  for (end, far) in [(range.low, -1_000_000_000), (range.high, 1_000_000_000)] {
    trend = whole.value_at(Fraction(2 * far)).compare(whole.value_at(Fraction(far)))
    if end is :unbounded and trend == side { return none }
  }

  var reached = List<Fraction>(), approached = List<Fraction>()
  for corner in corners(function, range) + [Fraction(0)] {
    if range.has(corner) { reached.push(whole.value_at(corner)) }
    for step in [samples.fine_step().neg(), samples.fine_step()] {
      beside = corner.add(step)
      if not range.has(beside) { continue }
      near = whole.value_at(beside)
      reached.push(near)
      approached.push(near.add(near).sub(whole.value_at(beside.add(step))))
    }
  }

  var values = reached + approached
  values.sort_with((a, b) => a.compare(b) == side)
  (values[0], reached.has(values[0]))
}

// An input's loss if `side` is 1, or its excess if it's -1. That's 0 if it has none, and none if
// it's endless.
pub fn distance(
  whole: Formula,
  function: Table,
  range: Interval,
  side: Int,
  x: Fraction,
) -> Fraction? {
  others = if side == 1 {
    Interval { low: range.low, high: :open(x) }
  } else {
    Interval { low: :open(x), high: range.high }
  }

  if not range.has(x) or others.is_empty() { return Fraction(0) }

  (value, _) = try furthest(whole, function, others, side)
  gap = value.sub(whole.value_at(x)).mul(Fraction(side))
  if gap.is_negative() { Fraction(0) } else { gap }
}

// Whether this is the formula's greatest value on the range if `side` is 1, or its least if
// it's -1.
pub fn is_extreme(
  whole: Formula,
  function: Table,
  range: Interval,
  side: Int,
  extreme: Extreme,
) -> Bool {
  (value, is_reached) = furthest(whole, function, range, side) else return extreme is :unbounded
  if not is_reached { return extreme == :approached(value) }

  :reached(given, inputs) = extreme else return false
  given == value
    and lists_just(
      inputs,
      samples.probes(function),
      x => range.has(x) and whole.value_at(x) == value,
    )
}

// Whether the intervals hold just the probes that belong, are in order, and couldn't be joined.
pub fn lists_just(
  intervals: [Interval],
  probes: [Fraction],
  belongs: fn(Fraction) -> Bool,
) -> Bool {
  for at in 1..intervals.size {
    (high, low) = (intervals[at - 1].high, intervals[at].low)
    (some(end), some(start)) = (high.input(), low.input()) else return false
    if end.compare(start) >= 0 and (high != :open(end) or low != high) { return false }
  }

  intervals.all(each => not each.is_empty())
    and probes.all(x => intervals.any(each => each.has(x)) == belongs(x))
}
