// Asks each question of tables with 50,000 cliffs. A quadratic step would take hours.

import piecewise { Cliff, Fraction, Interval, Table }
import ./helpers { table_for }

const count = 50_000

// It's x, less `drop` for each whole number from 1 to `count` that x has come to.
fn sawtooth(drop: Str) -> Table {
  drops = List.filled_by(count, i => " - (if x >= {i + 1} then {drop} else 0)")
  table_for("x" + drops.join(""))
}

fn from_zero() -> Interval { Interval { low: :closed(Fraction(0)), high: :unbounded } }

fn has_a_setback_at_each_drop() -> Bool {
  (function, half) = (sawtooth("0.5"), Fraction(1, 2))
  drops = List.filled_by(count, i => Fraction(i + 1))
  setbacks = drops.map(x => Cliff {
    interval: Interval { low: :closed(x), high: :open(x.add(half)) },
    worst: :reached(half, [Interval.point(x)]),
  })

  overcharges = drops.map(x => Cliff {
    interval: Interval { low: :open(x.sub(half)), high: :open(x) },
    worst: :approached(half),
  })

  function.setbacks(from_zero()) == setbacks
    and function.overcharges(from_zero()) == overcharges
    and function.levelled_up(from_zero()).flat_stretches().size == count
    and function.levelled_down(from_zero()).flat_stretches().size == count
    and function.greatest(from_zero()) == :unbounded
}

// Each tooth falls all the way back, so they make one setback, with its worst at every drop.
fn has_one_long_setback() -> Bool {
  function = sawtooth("1")
  lowest = List.filled_by(count + 1, i => Interval.point(Fraction(i)))
  setback = Cliff {
    interval: Interval { low: :closed(Fraction(1)), high: :open(Fraction(count + 1)) },
    worst: :reached(Fraction(1), copy lowest[1..]),
  }

  function.setbacks(from_zero()) == [setback]
    and function.least(from_zero()) == :reached(Fraction(0), lowest)
    and function.greatest(setback.interval) == :approached(Fraction(1))
}

fn main() -> u8 {
  if has_a_setback_at_each_drop() and has_one_long_setback() { 0 } else { 1 }
}
