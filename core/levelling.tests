import ./model
import ./samples

// Levels up if `side` is 1 and down if it's -1, and returns none if that's refused as endless.
fn level(function: Table, range: Interval, side: Int) -> Table? {
  if side == 1 {
    return function.levelled_up(range) catch Endless.loss { none }
  }

  function.levelled_down(range) catch Endless.excess { none }
}

test "levelling moves each input by the model's loss or excess, unless that's endless" {
  side = each(1, -1)
  for (whole, function, range) in samples.with_ranges() {
    probes = samples.probes(function)
    levelled = level(function, range, side) else {
      expect probes.any(x => model.distance(whole, function, range, side, x) is none)
      continue
    }

    for x in probes + levelled.breakpoints.map(point => point.x) {
      expect model.distance(whole, function, range, side, x)
        == levelled.value_at(x).sub(whole.value_at(x)).mul(Fraction(side))
    }

    // It's an ordinary table, with nothing left to level either way.
    expect flatten(levelled.to_formula()) == levelled
    expect level(levelled, range, 1) == levelled and level(levelled, range, -1) == levelled
  }
}
