import ./model
import ./samples

test "the cliffs hold the inputs that have a loss or an excess in the model, and give the worst" {
  side = each(1, -1)
  for (whole, function, range) in samples.with_ranges() {
    cliffs = if side == 1 { function.setbacks(range) } else { function.overcharges(range) }
    intervals = cliffs.map(cliff => cliff.interval)
    probes = samples.probes(function) + intervals.flat_map(each => model.ends(each))
    expect model.lists_just(
      intervals,
      probes,
      x => model.distance(whole, function, range, side, x) != Fraction(0),
    )

    // levelling.tests checks that levelling moves each input by the model's loss or excess.
    levelled = function.levelled(range, if side == 1 { :up } else { :down }) else {
      expect cliffs.map(cliff => cliff.worst) == [:unbounded]
      continue
    }

    distance = Formula.abs(:sum([levelled.to_formula(), :negated(whole)]))
    for cliff in cliffs {
      expect model.is_extreme(distance, flatten(distance), cliff.interval, 1, cliff.worst)
    }
  }
}
