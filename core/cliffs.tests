import ./model
import ./samples

test "the cliffs hold the inputs that have a loss or an excess in the model, and give the worst" {
  (is_jagged, side) = (each(true, false), each(1, -1))
  for seed in 0..300 {
    whole = if is_jagged { samples.jagged_formula(seed) } else { samples.straight_formula(seed) }
    (function, range) = (flatten(whole), samples.range(seed))
    cliffs = if side == 1 { function.setbacks(range) } else { function.overcharges(range) }
    intervals = cliffs.map(cliff => cliff.interval)
    probes = samples.probes(function) + intervals.flat_map(each => model.ends(each))
    expect model.lists_just(
      intervals,
      probes,
      x => model.distance(whole, function, range, side, x) != Fraction(0),
    )

    // levelling.tests checks that levelling moves each input by the model's loss or excess.
    levelled = function.levelled(range, if side == 1 { :up } else { :down }) else {
      expect cliffs.map(cliff => cliff.worst) == [:unbounded]
      continue
    }

    distance = Formula.abs(:sum([levelled.to_formula(), :negated(whole)]))
    for cliff in cliffs {
      expect model.is_extreme(distance, flatten(distance), cliff.interval, 1, cliff.worst)
    }
  }
}
