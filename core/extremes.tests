import ./model
import ./samples

test "the least and the greatest value are the model's" {
  is_jagged = each(true, false)
  for seed in 0..300 {
    whole = if is_jagged { samples.jagged_formula(seed) } else { samples.straight_formula(seed) }
    (function, range) = (flatten(whole), samples.range(seed))
    expect model.is_extreme(whole, function, range, -1, function.least(range))
    expect model.is_extreme(whole, function, range, 1, function.greatest(range))
  }
}
