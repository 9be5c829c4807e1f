import ./model
import ./samples

test "the least and the greatest value are the model's" {
  for (whole, function, range) in samples.with_ranges() {
    expect model.is_extreme(whole, function, range, -1, function.least(range))
    expect model.is_extreme(whole, function, range, 1, function.greatest(range))
  }
}
