import ./samples

test "a section, and the pieces within a range, give the formula's values there" {
  for seed in 0..300 {
    (whole, range) = (samples.jagged_formula(seed), samples.range(seed))
    function = flatten(whole)
    (section, pieces) = (function.section(range), function.pieces_within(range))
    for x in samples.probes(function) {
      values = pieces.filter(piece => piece.interval.has(x)).map(piece => piece.line.value_at(x))
      if range.has(x) {
        expect values == [whole.value_at(x)] and section.value_at(x) == whole.value_at(x)
      } else {
        expect values.is_empty()
      }
    }
  }
}

test "solving within a range finds just the inputs there that give the target" {
  for seed in 0..300 {
    (whole, range) = (samples.jagged_formula(seed), samples.range(seed))
    function = flatten(whole)
    target = Fraction(seed % 5 - 2)
    solutions = function.solve_within(range, target)
    for x in samples.probes(function) {
      expected = if range.has(x) and whole.value_at(x) == target { 1 } else { 0 }
      expect solutions.count(solution => solution.has(x)) == expected
    }
  }
}
