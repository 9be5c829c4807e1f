import ./samples
import /test/helpers { table_for }

test "a breakpoint goes with the piece that it's on, and with the right one if it's on both" {
  (text, rows) = each(
    ("7", "any x: 7"),
    ("abs(x)", "x < 0: -x\nx >= 0: x"),
    ("if x <= 1 then 0 else x", "x <= 1: 0\nx > 1: x"),
    ("if x == 1 then 5 else x", "x < 1: x\nx == 1: 5\nx > 1: x"),
  )

  expect "{table_for(text)}" == rows
}

test "each input is in exactly one piece, which gives the formula's value" {
  for seed in 0..500 {
    whole = samples.straight_formula(seed)
    function = flatten(whole)
    (pieces, probes) = (function.pieces(), samples.probes(function))
    for x in probes {
      [only] = pieces.filter(each => each.interval.has(x)) else panic("{x} isn't in just one piece")
      expect only.line.value_at(x) == whole.value_at(x)
    }

    for each in pieces { expect probes.any(x => each.interval.has(x)) }
    for at in 1..pieces.size { expect pieces[at - 1].line != pieces[at].line }
  }
}
