import ./samples
import /test/helpers { table_for }

test "a jump has the values below, on and above its input" {
  (text, jumps) = each(
    ("abs(x)", "[]"),
    ("if x < 2 then x else 5", "[at 2: 2 just below, 5 there, 5 just above]"),
    ("if x <= 2 then x else 5", "[at 2: 2 just below, 2 there, 5 just above]"),
    ("if x == 2 then 0 else x", "[at 2: 2 just below, 0 there, 2 just above]"),
  )

  expect "{table_for(text).jumps()}" == jumps
}

test "a flat stretch includes each end that gives its value" {
  (text, stretches) = each(
    ("3", "[any x]"),
    ("min(max(x, 0), 5)", "[x <= 0, x >= 5]"),
    ("if x <= 1 then 0 else 1", "[x <= 1, x > 1]"),
    ("if x == 1 then 5 else 0", "[x < 1, x > 1]"),
    ("if x == 1 then 5 else x", "[]"),
  )

  expect "{table_for(text).flat_stretches()}" == stretches
}

test "a falling stretch runs through bends and drops, and ends at any rise" {
  (text, stretches) = each(
    ("abs(x)", "[x <= 0]"),
    ("min(-x, -2 * x)", "[any x]"),
    ("if x < 0 then -x else -x - 1", "[any x]"),
    ("if x < 0 then -x else 1 - x", "[x < 0, x >= 0]"),
    ("if x == 0 then -1 else -x", "[x <= 0, x > 0]"),
    ("if x < 0 then x else x - 1", "[]"),
  )

  expect "{table_for(text).falling_stretches()}" == stretches
}

test "a drop at a single input counts as falling" {
  expect table_for("if x < 0 then 0 else x + 1").never_falls()
  expect not table_for("if x < 0 then x else x - 1").never_falls()
  expect not table_for("if x == 0 then 1 else x").never_falls()
}

test "a jump drops if the value goes down on the way in or on the way out" {
  (text, drops) = each(
    ("if x < 0 then 0 else 1", false),
    ("if x <= 0 then 0 else 1", false),
    ("if x < 0 then 1 else 0", true),
    ("if x <= 0 then 1 else 0", true),
    ("if x < 0 then 0 else if x == 0 then 2 else 1", true),
  )

  expect table_for(text).jumps().map(jump => jump.drops()) == [drops]
}

// The models below look only at the formula's own values, at the probes.

// What the formula nears from one side, worked out from two inputs on that side.
fn limit(whole: Formula, x: Fraction, side: Int) -> Fraction {
  step = samples.fine_step().mul(Fraction(side))
  near = whole.value_at(x.add(step))
  near.add(near).sub(whole.value_at(x.add(step).add(step)))
}

test "the jumps are the inputs where the formula leaves its limits" {
  for seed in 0..300 {
    whole = samples.straight_formula(seed)
    function = flatten(whole)
    expected = samples.probes(function)
      .map(x => Jump {
        x,
        from_left: limit(whole, x, -1),
        value: whole.value_at(x),
        from_right: limit(whole, x, 1),
      })
      .filter(each => each.from_left != each.value or each.from_right != each.value)
    expect function.jumps() == expected
  }
}

// The longest runs of probes in which each value compares with the one before in this way, and
// doesn't get there by a jump alone.
fn runs(whole: Formula, function: Table, order: Int) -> List<List<Fraction>> {
  probes = samples.probes(function)
  var found = List<List<Fraction>>(), run = List<Fraction>()
  for at, x in probes {
    goes_on = at > 0
      and whole.value_at(x).compare(whole.value_at(probes[at - 1])) == order
      and moves_between(whole, x, probes[at - 1], order)
    if not goes_on { found.push(replace(edit run, [])) }
    run.push(x)
  }

  (found + [run]).filter(each => each.size > 1)
}

// Whether the formula moves in this way halfway between two neighboring probes.
fn moves_between(whole: Formula, x: Fraction, before: Fraction, order: Int) -> Bool {
  middle = x.add(before).mul(Fraction(1, 2))
  next = middle.add(samples.fine_step())
  whole.value_at(next).compare(whole.value_at(middle)) == order
}

test "the stretches are the longest runs on which the formula is flat or falls" {
  for seed in 0..300 {
    whole = samples.straight_formula(seed)
    function = flatten(whole)
    probes = samples.probes(function)
    for (stretches, order) in [(function.flat_stretches(), 0), (function.falling_stretches(), -1)] {
      expect stretches.map(stretch => probes.filter(x => stretch.has(x)))
        == runs(whole, function, order)
    }

    values = probes.map(x => whole.value_at(x))
    expect function.never_falls()
      == every at in 1..values.size { values[at - 1].compare(values[at]) <= 0 }
  }
}
