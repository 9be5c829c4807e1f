// Random formulas for tests. They use few numbers, so that thresholds and crossings often coincide.

import random { Rng }
import ./flatten { flatten }
import ./formula { Branch, Comparison, Condition, Formula }
import ./fraction { Fraction }
import ./interval { Bound, Interval }
import ./tables { Table }

// A formula that's sure to be straight.
pub fn straight_formula(seed: Int) -> Formula {
  var maker = Maker { rng: random.new(seed), may_curve: false }
  maker.formula(4)
}

// A formula whose products may have any factors.
pub fn any_formula(seed: Int) -> Formula {
  var maker = Maker { rng: random.new(seed), may_curve: true }
  maker.formula(4)
}

// A chain of short pieces, with many jumps, ties and single inputs that are off their neighbors'
// lines.
pub fn jagged_formula(seed: Int) -> Formula {
  var maker = Maker { rng: random.new(seed), may_curve: false }
  var branches = List<Branch>()
  for threshold in -3..=3 {
    for comparison in [Comparison.less, Comparison.at_most] {
      if maker.rng.chance(0.6) { continue }
      condition = Condition.compare(:x, comparison, :number(Fraction(threshold)))
      branches.push(Branch { condition, value: maker.line() })
    }
  }

  :cases(branches, maker.line())
}

// A range that isn't empty. Its ends are often on a breakpoint of the formulas above.
pub fn range(seed: Int) -> Interval {
  // A formula with the same seed shouldn't get the same numbers.
  var maker = Maker { rng: random.new(-1 - seed), may_curve: false }
  (a, b) = (maker.rng.below(15) - 7, maker.rng.below(15) - 7)
  if a == b { return Interval.point(Fraction(a, 2)) }
  Interval { low: maker.bound(Fraction(min(a, b), 2)), high: maker.bound(Fraction(max(a, b), 2)) }
}

// Formulas to ask about a range, each with its table and the range. A test that calls this runs
// once for jagged formulas, and once for those of any straight kind.
pub fn with_ranges() -> List<(Formula, Table, Interval)> {
  is_jagged = each(true, false)
  var cases = List<(Formula, Table, Interval)>()
  for seed in 0..300 {
    whole = if is_jagged { jagged_formula(seed) } else { straight_formula(seed) }
    cases.push((whole, flatten(whole), range(seed)))
  }

  cases
}

type Maker { rng: Rng, may_curve: Bool }

fn Maker.number(edit self) -> Formula {
  :number(Fraction(@rng.below(7) - 3, if @rng.chance(0.8) { 1 } else { 2 + @rng.below(2) }))
}

fn Maker.line(edit self) -> Formula {
  :sum([:product([:number(Fraction(@rng.below(3) - 1)), :x]), @number()])
}

fn Maker.bound(edit self, x: Fraction) -> Bound {
  if @rng.chance(0.3) { :unbounded } else { Bound.at(x, @rng.chance(0.5)) }
}

fn Maker.formula(edit self, depth: Int) -> Formula {
  if depth == 0 or @rng.chance(0.1) {
    return if @rng.chance(0.6) { :x } else { @number() }
  }

  match @rng.below(8) {
    0 => :negated(@formula(depth - 1))
    1 => :abs(@formula(depth - 1))
    2 => :sum(@formulas(@rng.below(4), depth - 1))
    3 => :min(@formulas(1 + @rng.below(3), depth - 1))
    4 => :max(@formulas(1 + @rng.below(3), depth - 1))
    5 => @product(depth - 1)
    else => {
      var branches = List<Branch>()
      for _ in 0..@rng.below(4) {
        branches.push(Branch { condition: @condition(depth - 1), value: @formula(depth - 1) })
      }

      :cases(branches, @formula(depth - 1))
    }
  }
}

fn Maker.formulas(edit self, count: Int, depth: Int) -> List<Formula> {
  var formulas = List<Formula>()
  for _ in 0..count { formulas.push(@formula(depth)) }
  formulas
}

fn Maker.product(edit self, depth: Int) -> Formula {
  if @may_curve { return :product(@formulas(@rng.below(4), depth)) }

  step = Formula.cases([Branch { condition: @condition(depth), value: @number() }], @number())
  var factors: List<Formula> = [@formula(depth), if @rng.chance(0.5) { step } else { @number() }]
  @rng.shuffle(edit factors)
  :product(factors)
}

fn Maker.condition(edit self, depth: Int) -> Condition {
  comparison = Comparison.all[@rng.below(Comparison.all.size)]
  if depth == 0 or @rng.chance(0.4) { return :compare(:x, comparison, @number()) }

  match @rng.below(5) {
    0 => :all_of(@conditions(depth - 1))
    1 => :any_of(@conditions(depth - 1))
    2 => :opposite(@condition(depth - 1))
    else => :compare(@formula(depth - 1), comparison, @formula(depth - 1))
  }
}

fn Maker.conditions(edit self, depth: Int) -> List<Condition> {
  var conditions = List<Condition>()
  for _ in 0..@rng.below(4) { conditions.push(@condition(depth)) }
  conditions
}

// Every sixth from -4 to 4, which has each of the numbers above.
pub fn grid() -> List<Fraction> { List.filled_by(49, i => Fraction(i - 24, 6)) }

// How far a probe is from its breakpoint. The breakpoints, the grid and the ranges' ends all have
// denominators below 100,000, so any two that differ are more than 100 of these steps apart.
pub fn probe_step() -> Fraction { Fraction(1, 1_000_000_000_000) }

// The step by which a model finds the line beside an input. That input may be a probe, so this has
// to be finer, or two steps could reach the probe's breakpoint.
pub fn fine_step() -> Fraction { probe_step().mul(Fraction(1, 1000)) }

// The grid, two far inputs, and each breakpoint with inputs on both sides of it, in order. Between
// two breakpoints there are always at least two of them.
pub fn probes(function: Table) -> List<Fraction> {
  var inputs = grid() + [Fraction(Int.min_value()), Fraction(Int.max_value())]
  for point in function.breakpoints {
    expect point.x.denominator.to_int() is some(denominator) and denominator < 100_000
    inputs.extend([point.x.sub(probe_step()), point.x, point.x.add(probe_step())])
  }

  inputs.sort_with((a, b) => a.compare(b) < 0)
  inputs.dedup()
  inputs
}
