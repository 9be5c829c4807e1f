// The tree of a formula in one variable, and its value at one input.

part printer

import ./fraction { Fraction }
import ./rational { Rational, greatest_of, least_of, product_of, sum_of }
import ./spacing

pub type Formula =
  | x
  | number(Fraction)
  | negated(Formula)
  | abs(Formula)
  | sum(List<Formula>)
  | product(List<Formula>)
  | min(Operands)
  | max(Operands)
  // The value of the first branch whose condition holds, or else the last formula.
  | cases(List<Branch>, Formula)

// There's no least or greatest of nothing.
pub type Operands = List<Formula> where it.size > 0

pub data Branch { condition: Condition, value: Formula }

pub type Condition =
  | compare(Formula, Comparison, Formula)
  | all_of(List<Condition>)
  | any_of(List<Condition>)
  | opposite(Condition)

pub table Comparison | symbol: Str {
  less               | "<"
  at_most            | "<="
  equal              | "=="
  not_equal          | "!="
  at_least           | ">="
  greater            | ">"
}

// What a comparison means. The code uses `accepts`, so a slip in either one fails a proof.
pub spec fn Comparison.relates(self, left: Rational, right: Rational) -> Bool {
  match self {
    :less => left.is_below(right)
    :at_most => left.is_below(right) or left == right
    :equal => left == right
    :not_equal => left != right
    :at_least => right.is_below(left) or left == right
    :greater => right.is_below(left)
  }
}

// Whether the comparison holds between two values that `Fraction.compare` puts in this order.
pub fn Comparison.accepts(self, order: Int) -> Bool {
  match self {
    :less => order < 0
    :at_most => order <= 0
    :equal => order == 0
    :not_equal => order != 0
    :at_least => order >= 0
    :greater => order > 0
  }
}

// What a formula means. The claims about tables are measured against this.
pub spec fn Formula.meaning(self, x: Rational) -> Rational {
  match self {
    :x => x
    :number(number) => number.exact()
    :negated(inner) => inner.meaning(x).negated()
    :abs(inner) => inner.meaning(x).abs()
    :sum(terms) => sum_of(terms.map(term => term.meaning(x)))
    :product(factors) => product_of(factors.map(factor => factor.meaning(x)))
    :min(operands) => least_of(operands.map(operand => operand.meaning(x)))
    :max(operands) => greatest_of(operands.map(operand => operand.meaning(x)))
    :cases(branches, otherwise) => {
      taken = branches.map(branch => branch.condition.is_met(x)).find(true)
      if taken is some(at) { branches[at].value.meaning(x) } else { otherwise.meaning(x) }
    }
  }
}

pub spec fn Condition.is_met(self, x: Rational) -> Bool {
  match self {
    :compare(left, comparison, right) => comparison.relates(left.meaning(x), right.meaning(x))
    :all_of(parts) => every part in parts { part.is_met(x) }
    :any_of(parts) => any part in parts { part.is_met(x) }
    :opposite(inner) => not inner.is_met(x)
  }
}

// The formula has no conditions, and each of its products is a number times x.
internal spec fn Formula.is_made_of_lines(self) -> Bool {
  match self {
    :x | :number(_) => true
    :negated(inner) | :abs(inner) => inner.is_made_of_lines()
    :sum(parts) => every part in parts { part.is_made_of_lines() }
    :min(parts) | :max(parts) => every part in parts { part.is_made_of_lines() }
    :product(factors) => factors is [:number(_), :x]
    :cases(_, _) => false
  }
}

// How many nodes the tree has, which is what shows that a walk through it ends.
internal spec fn Formula.weight(self) -> Int {
  claim result > 0

  1 + match self {
    :x | :number(_) => 0
    :negated(inner) | :abs(inner) => inner.weight()
    :sum(parts) | :product(parts) => parts.sum(part => part.weight())
    :min(parts) | :max(parts) => parts.sum(part => part.weight())
    :cases(branches, otherwise) => branches.sum(branch => branch.weight()) + otherwise.weight()
  }
}

internal spec fn Branch.weight(self) -> Int {
  claim result > 0

  @condition.weight() + @value.weight()
}

internal spec fn Condition.weight(self) -> Int {
  claim result > 0

  1 + match self {
    :compare(left, _, right) => left.weight() + right.weight()
    :all_of(parts) | :any_of(parts) => parts.sum(part => part.weight())
    :opposite(inner) => inner.weight()
  }
}

// Works the formula out at one input, with no table. It may be curved.
pub fn Formula.value_at(self, x: Fraction) -> Fraction {
  claim result.exact() == @meaning(x.exact())

  match self {
    :x => copy x
    :number(number) => number
    :negated(inner) => inner.value_at(x).neg()
    :abs(inner) => {
      value = inner.value_at(x)
      if value.is_negative() { value.neg() } else { value }
    }
    :sum(terms) => sum_at(terms, x)
    :product(factors) => product_at(factors, x)
    :min(operands) => min_or_max_at(operands, :less, x)
    :max(operands) => min_or_max_at(operands, :greater, x)
    :cases(branches, otherwise) => {
      for at, branch in branches {
        invariant every earlier in branches[..at] { not earlier.condition.is_met(x.exact()) }

        if branch.condition.holds_at(x) { return branch.value.value_at(x) }
      }

      otherwise.value_at(x)
    }
  }
}

fn sum_at(terms: [Formula], x: Fraction) -> Fraction {
  spec values = terms.map(term => term.meaning(x.exact()))
  claim result.exact() == sum_of(values)

  var total = Fraction(0)
  for at, term in terms {
    invariant total.exact() == sum_of(values[..at])

    total = total.add(term.value_at(x))
  }

  total
}

fn product_at(factors: [Formula], x: Fraction) -> Fraction {
  spec values = factors.map(factor => factor.meaning(x.exact()))
  claim result.exact() == product_of(values)

  var total = Fraction(1)
  for at, factor in factors {
    invariant total.exact() == product_of(values[..at])

    total = total.mul(factor.value_at(x))
  }

  total
}

fn min_or_max_at(operands: Operands, is_better: Comparison, x: Fraction) -> Fraction {
  spec values = operands.map(operand => operand.meaning(x.exact()))
  claim if is_better == :less { result.exact() == least_of(values) }
  claim if is_better == :greater { result.exact() == greatest_of(values) }

  var best = operands[0].value_at(x)
  for at in 1..operands.size {
    invariant if is_better == :less { best.exact() == least_of(values[..at]) }
    invariant if is_better == :greater { best.exact() == greatest_of(values[..at]) }

    value = operands[at].value_at(x)
    if is_better.accepts(value.compare(best)) { best = value }
  }

  best
}

pub fn Condition.holds_at(self, x: Fraction) -> Bool {
  claim result == @is_met(x.exact())

  match self {
    :compare(left, comparison, right) =>
      comparison.accepts(left.value_at(x).compare(right.value_at(x)))
    :all_of(parts) => parts.all(part => part.holds_at(x))
    :any_of(parts) => parts.any(part => part.holds_at(x))
    :opposite(inner) => not inner.holds_at(x)
  }
}
