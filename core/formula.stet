// The tree of a formula in one variable, and its value at one input.

part printer

import ./fraction { Fraction }

pub type Formula =
  | x
  | number(Fraction)
  | negated(Formula)
  | abs(Formula)
  | sum(List<Formula>)
  | product(List<Formula>)
  | min(Operands)
  | max(Operands)
  // The value of the first branch whose condition holds, or else the last formula.
  | cases(List<Branch>, Formula)

// There's no least or greatest of nothing.
pub type Operands = List<Formula> where it.size > 0

pub data Branch { condition: Condition, value: Formula }

pub type Condition =
  | compare(Formula, Comparison, Formula)
  | all_of(List<Condition>)
  | any_of(List<Condition>)
  | opposite(Condition)

pub table Comparison | symbol: Str {
  less               | "<"
  at_most            | "<="
  equal              | "=="
  not_equal          | "!="
  at_least           | ">="
  greater            | ">"
}

// Whether the comparison holds between two values that `Fraction.compare` puts in this order.
pub fn Comparison.accepts(self, order: Int) -> Bool {
  match self {
    :less => order < 0
    :at_most => order <= 0
    :equal => order == 0
    :not_equal => order != 0
    :at_least => order >= 0
    :greater => order > 0
  }
}

// Works the formula out at one input, with no table. It may be curved.
pub fn Formula.value_at(self, x: Fraction) -> Fraction {
  match self {
    :x => x
    :number(number) => number
    :negated(inner) => inner.value_at(x).neg()
    :abs(inner) => {
      value = inner.value_at(x)
      if value.is_negative() { value.neg() } else { value }
    }
    :sum(terms) => {
      var total = Fraction(0)
      for term in terms { total = total.add(term.value_at(x)) }
      total
    }
    :product(factors) => {
      var total = Fraction(1)
      for factor in factors { total = total.mul(factor.value_at(x)) }
      total
    }
    :min(operands) => extreme_at(operands, :less, x)
    :max(operands) => extreme_at(operands, :greater, x)
    :cases(branches, otherwise) => {
      for branch in branches {
        if branch.condition.holds_at(x) { return branch.value.value_at(x) }
      }

      otherwise.value_at(x)
    }
  }
}

fn extreme_at(operands: Operands, is_better: Comparison, x: Fraction) -> Fraction {
  var best = operands[0].value_at(x)
  for operand in operands[1..] {
    value = operand.value_at(x)
    if is_better.accepts(value.compare(best)) { best = value }
  }

  best
}

pub fn Condition.holds_at(self, x: Fraction) -> Bool {
  match self {
    :compare(left, comparison, right) =>
      comparison.accepts(left.value_at(x).compare(right.value_at(x)))
    :all_of(parts) => parts.all(part => part.holds_at(x))
    :any_of(parts) => parts.any(part => part.holds_at(x))
    :opposite(inner) => not inner.holds_at(x)
  }
}
