// Works upward through a formula, and makes each part's table from those of its own parts.

part refusal, refusal_lemmas

import ./chain { Chain }
import ./formula { Branch, Condition, Formula }
import ./fraction { Fraction }
import ./interval { Interval }
import ./joins { absolute, join_all, values_at }
import ./line { Line }
import ./products { product }
import ./rational { Rational, product_of }
import ./region { Region }
import ./scope { Scope }
import ./tables { Curve, Table }

pub fn flatten(root: Formula) -> Table fails Curved {
  claim every x: Rational {
    if succeeds { result.meaning(x) == root.meaning(x) }
  }

  claim if fails Curved(curved) { curved.is_true_of(root) }

  claim every curved: Curved {
    if curved.is_true_of(root) { fails }
  }

  claim if root.is_made_of_lines() { succeeds } by {
    if root.is_made_of_lines() and fails Curved(curved) { curved.is_not_in_lines(root) }
  }

  table_of(root, :everywhere)
}

// `used` is the inputs at which the branches above this part lead to it. A curve anywhere else
// does no harm, and the table may have any value there.
fn table_of(node: Formula, used: Scope) -> Table fails Curved {
  decreases (node.weight(), 0)
  claim terminates
  claim every x: Rational {
    if succeeds and used.has(x) { result.meaning(x) == node.meaning(x) }
  }

  claim if fails Curved(curved) {
    curved.is_in(:formula(node)) and used.has_all(curved.stretch)
  }

  claim every curved: Curved {
    if curved.is_in(:formula(node)) and used.has_all(curved.stretch) { fails }
  }

  match node {
    :x => Table.straight(Line { slope: Fraction(1), intercept: Fraction(0) })
    :number(number) => Table.constant(number)
    :negated(inner) => table_under(:inner, inner, used).neg()
    :abs(inner) => absolute(table_under(:inner, inner, used))
    :sum(terms) => join_all(:sum, tables_of(terms, used))
    :min(operands) => join_all(:min, tables_of(operands, used))
    :max(operands) => join_all(:max, tables_of(operands, used))
    :product(factors) => table_of_product(factors, tables_of(factors, used), used)
    :cases(branches, otherwise) => table_of_cases(branches, otherwise, used)
  }
}

// This and the other small steps of the recursion are inline, which halves the stack that a level
// takes in JavaScript and Wasm. The deepest text would otherwise leave little for the caller.
inline fn table_under(step: Step, node: Formula, used: Scope) -> Table fails Curved {
  decreases (node.weight(), 1)
  claim terminates
  claim every x: Rational {
    if succeeds and used.has(x) { result.meaning(x) == node.meaning(x) }
  }

  claim if fails Curved(curved) {
    curved.is_under(step, :formula(node)) and used.has_all(curved.stretch)
  }

  claim every curved: Curved {
    if curved.is_under(step, :formula(node)) and used.has_all(curved.stretch) { fails }
  }

  // allow(deep-input): it goes as deep as the caller's tree, and `parse` limits that for text.
  table_of(node, used) catch curved { fail curved.under(step) }
}

inline fn tables_of(operands: [Formula], used: Scope) -> List<Table> fails Curved {
  decreases (operands.sum(operand => operand.weight()), 2)
  claim if succeeds { result.size == operands.size }
  claim every x: Rational {
    if succeeds and used.has(x) {
      values_at(result, x) == operands.map(operand => operand.meaning(x))
    }
  }

  claim if fails Curved(curved) {
    curved.is_in_operand(operands) and used.has_all(curved.stretch)
  }

  claim every curved: Curved {
    if curved.is_in_operand(operands) and used.has_all(curved.stretch) { fails }
  }

  var functions = List<Table>()
  for at, operand in operands { functions.push(table_under(:operand(at), operand, used)) }

  functions
}

fn table_of_product(factors: List<Formula>, functions: [Table], used: Scope) -> Table fails Curved {
  spec node = Formula.product(factors)
  proved require every x: Rational {
    if used.has(x) {
      values_at(functions, x) == factors.map(factor => factor.meaning(x))
    }
  }

  claim every x: Rational {
    if succeeds and used.has(x) { result.meaning(x) == node.meaning(x) }
  }

  claim if fails Curved(curved) {
    curved.path.is_empty()
      and curved.product == node
      and is_curved_product(node, curved.stretch)
      and used.has_all(curved.stretch)
  }

  claim every stretch: Interval {
    if is_curved_product(node, stretch) and used.has_all(stretch) { fails }
  } by {
    if succeeds { has_no_table(node, stretch, result) }
  }

  prove every x: Rational {
    if used.has(x) { node.meaning(x) == product_of(values_at(functions, x)) }
  }

  product(functions, used) catch Curve(curve) {
    fail Curved { path: [], product: :product(factors), stretch: curve.stretch }
  }
}

fn table_of_cases(branches: [Branch], otherwise: Formula, used: Scope) -> Table fails Curved {
  decreases (branches.sum(branch => branch.weight()) + otherwise.weight(), 2)
  claim every x: Rational {
    if succeeds and used.has(x) {
      result.meaning(x)
        == if branches.map(branch => branch.condition.is_met(x)).find(true) is some(at) {
          branches[at].value.meaning(x)
        } else {
          otherwise.meaning(x)
        }
    }
  }

  claim if fails Curved(curved) {
    curved.is_in_cases(branches, otherwise) and used.has_all(curved.stretch)
  }

  claim every curved: Curved {
    if curved.is_in_cases(branches, otherwise) and used.has_all(curved.stretch) { fails }
  }

  // This is a loop so that a long chain takes no more stack than a short one.
  var chain = Chain()
  for at, branch in branches {
    invariant every x: Rational {
      if used.has(x) { (chain.taken(x) is none) == skips(branches, at, x) }
    }

    invariant every x: Rational {
      every done in 0..at {
        if used.has(x) and skips(branches, done, x) and branches[done].condition.is_met(x) {
          chain.taken(x) == branches[done].value.meaning(x)
        }
      }
    }

    invariant every curved: Curved {
      not (curved.is_in_chain(branches, at) and used.has_all(curved.stretch))
    }

    reached = used.past(chain)
    holds = region_under(:condition(at), branch.condition, reached)
    value = table_under(:value(at), branch.value, reached.narrowed(holds))
    chain.add(holds, value)
  }

  chain.or_else(table_under(:otherwise, otherwise, used.past(chain)))
}

// The inputs at which a condition holds. As with a table, that's only sure within `used`.
fn region_of(condition: Condition, used: Scope) -> Region fails Curved {
  decreases (condition.weight(), 0)
  claim every x: Rational {
    if succeeds and used.has(x) { result.has(x) == condition.is_met(x) }
  }

  claim if fails Curved(curved) {
    curved.is_in(:condition(condition)) and used.has_all(curved.stretch)
  }

  claim every curved: Curved {
    if curved.is_in(:condition(condition)) and used.has_all(curved.stretch) { fails }
  }

  match condition {
    :compare(left, comparison, right) =>
      Region.comparing(table_under(:left, left, used), comparison, table_under(:right, right, used))
    :all_of(parts) => Region.common(regions_of(parts, used))
    :any_of(parts) => Region.union(regions_of(parts, used))
    :opposite(inner) => region_under(:inner, inner, used).complement()
  }
}

inline fn region_under(step: Step, condition: Condition, used: Scope) -> Region fails Curved {
  decreases (condition.weight(), 1)
  claim every x: Rational {
    if succeeds and used.has(x) { result.has(x) == condition.is_met(x) }
  }

  claim if fails Curved(curved) {
    curved.is_under(step, :condition(condition)) and used.has_all(curved.stretch)
  }

  claim every curved: Curved {
    if curved.is_under(step, :condition(condition)) and used.has_all(curved.stretch) { fails }
  }

  region_of(condition, used) catch curved { fail curved.under(step) }
}

inline fn regions_of(parts: [Condition], used: Scope) -> List<Region> fails Curved {
  decreases (parts.sum(part => part.weight()), 2)
  claim if succeeds { result.size == parts.size }
  claim every x: Rational {
    if succeeds and used.has(x) {
      every at, part in parts { result[at].has(x) == part.is_met(x) }
    }
  }

  claim if fails Curved(curved) { curved.is_in_part(parts) and used.has_all(curved.stretch) }

  claim every curved: Curved {
    if curved.is_in_part(parts) and used.has_all(curved.stretch) { fails }
  }

  var regions = List<Region>()
  for at, part in parts { regions.push(region_under(:operand(at), part, used)) }

  regions
}
