// Works upward through a formula, and makes each part's table from those of its own parts.

import ./formula { Branch, Condition, Formula }
import ./fraction { Fraction }
import ./interval { Interval }
import ./joins { absolute, join_all, product, values_at }
import ./line { Line }
import ./rational { Rational, sum_of, whole }
import ./region { Region }
import ./tables { Curve, Table }

// A product that can't be a straight piece. `path` leads to it from the top of the formula, and
// `stretch` is some of the inputs on which it's curved.
pub data Curved { path: List<Step>, product: Formula, stretch: Interval }

// One step down from a formula or a condition. Positions count from 0.
pub type Step =
  // Into the list of a `sum`, `product`, `min`, `max`, `all_of` or `any_of`.
  | operand(Size)
  // Into a `negated`, an `abs` or an `opposite`.
  | inner
  // Into the parts of a `cases`.
  | condition(Size)
  | value(Size)
  | otherwise
  // Into the sides of a `compare`.
  | left
  | right

Curved is Shown {
  fn text(self) -> Text {
    place = if @path.is_empty() { "the top" } else { @path.map(step => "{step}").join(".") }
    "the product {@product} at {place} is curved for {@stretch}"
  }
}

fn Curved.under(take self, step: Step) -> Curved { Curved { ..self, path: [step] + @path } }

pub fn flatten(root: Formula) -> Table fails Curved {
  claim every x: Rational {
    if succeeds { result.meaning(x) == root.meaning(x) }
  }

  table_of(root, Region.everywhere())
}

// `used` is the inputs at which the branches above this part lead to it. A curve anywhere else
// does no harm, and the table may have any value there.
fn table_of(node: Formula, used: Region) -> Table fails Curved {
  claim terminates
  claim every x: Rational {
    if succeeds and used.has(x) { result.meaning(x) == node.meaning(x) }
  }

  match node {
    :x => Table.straight(Line { slope: Fraction(1), intercept: Fraction(0) })
    :number(number) => Table.constant(number)
    // allow(deep-input): it goes as deep as the caller's tree, and `parse` limits that for text.
    :negated(inner) => table_under(:inner, inner, used).neg()
    :abs(inner) => absolute(table_under(:inner, inner, used))
    :sum(terms) => join_all(:sum, tables_of(terms, used))
    :min(operands) => join_all(:min, tables_of(operands, used))
    :max(operands) => join_all(:max, tables_of(operands, used))
    :product(factors) => product(tables_of(factors, used), used) catch Curve(curve) {
      fail Curved { path: [], product: node, stretch: curve.stretch }
    }
    :cases(branches, otherwise) => table_of_cases(branches, otherwise, used)
  }
}

fn table_under(step: Step, node: Formula, used: Region) -> Table fails Curved {
  claim every x: Rational {
    if succeeds and used.has(x) { result.meaning(x) == node.meaning(x) }
  }

  table_of(node, used) catch curved { fail curved.under(step) }
}

fn tables_of(operands: [Formula], used: Region) -> List<Table> fails Curved {
  claim if succeeds { result.size == operands.size }
  claim every x: Rational {
    if succeeds and used.has(x) {
      values_at(result, x) == operands.map(operand => operand.meaning(x))
    }
  }

  var functions = List<Table>()
  for at, operand in operands { functions.push(table_under(:operand(at), operand, used)) }

  functions
}

// The position of the branch that x takes.
spec fn first_met(branches: [Branch], x: Rational) -> Int? {
  branches.map(branch => branch.condition.is_met(x)).find(true)
}

// Adds up the branches, each of which is made 0 wherever it isn't taken.
fn table_of_cases(branches: [Branch], otherwise: Formula, used: Region) -> Table fails Curved {
  claim every x: Rational {
    if succeeds and used.has(x) {
      result.meaning(x)
        == if first_met(branches, x) is some(at) {
          branches[at].value.meaning(x)
        } else {
          otherwise.meaning(x)
        }
    }
  }

  var terms = List<Table>(), remaining = used
  for at, branch in branches {
    invariant every x: Rational {
      if used.has(x) {
        if first_met(branches, x) is some(first) and first < at {
          not remaining.has(x) and sum_of(values_at(terms, x)) == branches[first].value.meaning(x)
        } else {
          remaining.has(x) and sum_of(values_at(terms, x)) == whole(0)
        }
      }
    }

    holds = region_under(:condition(at), branch.condition, remaining)
    taken = remaining.intersection(holds)
    terms.push(taken.restrict(table_under(:value(at), branch.value, taken)))
    remaining = remaining.intersection(holds.complement())
  }

  terms.push(remaining.restrict(table_under(:otherwise, otherwise, remaining)))
  join_all(:sum, terms)
}

// The inputs at which a condition holds. As with a table, that's only sure within `used`.
fn region_of(condition: Condition, used: Region) -> Region fails Curved {
  claim every x: Rational {
    if succeeds and used.has(x) { result.has(x) == condition.is_met(x) }
  }

  match condition {
    :compare(left, comparison, right) =>
      Region.comparing(table_under(:left, left, used), comparison, table_under(:right, right, used))
    :all_of(parts) => Region.common(regions_of(parts, used))
    :any_of(parts) => Region.union(regions_of(parts, used))
    :opposite(inner) => region_under(:inner, inner, used).complement()
  }
}

fn region_under(step: Step, condition: Condition, used: Region) -> Region fails Curved {
  claim every x: Rational {
    if succeeds and used.has(x) { result.has(x) == condition.is_met(x) }
  }

  region_of(condition, used) catch curved { fail curved.under(step) }
}

fn regions_of(parts: [Condition], used: Region) -> List<Region> fails Curved {
  claim if succeeds { result.size == parts.size }
  claim every x: Rational {
    if succeeds and used.has(x) {
      every at, part in parts { result[at].has(x) == part.is_met(x) }
    }
  }

  var regions = List<Region>()
  for at, part in parts { regions.push(region_under(:operand(at), part, used)) }

  regions
}
