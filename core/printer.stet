// Writes a formula as text, with no more parentheses than keep its tree plain to see.

part of formula

// How tightly an operator holds its operands, from loosest to tightest.
type Binding = cases | sum | product | atom

Formula is Shown {
  fn text(self) -> Text {
    match self {
      :x => "x"
      :number(number) => "{number}"
      :negated(inner) => "-{inner.text_within(:product)}"
      :abs(inner) => "abs({inner})"
      :sum(terms) => sum_text(terms)
      :product([]) => "1"
      :product(factors) => factors.map(factor => factor.text_within(:product)).join(" * ")
      :min(operands) => "min({list_text(operands)})"
      :max(operands) => "max({list_text(operands)})"
      :cases(branches, otherwise) => {
        var text = ""
        for branch in branches {
          text.add("if {branch.condition} then {branch.value.text_within(:cases)} else ")
        }

        text + "{otherwise}"
      }
    }
  }
}

// The usual text with fewer spaces, as in "if x<0 then 0 else min(0.03*x,25)". A comma keeps its
// space where `parse` needs one, as in "min(x,2, 500)".
pub fn Formula.compact_text(self) -> Text {
  claim spacing.only_lacks_spare_spaces(result.bytes, @text().bytes, @text().size)

  spacing.compacted(@text())
}

fn sum_text(terms: [Formula]) -> Text {
  first = terms.first() else return "0"
  var text = first.text_within(:sum)
  for term in terms[1..] {
    if term is :negated(inner) {
      text.add(" - {inner.text_within(:sum)}")
    } else {
      text.add(" + {term.text_within(:sum)}")
    }
  }

  text
}

fn list_text(operands: [Formula]) -> Text { operands.map(operand => "{operand}").join(", ") }

// The formula's text as an operand, in parentheses unless it binds tighter than the operator.
fn Formula.text_within(self, operator: Binding) -> Text {
  binding: Binding = match self {
    :cases(_, _) => :cases
    :sum(_) => :sum
    :product(_) => :product
    :x | :number(_) | :negated(_) | :abs(_) | :min(_) | :max(_) => :atom
  }

  if Int(binding) > Int(operator) { "{self}" } else { "({self})" }
}

Condition is Shown {
  fn text(self) -> Text {
    match self {
      :compare(left, comparison, right) =>
        "{left.text_within(:cases)} {comparison.symbol} {right.text_within(:cases)}"
      :all_of([]) => "0 == 0"
      :any_of([]) => "0 != 0"
      :all_of(parts) => parts.map(part => part.operand_text()).join(" and ")
      :any_of(parts) => parts.map(part => part.alternative_text()).join(" or ")
      :opposite(inner) => "not {inner.operand_text()}"
    }
  }
}

fn Condition.operand_text(self) -> Text {
  if self is :all_of(_) | :any_of(_) { "({self})" } else { "{self}" }
}

// An `and` binds tighter than an `or`. Parentheses here would add a level, which could take the
// text past what `parse` reads.
fn Condition.alternative_text(self) -> Text {
  if self is :any_of(_) { "({self})" } else { "{self}" }
}
