// What a refusal means partway down a formula.

part of flatten

// The refusal that a part would have made, before the first step was put on its path.
spec fn Curved.rest(self) -> Curved {
  Curved { ..self, path: if @path.is_empty() { @path } else { @path[1..] } }
}

// The path starts with this step, and the rest is true of the part that the step leads to.
spec fn Curved.is_under(self, step: Step, node: Part) -> Bool {
  @path.first() == step and @rest().is_in(node)
}

spec fn Curved.is_in_operand(self, operands: [Formula]) -> Bool {
  @path.first() is some(:operand(at))
    and operands.get(at) is some(operand)
    and @rest().is_in(:formula(operand))
}

spec fn Curved.is_in_part(self, parts: [Condition]) -> Bool {
  @path.first() is some(:operand(at))
    and parts.get(at) is some(each)
    and @rest().is_in(:condition(each))
}

// It's in one of the first `count` branches, and none before that one is taken on the stretch.
spec fn Curved.is_in_chain(self, branches: [Branch], count: Int) -> Bool {
  step = @path.first() else return false
  (:condition(at) | :value(at)) = step else return false
  branch = branches.get(at) else return false
  at < count
    and @rest()
      .is_in(if step is :value(_) { :formula(branch.value) } else { :condition(branch.condition) })
    and every x: Rational {
      if @stretch.covers(x) { branch_part(branches, step, x) is not none }
    }
}

spec fn Curved.is_in_cases(self, branches: [Branch], otherwise: Formula) -> Bool {
  @is_in_chain(branches, branches.size)
    or (@is_under(:otherwise, :formula(otherwise)) and every x: Rational {
      if @stretch.covers(x) { skips(branches, branches.size, x) }
    })
}

proof fn Curved.steps_into_cases(self, branches: List<Branch>, otherwise: Formula) {
  claim @is_in(:formula(:cases(branches, otherwise))) == @is_in_cases(branches, otherwise)

  node = Part.formula(:cases(branches, otherwise))
  if is_curved_product(@product, @stretch) {
    sample = @stretch.sample()
    if @is_in(node) {
      if node.child(@path[0], sample) is some(child) {
        prove every x: Rational {
          if @stretch.covers(x) { node.child(@path[0], x) == child }
        }
      }
    }
  }
}

// `is_in`, one level at a time.
proof fn Curved.steps_into_formula(self, node: Formula) {
  about @is_in(:formula(node))
  claim @is_in(:formula(node)) == match node {
    :x | :number(_) => false
    :negated(inner) | :abs(inner) => @is_under(:inner, :formula(inner))
    :sum(parts) => @is_in_operand(parts)
    :min(parts) | :max(parts) => @is_in_operand(parts)
    :product(parts) => @is_in_operand(parts)
      or (@path.is_empty() and @product == node and is_curved_product(node, @stretch))
    :cases(branches, otherwise) => @is_in_cases(branches, otherwise)
  }

  if node is :cases(branches, otherwise) { @steps_into_cases(branches, otherwise) }
  if is_curved_product(@product, @stretch) {
    prove @product is :product(_) and @stretch.covers(@stretch.sample())
  }
}

proof fn Curved.steps_into_condition(self, node: Condition) {
  about @is_in(:condition(node))
  claim @is_in(:condition(node)) == match node {
    :compare(left, _, right) =>
      @is_under(:left, :formula(left)) or @is_under(:right, :formula(right))
    :all_of(parts) | :any_of(parts) => @is_in_part(parts)
    :opposite(inner) => @is_under(:inner, :condition(inner))
  }

  if is_curved_product(@product, @stretch) {
    prove @product is :product(_) and @stretch.covers(@stretch.sample())
  }
}

// A table is straight somewhere on any stretch, so it can't be a curved product's.
proof fn has_no_table(node: Formula, stretch: Interval, function: Table) {
  claim if is_curved_product(node, stretch) {
    any x: Rational { stretch.covers(x) and function.meaning(x) != node.meaning(x) }
  }

  if is_curved_product(node, stretch) {
    low = stretch.sample()
    high = function.end_above(low, stretch.sample_above(low))
    prove stretch.covers(low) and stretch.covers(high)
    prove any x: Rational {
      low.is_below(x)
        and x.is_below(high)
        and node.meaning(x) != function.line_above(low).meaning(x)
    }
  }
}

// A formula that's made of lines is never refused.
internal proof fn Curved.is_not_in_lines(self, node: Formula) {
  require node.is_made_of_lines()
  decreases node.weight()
  claim not @is_true_of(node)

  match node {
    :x | :number(_) | :cases(_, _) => {}
    :negated(inner) | :abs(inner) => @rest().is_not_in_lines(inner)
    :sum(parts) => prove every part in parts { not @rest().is_true_of(part) } by {
      @rest().is_not_in_lines(part)
    }
    :min(parts) | :max(parts) => prove every part in parts { not @rest().is_true_of(part) } by {
      @rest().is_not_in_lines(part)
    }
    :product(factors) => if factors[0] is :number(slope) {
      has_no_table(node, @stretch, Table.straight(Line { slope, intercept: Fraction(0) }))
    }
  }
}
