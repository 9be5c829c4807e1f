// What a refusal says, and what it takes for that to be true of a formula.

part of flatten

// A product that can't be a straight piece. `path` leads to it from the top of the formula, and
// `stretch` is some of the inputs on which it's used and curved.
pub data Curved { path: List<Step>, product: Formula, stretch: Interval }

// One step down from a formula or a condition. Positions count from 0.
pub type Step =
  // Into the list of a `sum`, `product`, `min`, `max`, `all_of` or `any_of`.
  | operand(Size)
  // Into a `negated`, an `abs` or an `opposite`.
  | inner
  // Into the parts of a `cases`.
  | condition(Size)
  | value(Size)
  | otherwise
  // Into the sides of a `compare`.
  | left
  | right

Curved is Shown {
  fn text(self) -> Text {
    place = if @path.is_empty() { "the top" } else { @path.map(step => "{step}").join(".") }
    "the product {@product} at {place} is curved for {@stretch}"
  }
}

fn Curved.under(take self, step: Step) -> Curved { Curved { ..self, path: [step] + @path } }

// The product is curved on the stretch, and the formula takes the path to it at every input there.
pub spec fn Curved.is_true_of(self, root: Formula) -> Bool { @is_in(:formula(root)) }

spec fn Curved.is_in(self, node: Part) -> Bool {
  opaque
  is_curved_product(@product, @stretch) and every x: Rational {
    if @stretch.covers(x) { node.follow(@path, x) == :formula(@product) }
  }
}

// The stretch holds more than one input, and no line fits the product on any part of it.
spec fn is_curved_product(node: Formula, stretch: Interval) -> Bool {
  opaque
  node is :product(_)
    and stretch.is_stretch()
    and every straight: Line, low: Rational, high: Rational {
      if stretch.covers(low) and stretch.covers(high) and low.is_below(high) {
        any x: Rational {
          low.is_below(x) and x.is_below(high) and node.meaning(x) != straight.meaning(x)
        }
      }
    }
}

spec type Part = formula(Formula) | condition(Condition)

// Where the path leads, or none if there's no such path or the formula doesn't take it at x.
spec fn Part.follow(self, path: [Step], x: Rational) -> Part? {
  decreases path.size

  step = path.first() else return self
  (try @child(step, x)).follow(path[1..], x)
}

spec fn Part.child(self, step: Step, x: Rational) -> Part? {
  match (self, step) {
    (:formula(:sum(parts) | :product(parts)), :operand(at)) => :formula(try parts.get(at))
    (:formula(:min(parts) | :max(parts)), :operand(at)) => :formula(try parts.get(at))
    (:formula(:negated(inner) | :abs(inner)), :inner) => :formula(inner)
    (:formula(:cases(branches, otherwise)), :otherwise) if skips(branches, branches.size, x) =>
      :formula(otherwise)
    (:formula(:cases(branches, _)), _) => branch_part(branches, step, x)
    (:condition(:all_of(parts) | :any_of(parts)), :operand(at)) => :condition(try parts.get(at))
    (:condition(:opposite(inner)), :inner) => :condition(inner)
    (:condition(:compare(left, _, _)), :left) => :formula(left)
    (:condition(:compare(_, _, right)), :right) => :formula(right)
    else => none
  }
}

// A condition is used if no earlier one holds, and its value is used if it then holds.
spec fn branch_part(branches: [Branch], step: Step, x: Rational) -> Part? {
  (:condition(at) | :value(at)) = step else return none
  branch = try branches.get(at)
  if not skips(branches, at, x) { return none }
  if step is :condition(_) { return :condition(branch.condition) }
  if branch.condition.is_met(x) { :formula(branch.value) } else { none }
}

// None of the first `count` conditions holds at x.
spec fn skips(branches: [Branch], count: Int, x: Rational) -> Bool {
  every at, branch in branches {
    if at < count { not branch.condition.is_met(x) }
  }
}
