// Where a table jumps, stays flat and falls.

part of tables

// An input where the function isn't continuous. It nears `from_left` just below `x`, has `value`
// exactly there, and nears `from_right` just above. Those three aren't all the same.
pub data Jump { x: Fraction, from_left: Fraction, value: Fraction, from_right: Fraction }

// Whether the function goes down on the way into `x` or on the way out. It may go up as well.
pub fn Jump.drops(self) -> Bool {
  @value.compare(@from_left) < 0 or @from_right.compare(@value) < 0
}

Jump is Shown {
  fn text(self) -> Text {
    "at {@x}: {@from_left} just below, {@value} there, {@from_right} just above"
  }
}

// The function is on the line at each input that's strictly between the two.
pub spec fn Table.runs_along(self, near: Line, x: Rational, far: Rational) -> Bool {
  every y: Rational {
    if x.min(far).is_below(y) and y.is_below(x.max(far)) { @meaning(y) == near.meaning(y) }
  }
}

// Beside x, the function runs along a line that reaches `limit` at x. `side` is -1 for the inputs
// just below x, and 1 for those just above.
pub spec fn Table.nears(self, x: Rational, side: Int, limit: Rational) -> Bool {
  opaque
  any near: Line {
    any far: Rational {
      far.order(x) == side and @runs_along(near, x, far) and near.meaning(x) == limit
    }
  }
}

pub spec fn Table.is_continuous_at(self, x: Rational) -> Bool {
  @nears(x, -1, @meaning(x)) and @nears(x, 1, @meaning(x))
}

// The three values are the function's own.
pub spec fn Table.passes_as(self, passage: Jump) -> Bool {
  x = passage.x.exact()
  @nears(x, -1, passage.from_left.exact())
    and @meaning(x) == passage.value.exact()
    and @nears(x, 1, passage.from_right.exact())
}

// Returns the jumps from left to right.
pub fn Table.jumps(self) -> List<Jump> {
  // No jump is missed or made up.
  claim every x: Rational {
    (any jump in result { jump.x.exact() == x }) == not @is_continuous_at(x)
  } by {
    @continuity(x)
  }

  claim every jump in result { @passes_as(jump) }
  claim every j, later in result {
    every i in 0..j { result[i].x.exact().is_below(later.x.exact()) }
  }

  var jumps = List<Jump>()
  for at in 0..@breakpoints.size {
    invariant every jump in jumps { @passes_as(jump) and not @is_continuous_at(jump.x.exact()) }
    invariant every jump in jumps { @is_before(at, jump.x.exact()) }
    invariant every j, later in jumps {
      every i in 0..j { jumps[i].x.exact().is_below(later.x.exact()) }
    }

    invariant every point in @breakpoints[..at] {
      @is_continuous_at(point.x.exact()) or any jump in jumps { jump.x == point.x }
    }

    passage = @passage(at)
    proof {
      @limits_at(at, passage.x.exact())
      @limit_is_unique(passage.x.exact(), -1, passage.from_left.exact(), passage.value.exact())
      @limit_is_unique(passage.x.exact(), 1, passage.from_right.exact(), passage.value.exact())
    }

    if passage.from_left != passage.value or passage.value != passage.from_right {
      jumps.push(passage)
    }
  }

  jumps
}

// How the function passes through a breakpoint, whether or not it jumps there.
fn Table.passage(self, at: Size) -> Jump {
  Breakpoint { x, value, after } = @breakpoints[at]
  Jump { x, from_left: @line_after(at).value_at(x), value, from_right: after.value_at(x) }
}

// Returns the longest stretches on which the value stays the same, from left to right. A stretch
// holds more than one input.
pub fn Table.flat_stretches(self) -> List<Interval> { @stretches(:flat) }

// Returns the longest stretches on which a greater input always gives a smaller value, from left to
// right. One runs on through a bend or a downward jump. A drop between pieces that don't fall isn't
// a stretch, so to ask whether the value ever goes down, use `never_falls`.
pub fn Table.falling_stretches(self) -> List<Interval> { @stretches(:falling) }

// Whether a greater input never gives a smaller value, either along a piece or across a jump.
pub fn Table.never_falls(self) -> Bool {
  @falling_stretches().is_empty() and not @jumps().any(jump => jump.drops())
}

type Trend = flat | falling

fn Trend.fits(self, piece_line: Line) -> Bool {
  match self {
    :flat => piece_line.is_flat()
    :falling => piece_line.slope.is_negative()
  }
}

// Whether the trend survives a step between a breakpoint's value and what a line beside it nears.
// The line never quite gets there, so a fall goes on even if the two are equal.
fn Trend.survives(self, from: Fraction, to: Fraction) -> Bool {
  match self {
    :flat => to == from
    :falling => to.compare(from) <= 0
  }
}

fn Table.stretches(self, trend: Trend) -> List<Interval> {
  var stretches = List<Interval>()

  // Where the stretch that we're in began, if we're in one.
  var start: Bound? = if trend.fits(@first) { :unbounded } else { none }
  for at, point in @breakpoints {
    passage = @passage(at)
    fits_after = trend.fits(point.after)
    joins_left = start is not none and trend.survives(passage.from_left, passage.value)
    joins_right = fits_after and trend.survives(passage.value, passage.from_right)
    if joins_left and joins_right { continue }

    if start is some(low) {
      stretches.push(Interval { low, high: Bound.at(passage.x, joins_left) })
    }

    start = if fits_after { Bound.at(passage.x, joins_right) } else { none }
  }

  if start is some(low) { stretches.push(Interval { low, high: :unbounded }) }
  stretches
}
