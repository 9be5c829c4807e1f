// Where a table jumps, stays flat and falls.

part of tables

// An input where the function isn't continuous. It nears `from_left` just below `x`, has `value`
// exactly there, and nears `from_right` just above. Those three aren't all the same.
pub data Jump { x: Fraction, from_left: Fraction, value: Fraction, from_right: Fraction }

// Whether the function goes down on the way into `x` or on the way out. It may go up as well.
pub fn Jump.drops(self) -> Bool {
  claim result
    == (@value.exact().is_below(@from_left.exact()) or @from_right.exact().is_below(@value.exact()))

  @value.compare(@from_left) < 0 or @from_right.compare(@value) < 0
}

Jump is Shown {
  fn text(self) -> Text {
    "at {@x}: {@from_left} just below, {@value} there, {@from_right} just above"
  }
}

// The function is on the line at each input that's strictly between the two.
pub spec fn Table.runs_along(self, near: Line, x: Rational, far: Rational) -> Bool {
  every y: Rational {
    if x.min(far).is_below(y) and y.is_below(x.max(far)) { @meaning(y) == near.meaning(y) }
  }
}

// Beside x, the function runs along a line that reaches `limit` at x. `side` is -1 for the inputs
// just below x, and 1 for those just above.
pub spec fn Table.nears(self, x: Rational, side: Int, limit: Rational) -> Bool {
  opaque
  any near: Line {
    any far: Rational {
      far.order(x) == side and @runs_along(near, x, far) and near.meaning(x) == limit
    }
  }
}

pub spec fn Table.is_continuous_at(self, x: Rational) -> Bool {
  @nears(x, -1, @meaning(x)) and @nears(x, 1, @meaning(x))
}

// The three values are the function's own.
pub spec fn Table.passes_as(self, passage: Jump) -> Bool {
  x = passage.x.exact()
  @nears(x, -1, passage.from_left.exact())
    and @meaning(x) == passage.value.exact()
    and @nears(x, 1, passage.from_right.exact())
}

// Returns the jumps from left to right.
pub fn Table.jumps(self) -> List<Jump> {
  claim terminates
  claim never panics except ["deep recursion"]

  // No jump is missed or made up.
  claim every x: Rational {
    (any jump in result { jump.x.exact() == x }) == not @is_continuous_at(x)
  } by {
    @continuity(x)
  }

  claim every jump in result { @passes_as(jump) }
  claim every j, later in result {
    every i in 0..j { result[i].x.exact().is_below(later.x.exact()) }
  }

  var jumps = List<Jump>()
  for at, point in @breakpoints {
    invariant every jump in jumps { @passes_as(jump) and not @is_continuous_at(jump.x.exact()) }
    invariant every jump in jumps { @is_before(at, jump.x.exact()) }

    invariant every done in @breakpoints[..at] {
      @is_continuous_at(done.x.exact()) or any jump in jumps { jump.x == done.x }
    }

    (from_left, from_right) = @limits_at(at)
    proof {
      @nears_both_lines(at, point.x.exact())
      @limit_is_unique(point.x.exact(), -1, from_left.exact(), point.value.exact())
      @limit_is_unique(point.x.exact(), 1, from_right.exact(), point.value.exact())
    }

    if from_left != point.value or point.value != from_right {
      jumps.push(Jump { x: point.x, from_left, value: point.value, from_right })
    }
  }

  jumps
}

// What the function nears just below a breakpoint, and just above it.
fn Table.limits_at(self, at: Size) -> (Fraction, Fraction) {
  point = @breakpoints[at]
  (@line_after(at).value_at(point.x), point.after.value_at(point.x))
}

// Returns the longest stretches on which the value stays the same, from left to right. A stretch
// holds more than one input.
pub fn Table.flat_stretches(self) -> List<Interval> {
  claim terminates
  claim never panics except ["deep recursion"]
  claim @are_stretches(:flat, result)

  @stretches(:flat)
}

// Returns the longest stretches on which a greater input always gives a smaller value, from left to
// right. One runs on through a bend or a downward jump. A drop between pieces that don't fall isn't
// a stretch, so to ask whether the value ever goes down, use `never_falls`.
pub fn Table.falling_stretches(self) -> List<Interval> {
  claim terminates
  claim never panics except ["deep recursion"]
  claim @are_stretches(:falling, result)

  @stretches(:falling)
}

// Whether a greater input never gives a smaller value, either along a piece or across a jump.
pub fn Table.never_falls(self) -> Bool {
  claim terminates
  claim never panics except ["deep recursion"]
  claim result == every a: Rational, b: Rational {
    if a.is_below(b) { not @meaning(b).is_below(@meaning(a)) }
  }

  stretches = @stretches(:not_falling)
  proof @keeps_everywhere(:not_falling, stretches)
  stretches.has(Interval { low: :unbounded, high: :unbounded })
}

internal type Trend = flat | falling | not_falling

// How the value at one input compares with the value at any greater one, if the trend holds.
internal spec fn Trend.relates(self, earlier: Rational, later: Rational) -> Bool {
  match self {
    :flat => later == earlier
    :falling => later.is_below(earlier)
    :not_falling => not later.is_below(earlier)
  }
}

// The trend holds between any two inputs in the interval.
internal spec fn Table.keeps_on(self, trend: Trend, covered: Interval) -> Bool {
  opaque
  every a: Rational, b: Rational {
    if covered.covers(a) and covered.covers(b) and a.is_below(b) {
      trend.relates(@meaning(a), @meaning(b))
    }
  }
}

// The trend holds all the way from one input to a greater one, including both.
internal spec fn Table.keeps_between(self, trend: Trend, from: Rational, to: Rational) -> Bool {
  opaque
  from.is_below(to) and every a: Rational, b: Rational {
    if not a.is_below(from) and a.is_below(b) and not to.is_below(b) {
      trend.relates(@meaning(a), @meaning(b))
    }
  }
}

// The stretches are in order, and the trend holds on each. Wherever it holds from one input to
// another, a single stretch has both, so none is missed, cut short or cut in two.
internal spec fn Table.are_stretches(self, trend: Trend, stretches: [Interval]) -> Bool {
  are_disjoint(stretches)
    and (every stretch in stretches { stretch.is_stretch() and @keeps_on(trend, stretch) })
    and every from: Rational, to: Rational {
      if @keeps_between(trend, from, to) {
        any stretch in stretches { stretch.covers(from) and stretch.covers(to) }
      }
    }
}

fn Trend.fits(self, piece_line: Line) -> Bool {
  match self {
    :flat => piece_line.is_flat()
    :falling => piece_line.slope.is_negative()
    :not_falling => not piece_line.slope.is_negative()
  }
}

// Whether the trend survives a step between a breakpoint's value and what a line beside it nears.
// The line never quite gets there, so a fall goes on even if the two are equal.
fn Trend.survives(self, from: Fraction, to: Fraction) -> Bool {
  match self {
    :flat => to == from
    :falling => to.compare(from) <= 0
    :not_falling => to.compare(from) >= 0
  }
}

fn Table.stretches(self, trend: Trend) -> List<Interval> {
  claim @are_stretches(trend, result)

  var stretches = List<Interval>()

  // Where the stretch that we're in began, if we're in one.
  var start: Bound? = if trend.fits(@first) { :unbounded } else { none }
  proof @gap_keeps(trend, 0)
  for at, point in @breakpoints {
    invariant (start is not none) == trend.fits(@gap_line(at))
    invariant are_disjoint(stretches)
    invariant every stretch in stretches { @is_finished(trend, stretch) }
    invariant every stretch in stretches {
      stretch.precedes(Interval { low: start else @gap(at).low, high: :unbounded })
    }

    invariant if start is some(low) { @is_under_way(trend, low, at) }
    invariant every from: Rational, to: Rational {
      if @keeps_between(trend, from, to) and @is_before(at, from) {
        (any stretch in stretches { stretch.covers(from) })
          or (start is some(low) and low.allows_above(from))
      }
    }

    (from_left, from_right) = @limits_at(at)
    fits_after = trend.fits(point.after)
    joins_left = start is not none and trend.survives(from_left, point.value)
    joins_right = fits_after and trend.survives(point.value, from_right)
    prove joins_left == @joins_left(trend, at) and joins_right == @joins_right(trend, at)
    proof {
      @passes_through(trend, at)
      @gap_keeps(trend, at + 1)
      if start is some(low) { @reaches(trend, low, at) }
      if fits_after { @sets_out(trend, at) }
    }

    if joins_left and joins_right { continue }

    if start is some(low) {
      stretches.push(Interval { low, high: Bound.at(point.x, joins_left) })
    }

    start = if fits_after { Bound.at(point.x, joins_right) } else { none }
  }

  if start is some(low) { stretches.push(Interval { low, high: :unbounded }) }
  stretches
}
