// Lemmas about a table's limits on each side of an input, and about its trends.

part of tables

// The function nears a gap's line at each input that the gap holds or ends at.
proof fn Table.nears_gap_line(self, passed: Int, x: Rational, side: Int) {
  require 0 <= passed <= @breakpoints.size, side == -1 or side == 1
  require @gap(passed).covers(x)
    or x == if side < 0 { @gap(passed).high.place() } else { @gap(passed).low.place() }
  claim @nears(x, side, @gap_line(passed).meaning(x))

  @follows_gap(passed)
  gap = @gap(passed)
  far = if not gap.covers(x) {
    gap.sample()
  } else if side < 0 {
    gap.sample_below(x)
  } else {
    gap.sample_above(x)
  }

  prove far.order(x) == side and @runs_along(@gap_line(passed), x, far)
}

// At a breakpoint, the function nears the line on each side, and has the breakpoint's own value.
proof fn Table.nears_both_lines(self, at: Int, x: Rational) {
  require 0 <= at < @breakpoints.size, x == @breakpoints[at].x.exact()
  claim @nears(x, -1, @gap_line(at).meaning(x)) and @nears(x, 1, @gap_line(at + 1).meaning(x))
  claim @meaning(x) == @breakpoints[at].value.exact()

  @look_up(at, x)
  @nears_gap_line(at, x, -1)
  @nears_gap_line(at + 1, x, 1)
}

proof fn Table.continuity(self, x: Rational) {
  claim @is_continuous_at(x) or any point in @breakpoints { point.x.exact() == x }

  passed = count_below(@breakpoints, x)
  if @gap(passed).covers(x) {
    @follows_gap(passed)
    @nears_gap_line(passed, x, -1)
    @nears_gap_line(passed, x, 1)
  }
}

proof fn Table.limit_is_unique(self, x: Rational, side: Int, a: Rational, b: Rational) {
  require side == -1 or side == 1
  claim if @nears(x, side, a) and @nears(x, side, b) { a == b }

  prove every p: Line, u: Rational, q: Line, v: Rational {
    if @runs_along(p, x, u) and @runs_along(q, x, v) and u.order(x) == side and v.order(x) == side {
      p == q
    }
  } by {
    @runs_along_one_line(x, p, u, q, v)
  }
}

proof fn Table.runs_along_one_line(self, x: Rational, p: Line, u: Rational, q: Line, v: Rational) {
  require @runs_along(p, x, u), @runs_along(q, x, v), u != x, u.order(x) == v.order(x)
  claim p == q

  (low, high) = if u.is_below(x) { (u.max(v), x) } else { (x, u.min(v)) }
  near = rational.between(low, high)
  p.is_set_by_two_points(q, near, rational.between(near, high))
}

// `Trend.survives`, for any two rationals.
spec fn Trend.allows(self, from: Rational, to: Rational) -> Bool {
  from == to or @relates(from, to)
}

// The trend holds on the gap to the left of a breakpoint, and carries on into it.
spec fn Table.joins_left(self, trend: Trend, at: Int) -> Bool {
  point = @breakpoints.get(at) else return false
  trend.fits(@gap_line(at))
    and trend.allows(@gap_line(at).meaning(point.x.exact()), point.value.exact())
}

spec fn Table.joins_right(self, trend: Trend, at: Int) -> Bool {
  point = @breakpoints.get(at) else return false
  trend.fits(point.after)
    and trend.allows(point.value.exact(), point.after.meaning(point.x.exact()))
}

// A stretch that starts at `low` takes in all of the gap after this many breakpoints.
spec fn Table.is_under_way(self, trend: Trend, low: Bound, passed: Int) -> Bool {
  gap = @gap(passed)
  @keeps_on(trend, Interval { low, high: gap.high })
    and (low is :unbounded
      or (low.place() is some(start) and gap.low.place() is some(end) and not end.is_below(start)))
}

// A stretch that can't go any further to the right.
spec fn Table.is_finished(self, trend: Trend, stretch: Interval) -> Bool {
  stretch.is_stretch() and @keeps_on(trend, stretch) and every from: Rational, to: Rational {
    if stretch.covers(from) and @keeps_between(trend, from, to) { stretch.covers(to) }
  }
}

proof fn Trend.along(self, followed: Line, a: Rational, b: Rational) {
  require a.is_below(b)
  claim @fits(followed) == @relates(followed.meaning(a), followed.meaning(b))

  followed.moves_with_slope(a, b)
}

// Within a gap, the trend holds just if the gap's line fits it.
proof fn Table.gap_keeps(self, trend: Trend, passed: Int) {
  require 0 <= passed <= @breakpoints.size
  claim @gap(passed).is_stretch()
  claim if trend.fits(@gap_line(passed)) { @keeps_on(trend, @gap(passed)) }
  claim every from: Rational, to: Rational {
    if @keeps_between(trend, from, to) and @gap(passed).covers(from) {
      trend.fits(@gap_line(passed))
    }
  } by {
    if @keeps_between(trend, from, to) and @gap(passed).covers(from) {
      near = rational.between(from, to.min(@gap(passed).sample_above(from)))
      trend.along(@gap_line(passed), from, near)
      prove trend.relates(@meaning(from), @meaning(near))
    }
  }

  @follows_gap(passed)
  prove every a: Rational, b: Rational {
    if trend.fits(@gap_line(passed))
        and @gap(passed).covers(a)
        and @gap(passed).covers(b)
        and a.is_below(b) {
      trend.relates(@meaning(a), @meaning(b))
    }
  } by {
    trend.along(@gap_line(passed), a, b)
  }
}

// A trend that runs into a breakpoint, or out of it, has to join it on that side.
proof fn Table.passes_through(self, trend: Trend, at: Int) {
  require 0 <= at < @breakpoints.size

  spec x = @breakpoints[at].x.exact()
  claim every from: Rational, to: Rational {
    if @keeps_between(trend, from, to) and from.is_below(x) and not to.is_below(x) {
      @joins_left(trend, at)
    }
  } by {
    if @keeps_between(trend, from, to) and from.is_below(x) and not to.is_below(x) {
      @look_up(at, x)
      near = @gap_line(at).near(x, from.max(@gap(at).sample()), @meaning(x))
      nearer = rational.between(near, x)
      trend.along(@gap_line(at), near, nearer)
      prove trend.relates(@meaning(near), @meaning(nearer))
        and trend.relates(@meaning(near), @meaning(x))
    }
  }

  claim every from: Rational, to: Rational {
    if @keeps_between(trend, from, to) and not x.is_below(from) and x.is_below(to) {
      @joins_right(trend, at)
    }
  } by {
    if @keeps_between(trend, from, to) and not x.is_below(from) and x.is_below(to) {
      @follows_gap(at + 1)
      @look_up(at, x)
      near = @gap_line(at + 1).near(x, to.min(@gap(at + 1).sample()), @meaning(x))
      nearer = rational.between(x, near)
      trend.along(@gap_line(at + 1), nearer, near)
      prove trend.relates(@meaning(nearer), @meaning(near))
        and trend.relates(@meaning(x), @meaning(near))
    }
  }
}

// A stretch that joins a breakpoint takes it in, and takes in the next gap if that joins it too.
proof fn Table.reaches(self, trend: Trend, low: Bound, at: Int) {
  require 0 <= at < @breakpoints.size, @is_under_way(trend, low, at)

  spec point = @breakpoints[at]
  claim if @joins_left(trend, at) { @keeps_on(trend, Interval { low, high: :closed(point.x) }) }
  claim if @joins_left(trend, at) and @joins_right(trend, at) { @is_under_way(trend, low, at + 1) }

  x = point.x.exact()
  if @joins_left(trend, at) {
    @follows_gap(at)
    @look_up(at, x)
    prove every a: Rational {
      if low.allows_above(a) and a.is_below(x) { trend.relates(@meaning(a), @meaning(x)) }
    } by {
      near = rational.between(a.max(@gap(at).sample()), x)
      trend.along(@gap_line(at), near, x)
      prove trend.relates(@meaning(a), @meaning(near))
    }

    if @joins_right(trend, at) {
      @sets_out(trend, at)
      @keeps_across(trend, low, point.x, @gap(at + 1).high)
    }
  }
}

proof fn Table.sets_out(self, trend: Trend, at: Int) {
  require 0 <= at < @breakpoints.size, trend.fits(@breakpoints[at].after)
  claim @is_under_way(trend, :open(@breakpoints[at].x), at + 1)
  claim if @joins_right(trend, at) { @is_under_way(trend, :closed(@breakpoints[at].x), at + 1) }

  x = @breakpoints[at].x.exact()
  @gap_keeps(trend, at + 1)
  @follows_gap(at + 1)
  @look_up(at, x)
  prove every b: Rational {
    if @joins_right(trend, at) and @gap(at + 1).covers(b) {
      trend.relates(@meaning(x), @meaning(b))
    }
  } by {
    trend.along(@gap_line(at + 1), x, b)
  }
}

proof fn Table.keeps_across(self, trend: Trend, low: Bound, x: Fraction, high: Bound) {
  require @keeps_on(trend, Interval { low, high: :closed(x) }),
    @keeps_on(trend, Interval { low: :closed(x), high })
  claim @keeps_on(trend, Interval { low, high })

  prove every a: Rational, b: Rational {
    if low.allows_above(a)
        and a.is_below(x.exact())
        and x.exact().is_below(b)
        and high.allows_below(b) {
      trend.relates(@meaning(a), @meaning(x.exact()))
        and trend.relates(@meaning(x.exact()), @meaning(b))
    }
  }
}

// A trend that holds everywhere has one stretch with no ends.
proof fn Table.keeps_everywhere(self, trend: Trend, stretches: [Interval]) {
  require @are_stretches(trend, stretches)

  spec all = Interval { low: :unbounded, high: :unbounded }
  claim stretches.has(all) == @keeps_on(trend, all)

  if @keeps_on(trend, all) {
    prove @keeps_between(trend, integer(0), rational.above(integer(0)))
    if stretches.first_where(stretch => stretch.covers(integer(0))) is some(stretch) {
      from = rational.below(integer(0).min(stretch.low.place() else integer(0)))
      to = rational.above(integer(0).max(stretch.high.place() else integer(0)))
      prove @keeps_between(trend, from, to)
      prove stretch == all
    }
  }
}
