// Lemmas about what a table does on each side of an input.

part of tables

// The inputs that are between this many breakpoints and the rest.
spec fn Table.gap(self, passed: Int) -> Interval {
  Interval {
    low: if @breakpoints.get(passed - 1) is some(point) { :open(point.x) } else { :unbounded },
    high: if @breakpoints.get(passed) is some(point) { :open(point.x) } else { :unbounded },
  }
}

spec fn Table.gap_line(self, passed: Int) -> Line {
  if @breakpoints.get(passed - 1) is some(point) { point.after } else { @first }
}

proof fn Table.follows_gap(self, passed: Int) {
  require 0 <= passed <= @breakpoints.size
  claim @gap(passed).is_stretch() and @follows(@gap_line(passed), @gap(passed))

  @follows_line(passed, @gap(passed).low)
}

// How many of the points are below x.
spec fn count_below(points: [Breakpoint], x: Rational) -> Int {
  claim 0 <= result <= points.size
  claim result == 0 or points[result - 1].x.exact().is_below(x)
  claim result == points.size or not points[result].x.exact().is_below(x)

  last = points.last() else return 0
  if last.x.exact().is_below(x) { points.size } else { count_below(points[..points.size - 1], x) }
}

// The function nears a gap's line at each input that the gap holds or ends at.
proof fn Table.nears_gap_line(self, passed: Int, x: Rational, side: Int) {
  require 0 <= passed <= @breakpoints.size, side == -1 or side == 1
  require @gap(passed).covers(x)
    or x == if side < 0 { @gap(passed).high.place() } else { @gap(passed).low.place() }
  claim @nears(x, side, @gap_line(passed).meaning(x))

  @follows_gap(passed)
  gap = @gap(passed)
  far = if not gap.covers(x) {
    gap.sample()
  } else if side < 0 {
    gap.sample_below(x)
  } else {
    gap.sample_above(x)
  }

  prove far.order(x) == side and @runs_along(@gap_line(passed), x, far)
}

proof fn Table.limits_at(self, at: Int, x: Rational) {
  require 0 <= at < @breakpoints.size, x == @breakpoints[at].x.exact()
  claim @nears(x, -1, @gap_line(at).meaning(x)) and @nears(x, 1, @gap_line(at + 1).meaning(x))
  claim @meaning(x) == @breakpoints[at].value.exact()

  @look_up(at, x)
  @nears_gap_line(at, x, -1)
  @nears_gap_line(at + 1, x, 1)
}

proof fn Table.continuity(self, x: Rational) {
  claim @is_continuous_at(x) or any point in @breakpoints { point.x.exact() == x }

  passed = count_below(@breakpoints, x)
  if @gap(passed).covers(x) {
    @follows_gap(passed)
    @nears_gap_line(passed, x, -1)
    @nears_gap_line(passed, x, 1)
  }
}

proof fn Table.limit_is_unique(self, x: Rational, side: Int, a: Rational, b: Rational) {
  require side == -1 or side == 1
  claim if @nears(x, side, a) and @nears(x, side, b) { a == b }

  prove every p: Line, u: Rational, q: Line, v: Rational {
    if @runs_along(p, x, u) and @runs_along(q, x, v) and u.order(x) == side and v.order(x) == side {
      p == q
    }
  } by {
    @runs_along_one_line(x, p, u, q, v)
  }
}

proof fn Table.runs_along_one_line(self, x: Rational, p: Line, u: Rational, q: Line, v: Rational) {
  require @runs_along(p, x, u), @runs_along(q, x, v), u != x, u.order(x) == v.order(x)
  claim p == q

  (low, high) = if u.is_below(x) { (u.max(v), x) } else { (x, u.min(v)) }
  near = rational.between(low, high)
  p.is_set_by_two_points(q, near, rational.between(near, high))
}
