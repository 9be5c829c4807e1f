// The proof that a function has only one table.

part of tables

pub proof fn Table.is_unique(self, other: Table) {
  require every x: Rational { @meaning(x) == other.meaning(x) }
  claim self == other

  highest = highest_of(@breakpoints, highest_of(other.breakpoints, integer(0)))
  ceiling = rational.above(highest)
  same_below(@first, @breakpoints, other.first, other.breakpoints, ceiling)
}

// The last breakpoint's input, or `floor` if that's higher.
spec fn highest_of(points: [Breakpoint], floor: Rational) -> Rational {
  if points.last() is some(last) { floor.max(last.x.exact()) } else { floor }
}

spec fn ends_below(points: [Breakpoint], ceiling: Rational) -> Bool {
  if points.last() is some(last) { last.x.exact().is_below(ceiling) } else { true }
}

spec fn agree_below(
  a: Line,
  ps: [Breakpoint],
  b: Line,
  qs: [Breakpoint],
  ceiling: Rational,
) -> Bool {
  ends_below(ps, ceiling) and ends_below(qs, ceiling) and every x: Rational {
    if x.is_below(ceiling) { value_of(a, ps, x) == value_of(b, qs, x) }
  }
}

// Two tables that agree below a ceiling end in the same breakpoint, so we drop it from both and
// lower the ceiling to it.
proof fn same_below(a: Line, ps: [Breakpoint], b: Line, qs: [Breakpoint], ceiling: Rational) {
  require agree_below(a, ps, b, qs, ceiling)
  require are_in_order(ps), are_in_order(qs), has_none_needless(a, ps), has_none_needless(b, qs)
  decreases ps.size
  claim a == b and ps == qs

  last_lines_agree(a, ps, b, qs, ceiling)
  if ps.size > 0 { last_point_is_matched(a, ps, b, qs, ceiling) }
  if qs.size > 0 { last_point_is_matched(b, qs, a, ps, ceiling) }
  if ps.size > 0 and qs.size > 0 {
    x = ps[ps.size - 1].x.exact()
    prove value_of(a, ps, x) == value_of(b, qs, x)
    prove ps[ps.size - 1] == qs[qs.size - 1]
    same_below(a, ps[..ps.size - 1], b, qs[..qs.size - 1], x)
  }
}

// A breakpoint beyond all of the other table's would be needless.
proof fn last_point_is_matched(
  a: Line,
  ps: [Breakpoint],
  b: Line,
  qs: [Breakpoint],
  ceiling: Rational,
) {
  require agree_below(a, ps, b, qs, ceiling),
    ps.size > 0,
    are_in_order(ps),
    has_none_needless(a, ps)
  claim not ends_below(qs, ps[ps.size - 1].x.exact())

  x = ps[ps.size - 1].x.exact()
  if ends_below(qs, x) {
    last_lines_agree(a, ps, b, qs, ceiling)
    last_lines_agree(a, ps[..ps.size - 1], b, qs, x)
    prove value_of(a, ps, x) == value_of(b, qs, x)
    prove is_needless(last_line(a, ps[..ps.size - 1]), ps[ps.size - 1])
  }
}

// The last lines agree at two inputs between the last breakpoints and the ceiling.
proof fn last_lines_agree(a: Line, ps: [Breakpoint], b: Line, qs: [Breakpoint], ceiling: Rational) {
  require agree_below(a, ps, b, qs, ceiling)
  claim last_line(a, ps) == last_line(b, qs)

  near = rational.between(highest_of(ps, highest_of(qs, rational.below(ceiling))), ceiling)
  far = rational.between(near, ceiling)
  prove value_of(a, ps, near) == value_of(b, qs, near)
  prove value_of(a, ps, far) == value_of(b, qs, far)
  last_line(a, ps).is_set_by_two_points(last_line(b, qs), near, far)
}
