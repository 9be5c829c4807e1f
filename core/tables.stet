// A function of x that's straight between its breakpoints, and the sums and products of two.

part cliffs
part extreme_lemmas
part extremes
part gaps
part levelling
part levelling_lemmas
part piece_lemmas
part pieces
part ranges
part shape
part shape_lemmas
part solve
part uniqueness
part write_back

import ./direction { Direction }
import ./flatten { flatten }
import ./formula { Branch, Condition, Formula, Operands }
import ./fraction { Fraction }
import ./interval { Bound, Interval, are_disjoint, are_separate, covering }
import ./joins { join }
import ./line { Line }
import ./rational { Rational, integer }
import ./region { Region }

// An input where the function leaves its line. It has `value` exactly there, and follows `after`
// from there to the next breakpoint.
pub data Breakpoint { x: Fraction, value: Fraction, after: Line }

// The function follows `first` up to its first breakpoint. The breakpoints are in order, and none
// is needless, so each function has just one table, and `==` compares functions.
pub type Table { pub readonly first: Line, pub readonly breakpoints: List<Breakpoint> }
  claim are_in_order(@breakpoints)
  claim has_none_needless(@first, @breakpoints)

Table is Equal

// The function that a table stands for.
pub spec fn Table.meaning(self, x: Rational) -> Rational { value_of(@first, @breakpoints, x) }

internal spec fn value_of(first: Line, points: [Breakpoint], x: Rational) -> Rational {
  last = points.last() else return first.meaning(x)
  if x.is_below(last.x.exact()) {
    value_of(first, points[..points.size - 1], x)
  } else {
    last.meaning(x)
  }
}

// The value on the breakpoint, or on the line after it.
pub spec fn Breakpoint.meaning(self, x: Rational) -> Rational {
  if x == @x.exact() { @value.exact() } else { @after.meaning(x) }
}

// Every line in the table is flat.
internal spec fn Table.is_stepped(self) -> Bool {
  @first.is_constant() and every point in @breakpoints { point.after.is_constant() }
}

// The line after all of the points. Once they're in a table, proofs use `gap_line`.
spec fn last_line(first: Line, points: [Breakpoint]) -> Line {
  if points.last() is some(last) { last.after } else { first }
}

spec fn are_in_order(points: [Breakpoint]) -> Bool {
  every j in 0..points.size {
    every i in 0..j { points[i].x.exact().is_below(points[j].x.exact()) }
  }
}

spec fn has_none_needless(first: Line, points: [Breakpoint]) -> Bool {
  every at, point in points { not is_needless(last_line(first, points[..at]), point) }
}

spec fn is_needless(before: Line, point: Breakpoint) -> Bool {
  point.after == before and point.value.exact() == before.meaning(point.x.exact())
}

internal fn Table.straight(take only: Line) -> Table {
  claim every x: Rational { result.meaning(x) == (old only).meaning(x) }

  Table { first: only, breakpoints: [] }
}

internal fn Table.constant(take value: Fraction) -> Table {
  claim result.is_stepped()
  claim every x: Rational { result.meaning(x) == (old value).exact() }

  Table.straight(Line.flat(value))
}

pub fn Table.value_at(self, x: Fraction) -> Fraction {
  claim terminates
  claim never panics except ["deep recursion"]
  claim result.exact() == @meaning(x.exact())

  @value_after(@passed_by(x), x)
}

// How many of the breakpoints are below x.
fn Table.passed_by(self, x: Fraction) -> Size {
  claim @has_passed(result, x.exact())

  var low: Size = 0, high = @breakpoints.size
  while low < high {
    invariant low == 0 or @breakpoints[low - 1].x.exact().is_below(x.exact())
    invariant high == @breakpoints.size or not @breakpoints[high].x.exact().is_below(x.exact())

    middle = (low + high) / 2
    if @breakpoints[middle].x.compare(x) < 0 { low = middle + 1 } else { high = middle }
  }

  low
}

// The line that the function follows once this many breakpoints are behind it.
internal fn Table.line_after(self, passed: Size) -> read Line {
  claim result == @gap_line(passed)

  if passed == 0 { @first } else { @breakpoints[passed - 1].after }
}

// The value at an input that's beyond exactly this many breakpoints.
fn Table.value_after(self, passed: Size, x: Fraction) -> Fraction {
  proved require @has_passed(passed, x.exact())
  claim result.exact() == @meaning(x.exact()) by { @look_up(passed, x.exact()) }

  if @has_breakpoint(passed, x) {
    @breakpoints[passed].value
  } else {
    @line_after(passed).value_at(x)
  }
}

fn Table.has_breakpoint(self, index: Size, x: Fraction) -> Bool {
  claim result == (index < @breakpoints.size and @breakpoints[index].x.exact() == x.exact())

  index < @breakpoints.size and @breakpoints[index].x == x
}

// Makes the function follow `point` from its input onward, and leaves it alone below that.
// Every breakpoint is added here, which is what keeps a table in its one form.
internal fn Table.set_from(edit self, take point: Breakpoint) {
  claim if (old self).is_stepped() and (old point).after.is_constant() { @is_stepped() }
  claim every x: Rational {
    @meaning(x)
      == if x.is_below((old point).x.exact()) {
        (old self).meaning(x)
      } else {
        (old point).meaning(x)
      }
  }

  while @breakpoints.last() is some(last) and last.x.compare(point.x) >= 0 {
    invariant every x: Rational {
      if x.is_below(point.x.exact()) { @meaning(x) == (old self).meaning(x) }
    }

    _ = @breakpoints.pop()
  }

  before = @line_after(@breakpoints.size)
  if point.after != before or point.value != before.value_at(point.x) { @breakpoints.push(point) }
}

// Makes the function follow a line from this bound onward, and leaves it alone below that.
internal fn Table.follow_from(edit self, low: Bound, after: Line) {
  claim if (old self).is_stepped() and after.is_constant() { @is_stepped() }
  claim every x: Rational {
    @meaning(x) == if low.allows_above(x) { after.meaning(x) } else { (old self).meaning(x) }
  }

  match low {
    :unbounded => self = Table.straight(after)
    :open(x) => @set_from(Breakpoint { x, value: @value_at(x), after })
    :closed(x) => @set_from(Breakpoint { x, value: after.value_at(x), after })
  }
}

// A stretch on which both factors of a product slope, and the lines that they follow there. The
// boxes keep it small, since each level of a formula has room for one on the stack.
internal data Curve { stretch: Interval, left: Box<Line>, right: Box<Line> }

// The stretch holds more than one input, but not its ends, and both lines slope.
internal spec fn Curve.is_proper(self) -> Bool {
  @stretch.is_stretch()
    and @stretch.low is not :closed(_)
    and @stretch.high is not :closed(_)
    and not @left.is_constant()
    and not @right.is_constant()
}

internal spec fn Curve.is_between(self, left: Table, right: Table) -> Bool {
  opaque
  @is_proper() and left.follows(@left, @stretch) and right.follows(@right, @stretch)
}

internal fn Table.add(self, other: Table) -> Table {
  claim if @is_stepped() and other.is_stepped() { result.is_stepped() }
  claim every x: Rational { result.meaning(x) == @meaning(x).plus(other.meaning(x)) }

  combine(self, :add, other) catch _ { panic("a sum of lines is straight") }
}

internal fn Table.mul(self, other: Table) -> Table fails Curve {
  claim if fails Curve(found) { found.is_between(self, other) }
  claim if @is_stepped() or other.is_stepped() { succeeds }
  claim if @is_stepped() and other.is_stepped() { succeeds and result.is_stepped() }
  claim every x: Rational {
    if succeeds { result.meaning(x) == @meaning(x).times(other.meaning(x)) }
  }

  combine(self, :multiply, other)
}

internal fn Table.neg(self) -> Table {
  claim if @is_stepped() { result.is_stepped() }
  claim every x: Rational { result.meaning(x) == @meaning(x).negated() } by {
    rational.zero_and_one(@meaning(x))
  }

  @mul(Table.constant(Fraction(-1))) catch _ { panic("a constant doesn't slope") }
}

type Operation = add | multiply

spec fn Operation.apply(self, left: Rational, right: Rational) -> Rational {
  match self {
    :add => left.plus(right)
    :multiply => left.times(right)
  }
}

fn Operation.on_values(self, left: Fraction, right: Fraction) -> Fraction {
  claim result.exact() == @apply(left.exact(), right.exact())

  match self {
    :add => left.add(right)
    :multiply => left.mul(right)
  }
}

fn Operation.on_lines(self, left: Line, right: Line) -> Line? {
  claim (result is none)
    == (self == :multiply and not left.is_constant() and not right.is_constant())
  claim if left.is_constant() and right.is_constant() {
    result is some(joined) and joined.is_constant()
  }

  claim every x: Rational {
    if result is some(joined) {
      joined.meaning(x) == @apply(left.meaning(x), right.meaning(x))
    }
  }

  match self {
    :add => left.add(right)
    :multiply => left.mul(right)
  }
}

// Walks through the breakpoints of both tables in order. `i` and `j` count those that are behind.
fn combine(left: Table, operation: Operation, right: Table) -> Table fails Curve {
  claim if fails Curve(found) { found.is_between(left, right) }
  claim if operation == :add or left.is_stepped() or right.is_stepped() { succeeds }
  claim if left.is_stepped() and right.is_stepped() { succeeds and result.is_stepped() }
  claim every x: Rational {
    if succeeds {
      result.meaning(x) == operation.apply(left.meaning(x), right.meaning(x))
    }
  }

  first = operation.on_lines(left.first, right.first) else fail curve(:unbounded, left, 0, right, 0)

  prove every y: Rational {
    if left.is_before(0, y) and right.is_before(0, y) {
      first.meaning(y) == operation.apply(left.meaning(y), right.meaning(y))
    }
  } by {
    left.follows_gap(0)
    right.follows_gap(0)
  }

  var combined = Table.straight(first), i: Size = 0, j: Size = 0
  while next_breakpoint(left, i, right, j) is some(x) {
    invariant i <= left.breakpoints.size and j <= right.breakpoints.size

    // Each breakpoint that's behind us is below each one that's ahead, in either table.
    invariant if i > 0 and j < right.breakpoints.size {
      left.breakpoints[i - 1].x.exact().is_below(right.breakpoints[j].x.exact())
    }

    invariant if j > 0 and i < left.breakpoints.size {
      right.breakpoints[j - 1].x.exact().is_below(left.breakpoints[i].x.exact())
    }

    // The result is right up to the next breakpoint.
    invariant every y: Rational {
      if left.is_before(i, y) and right.is_before(j, y) {
        combined.meaning(y) == operation.apply(left.meaning(y), right.meaning(y))
      }
    }

    decreases left.breakpoints.size - i + right.breakpoints.size - j

    value = operation.on_values(left.value_after(i, x), right.value_after(j, x))
    if left.has_breakpoint(i, x) { i += 1 }
    if right.has_breakpoint(j, x) { j += 1 }
    after = operation.on_lines(left.line_after(i), right.line_after(j))
      else fail curve(:open(x), left, i, right, j)

    prove every y: Rational {
      if x.exact().is_below(y) and left.is_before(i, y) and right.is_before(j, y) {
        after.meaning(y) == operation.apply(left.meaning(y), right.meaning(y))
      }
    } by {
      left.follows_gap(i)
      right.follows_gap(j)
    }

    // Without this step, the proof takes several times as long.
    prove if left.is_stepped() and right.is_stepped() { after.is_constant() }
    combined.set_from(Breakpoint { x, value, after })
  }

  combined
}

fn next_breakpoint(left: Table, i: Size, right: Table, j: Size) -> Fraction? {
  a = left.breakpoints.get(i) else return (try right.breakpoints.get(j)).x
  b = right.breakpoints.get(j) else return a.x
  if a.x.compare(b.x) <= 0 { a.x } else { b.x }
}

// The curve that runs from `low` to the next breakpoint.
fn curve(take low: Bound, left: Table, i: Size, right: Table, j: Size) -> Curve {
  proved require left.has_in_gap(i, low) and right.has_in_gap(j, low)
  claim if not left.gap_line(i).is_constant() and not right.gap_line(j).is_constant() {
    result.is_between(left, right)
  } by {
    left.follows_gap(i)
    right.follows_gap(j)
  }

  high: Bound = if next_breakpoint(left, i, right, j) is some(x) { :open(x) } else { :unbounded }
  Curve {
    stretch: Interval { low, high },
    left: Box.of(left.line_after(i)),
    right: Box.of(right.line_after(j)),
  }
}
