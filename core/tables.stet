// A function of x that's straight between its breakpoints, and the sums and products of two.

part pieces, shape, solve, write_back

import ./flatten { flatten }
import ./formula { Branch, Condition, Formula, Operands }
import ./fraction { Fraction }
import ./interval { Bound, Interval }
import ./line { Line }
import ./region { Region }

// An input where the function leaves its line. It has `value` exactly there, and follows `after`
// from there to the next breakpoint.
pub data Breakpoint { x: Fraction, value: Fraction, after: Line }

// The function follows `first` up to its first breakpoint. The breakpoints are in order, and none
// is needless, so each function has just one table, and `==` compares functions.
pub type Table { pub readonly first: Line, pub readonly breakpoints: List<Breakpoint> }

Table is Equal

internal fn Table.straight(take only: Line) -> Table { Table { first: only, breakpoints: [] } }

internal fn Table.constant(take value: Fraction) -> Table { Table.straight(Line.flat(value)) }

pub fn Table.value_at(self, x: Fraction) -> Fraction {
  passed = @breakpoints.partition_point(point => point.x.compare(x) < 0)
  @value_after(passed, x)
}

// The line that the function follows once this many breakpoints are behind it.
internal fn Table.line_after(self, passed: Size) -> read Line {
  if passed == 0 { @first } else { @breakpoints[passed - 1].after }
}

// The value at an input that's beyond exactly this many breakpoints.
fn Table.value_after(self, passed: Size, x: Fraction) -> Fraction {
  if @has_breakpoint(passed, x) {
    @breakpoints[passed].value
  } else {
    @line_after(passed).value_at(x)
  }
}

fn Table.has_breakpoint(self, index: Size, x: Fraction) -> Bool {
  index < @breakpoints.size and @breakpoints[index].x == x
}

// Makes the function follow `point` from its input onward, and leaves it alone below that.
// Every breakpoint is added here, which is what keeps a table in its one form.
internal fn Table.set_from(edit self, take point: Breakpoint) {
  while @breakpoints.last() is some(last) and last.x.compare(point.x) >= 0 {
    _ = @breakpoints.pop()
  }

  before = @line_after(@breakpoints.size)
  is_needless = point.after == before and point.value == before.value_at(point.x)
  if not is_needless { @breakpoints.push(point) }
}

// A stretch on which both factors of a product slope.
internal data Curve { stretch: Interval }

internal fn Table.add(self, other: Table) -> Table {
  combine(self, :add, other) catch _ { panic("a sum of lines is straight") }
}

internal fn Table.mul(self, other: Table) -> Table fails Curve { combine(self, :multiply, other) }

internal fn Table.neg(self) -> Table {
  @mul(Table.constant(Fraction(-1))) catch _ { panic("a constant doesn't slope") }
}

type Operation = add | multiply

fn Operation.on_values(self, left: Fraction, right: Fraction) -> Fraction {
  match self {
    :add => left.add(right)
    :multiply => left.mul(right)
  }
}

fn Operation.on_lines(self, left: Line, right: Line) -> Line? {
  match self {
    :add => left.add(right)
    :multiply => left.mul(right)
  }
}

// Walks through the breakpoints of both tables in order. `i` and `j` count those that are behind.
fn combine(left: Table, operation: Operation, right: Table) -> Table fails Curve {
  first = operation.on_lines(left.first, right.first)
    else fail curve(:unbounded, next_breakpoint(left, 0, right, 0))

  var combined = Table.straight(first), i: Size = 0, j: Size = 0
  while next_breakpoint(left, i, right, j) is some(x) {
    value = operation.on_values(left.value_after(i, x), right.value_after(j, x))
    if left.has_breakpoint(i, x) { i += 1 }
    if right.has_breakpoint(j, x) { j += 1 }
    after = operation.on_lines(left.line_after(i), right.line_after(j))
      else fail curve(:open(x), next_breakpoint(left, i, right, j))

    combined.set_from(Breakpoint { x, value, after })
  }

  combined
}

fn next_breakpoint(left: Table, i: Size, right: Table, j: Size) -> Fraction? {
  a = left.breakpoints.get(i) else return (try right.breakpoints.get(j)).x
  b = right.breakpoints.get(j) else return a.x
  if a.x.compare(b.x) <= 0 { a.x } else { b.x }
}

fn curve(take low: Bound, take end: Fraction?) -> Curve {
  Curve { stretch: Interval { low, high: if end is some(x) { :open(x) } else { :unbounded } } }
}
