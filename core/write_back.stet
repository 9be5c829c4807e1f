// Writes a table back as a simple formula.

part of tables

// Returns a formula for the same function. That's a line, a minimum or a maximum of lines, or one
// of those inside the other, if taking the lines in order gives such a formula. Otherwise it's one
// chain of conditions on x.
pub fn Table.to_formula(self) -> Formula {
  if @propose_caps() is some(proposal) and @is_table_of(proposal) { return proposal }
  @chain_of_cases()
}

fn Table.is_table_of(self, proposal: Formula) -> Bool {
  proposed = flatten(proposal) catch _ { panic("a formula made of lines is straight") }
  proposed == self
}

// Reads each upward bend as a maximum and each downward one as a minimum, and gives up if the bends
// change direction twice. The proposal may be wrong, as when there's a jump, or one line cuts
// another's piece.
fn Table.propose_caps(self) -> Formula? {
  lines = List.filled_by(@breakpoints.size + 1, at => @line_after(at).to_formula())
  bends_up = List.filled_by(
    @breakpoints.size,
    at => @line_after(at).slope.compare(@line_after(at + 1).slope) < 0,
  )
  first_is_up = bends_up.first() else return lines[0]
  turn = bends_up.find(not first_is_up) else return extreme_of(lines, first_is_up)
  if bends_up[turn..].has(first_is_up) { return none }

  inner = extreme_of(copy lines[..turn + 1], first_is_up)
  extreme_of([inner] + lines[turn + 1..], not first_is_up)
}

fn extreme_of(take operands: Operands, is_max: Bool) -> Formula {
  if is_max { :max(operands) } else { :min(operands) }
}

// A branch only has to test where its piece ends, since the earlier ones took all that's below it.
fn Table.chain_of_cases(self) -> Formula {
  pieces = @pieces()
  var branches = List<Branch>()
  for at, each in pieces {
    // A line that's broken at a single input needs no branch of its own before that input's.
    resumes = pieces.get(at + 2) is some(later) and later.line == each.line
    if resumes and pieces[at + 1].interval.only_input() is not none { continue }

    condition = end_test(each.interval) else break
    branches.push(Branch { condition, value: each.line.to_formula() })
  }

  :cases(branches, @line_after(@breakpoints.size).to_formula())
}

// Returns none for the last piece, which has no end.
fn end_test(covered: Interval) -> Condition? {
  if covered.only_input() is some(x) { return :compare(:x, :equal, :number(x)) }
  match covered.high {
    :unbounded => none
    :open(x) => :compare(:x, :less, :number(x))
    :closed(x) => :compare(:x, :at_most, :number(x))
  }
}
