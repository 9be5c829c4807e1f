// Writes a table back as a simple formula.

part of tables

// Returns a formula for the same function. That's a line, a minimum or a maximum of lines, or one
// of those inside the other, if taking the lines in order gives such a formula. Otherwise it's one
// chain of conditions on x.
pub fn Table.to_formula(self) -> Formula {
  claim terminates
  claim never panics except ["deep recursion"]
  claim every x: Rational { result.meaning(x) == @meaning(x) }

  if @propose_caps() is some(proposal) and @is_table_of(proposal) { return proposal }
  @chain_of_cases()
}

fn Table.is_table_of(self, proposal: Formula) -> Bool {
  proved require proposal.is_made_of_lines()

  proposed = flatten(proposal) catch _ { panic("a formula made of lines is straight") }
  proposed == self
}

// Reads each upward bend as a maximum and each downward one as a minimum, and gives up if the bends
// change direction twice. The proposal may be wrong, as when there's a jump, or one line cuts
// another's piece.
fn Table.propose_caps(self) -> Formula? {
  claim if result is some(proposal) { proposal.is_made_of_lines() }

  lines = List.filled_by(@breakpoints.size + 1, at => @line_after(at).to_formula())
  bends_up = List.filled_by(
    @breakpoints.size,
    at => @line_after(at).slope.compare(@line_after(at + 1).slope) < 0,
  )
  first_is_up = bends_up.first() else return lines[0]
  turn = bends_up.find(not first_is_up) else return min_or_max(lines, first_is_up)
  if bends_up[turn..].has(first_is_up) { return none }

  inner = min_or_max(copy lines[..turn + 1], first_is_up)
  min_or_max([inner] + lines[turn + 1..], not first_is_up)
}

fn min_or_max(take operands: Operands, is_max: Bool) -> Formula {
  claim result.is_made_of_lines() == every operand in old operands { operand.is_made_of_lines() }

  if is_max { :max(operands) } else { :min(operands) }
}

// A branch only has to test where its piece ends, since the earlier ones took all that's below it.
fn Table.chain_of_cases(self) -> Formula {
  claim every x: Rational { result.meaning(x) == @meaning(x) }

  pieces = @pieces()
  prove every x: Rational {
    any each in pieces { each.interval.covers(x) }
  } by {
    unfold pieces_at(pieces, x)
  }

  var branches = List<Branch>()
  for at, each in pieces[..pieces.size - 1] {
    invariant every x: Rational { @agrees_if_taken(branches, x) }

    // An input that an earlier piece left without a branch is on the next stretch's line.
    spec next_stretch = if pieces[at].interval.is_stretch() { at } else { at + 1 }

    invariant every x: Rational {
      every earlier in 0..at {
        if is_left_over(branches, x) and pieces[earlier].interval.covers(x) {
          @meaning(x) == pieces[next_stretch].line.meaning(x)
        }
      }
    }

    prove each.is_distinct_from(pieces[at + 1])
    prove each.interval.is_stretch() or pieces[at + 1].interval.is_stretch()

    // A line that's broken at a single input needs no branch of its own before that input's.
    resumes = pieces.get(at + 2) is some(later) and later.line == each.line
    if resumes and pieces[at + 1].interval.only_input() is not none { continue }

    condition = end_test(each.interval) else panic("only the last piece has no end")
    prove every x: Rational {
      every earlier in 0..=at {
        if pieces[earlier].interval.covers(x) and (each.interval.is_stretch() or earlier == at) {
          condition.is_met(x)
        }
      }
    }

    branches.push(Branch { condition, value: each.line.to_formula() })
  }

  :cases(branches, pieces[pieces.size - 1].line.to_formula())
}

// No branch takes x.
spec fn is_left_over(branches: [Branch], x: Rational) -> Bool {
  every branch in branches { not branch.condition.is_met(x) }
}

// If some branch takes x, it gives the table's value.
spec fn Table.agrees_if_taken(self, branches: [Branch], x: Rational) -> Bool {
  every at, branch in branches {
    if branch.condition.is_met(x) and is_left_over(branches[..at], x) {
      branch.value.meaning(x) == @meaning(x)
    }
  }
}

// Returns none for the last piece, which has no end.
fn end_test(covered: Interval) -> Condition? {
  claim (result is none) == (covered.high is :unbounded)
  claim every x: Rational {
    if result is some(test) and covered.is_inhabited() {
      test.is_met(x)
        == if covered.is_stretch() { covered.high.allows_below(x) } else { covered.covers(x) }
    }
  }

  if covered.only_input() is some(x) { return :compare(:x, :equal, :number(x)) }
  match covered.high {
    :unbounded => none
    :open(x) => :compare(:x, :less, :number(x))
    :closed(x) => :compare(:x, :at_most, :number(x))
  }
}
