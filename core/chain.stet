// The branches of a chain of conditions, which are joined into one table as they're flattened.

import ./rational { Rational, integer }
import ./region { Region }
import ./tables { Table }

// The branches so far. Each run is longer than the next, and only runs of the same length are
// joined, which keeps a long chain from taking quadratic time.
internal type Chain { runs: List<Run> }

// Some branches in a row. `unmet` is where none of their conditions holds. `value` is 0 there, and
// elsewhere it's the value of the first branch whose condition does.
type Run { value: Table, unmet: Region, doublings: Int }
  claim every x: Rational {
    if @unmet.has(x) { @value.meaning(x) == integer(0) }
  }

// The value of the first branch whose condition holds at x, if there is one.
internal spec fn Chain.taken(self, x: Rational) -> Rational? { taken_in(@runs, x) }

spec fn taken_in(runs: [Run], x: Rational) -> Rational? {
  last = runs.last() else return none
  taken_in(runs[..runs.size - 1], x) else last.taken(x)
}

spec fn Run.taken(self, x: Rational) -> Rational? {
  if @unmet.has(x) { none } else { @value.meaning(x) }
}

internal fn Chain.new() -> Chain {
  claim every x: Rational { result.taken(x) is none }

  Chain { runs: [] }
}

// Adds a branch at the end. `holds` is where its condition does.
internal fn Chain.add(edit self, holds: Region, value: Table) {
  claim every x: Rational {
    @taken(x) == ((old self).taken(x) else if holds.has(x) { some(value.meaning(x)) } else { none })
  }

  var run = Run { value: holds.restrict(value), unmet: holds.complement(), doublings: 0 }
  while @runs.last() is some(last) and last.doublings == run.doublings {
    invariant every x: Rational {
      (@taken(x) else run.taken(x))
        == ((old self).taken(x) else if holds.has(x) { some(value.meaning(x)) } else { none })
    }

    run = last.followed_by(run)
    _ = @runs.pop()
  }

  @runs.push(run)
}

// The table of the whole chain, which has the value of `rest` wherever no branch is taken.
internal fn Chain.or_else(self, take rest: Table) -> Table {
  claim every x: Rational { result.meaning(x) == (@taken(x) else (old rest).meaning(x)) }

  for at, run in reverse @runs {
    invariant every x: Rational {
      (taken_in(@runs[..at], x) else rest.meaning(x)) == (@taken(x) else (old rest).meaning(x))
    }

    rest = run.or_else(rest)
  }

  rest
}

// The part of the region where no branch is taken.
internal fn Chain.untaken_part_of(self, take region: Region) -> Region {
  claim every x: Rational { result.has(x) == ((old region).has(x) and @taken(x) is none) }

  for at, run in reverse @runs {
    invariant every x: Rational {
      (region.has(x) and taken_in(@runs[..at], x) is none)
        == ((old region).has(x) and @taken(x) is none)
    }

    region = region.intersection(run.unmet)
  }

  region
}

fn Run.followed_by(self, next: Run) -> Run {
  claim every x: Rational { result.taken(x) == (@taken(x) else next.taken(x)) }

  Run {
    value: @or_else(next.value),
    unmet: @unmet.intersection(next.unmet),
    doublings: @doublings + 1,
  }
}

fn Run.or_else(self, rest: Table) -> Table {
  claim every x: Rational { result.meaning(x) == (@taken(x) else rest.meaning(x)) }

  @value.add(@unmet.restrict(rest))
}
