// The sum, the minimum, the maximum and the product of any number of tables.

import ./formula { Comparison }
import ./fraction { Fraction }
import ./region { Region }
import ./tables { Curve, Table }

internal type Join = sum | min | max

internal fn join(left: Table, how: Join, right: Table) -> Table {
  match how {
    :sum => left.add(right)
    :min => extreme(left, :less, right)
    :max => extreme(left, :greater, right)
  }
}

// Follows `left` where it compares with `right` in this way, and `right` everywhere else.
fn extreme(left: Table, is_better: Comparison, right: Table) -> Table {
  lead = left.add(right.neg())
  right.add(Region.of(lead, is_better).restrict(lead))
}

// Only a sum may be of no functions. Halving keeps a long list from taking quadratic time.
internal fn join_all(how: Join, functions: [Table]) -> Table {
  require how == :sum or not functions.is_empty()

  if functions.is_empty() { return Table.constant(Fraction(0)) }
  if functions.size == 1 { return functions[0] }
  half = functions.size / 2
  join(join_all(how, functions[..half]), how, join_all(how, functions[half..]))
}

// Returns a table that's the product within `used`, and fails if the product is curved there.
internal fn product(factors: [Table], used: Region) -> Table fails Curve {
  one = Table.constant(Fraction(1))
  multiply_all(one, factors) catch _ {
    // Two factors slope together. That's harmless outside `used`, or where a third is zero, so we
    // try again from a start that's zero in those places.
    var needed = used
    for factor in factors { needed = needed.intersection(Region.of(factor, :not_equal)) }
    multiply_all(needed.restrict(one), factors)
  }
}

fn multiply_all(start: Table, factors: [Table]) -> Table fails Curve {
  var total = copy start
  for factor in factors { total = total.mul(factor) }
  total
}
