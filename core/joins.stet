// The sum, the minimum and the maximum of any number of tables.

import ./formula { Comparison }
import ./fraction { Fraction }
import ./rational { Rational, greatest_of, least_of, sum_of }
import ./region { Region }
import ./tables { Table }

internal type Join = sum | min | max

internal spec fn Join.of_two(self, left: Rational, right: Rational) -> Rational {
  match self {
    :sum => left.plus(right)
    :min => left.min(right)
    :max => left.max(right)
  }
}

internal spec fn Join.of_all(self, values: [Rational]) -> Rational {
  match self {
    :sum => sum_of(values)
    :min => least_of(values)
    :max => greatest_of(values)
  }
}

internal spec fn values_at(functions: [Table], x: Rational) -> [Rational] {
  functions.map(function => function.meaning(x))
}

// A list can be joined in two parts.
proof fn Join.splits(self, values: [Rational], at: Int) {
  require 0 < at < values.size
  decreases values.size
  claim @of_all(values) == @of_two(@of_all(values[..at]), @of_all(values[at..]))

  if at < values.size - 1 {
    last = values.size - 1
    @splits(values[..last], at)
    rational.plus_associates(@of_all(values[..at]), @of_all(values[at..last]), values[last])
  }
}

internal fn absolute(function: Table) -> Table {
  claim every x: Rational { result.meaning(x) == function.meaning(x).abs() }

  join(function, :max, function.neg())
}

internal fn join(left: Table, how: Join, right: Table) -> Table {
  claim every x: Rational {
    result.meaning(x) == how.of_two(left.meaning(x), right.meaning(x))
  }

  match how {
    :sum => left.add(right)
    :min => better_of(left, :less, right)
    :max => better_of(left, :greater, right)
  }
}

// Follows `left` where it compares with `right` in this way, and `right` everywhere else.
fn better_of(left: Table, is_better: Comparison, right: Table) -> Table {
  claim every x: Rational {
    result.meaning(x)
      == if is_better.accepts(left.meaning(x).order(right.meaning(x))) {
        left.meaning(x)
      } else {
        right.meaning(x)
      }
  } by {
    rational.sign_of_difference(left.meaning(x), right.meaning(x))
    rational.difference_adds_back(left.meaning(x), right.meaning(x))
  }

  lead = left.add(right.neg())
  right.add(Region.of(lead, is_better).restrict(lead))
}

// Only a sum may be of no functions. Halving keeps a long list from taking quadratic time.
internal fn join_all(how: Join, functions: [Table]) -> Table {
  require how == :sum or not functions.is_empty()
  decreases functions.size
  claim every x: Rational { result.meaning(x) == how.of_all(values_at(functions, x)) } by {
    if functions.size > 1 { how.splits(values_at(functions, x), functions.size / 2) }
  }

  if functions.is_empty() { return Table.constant(Fraction(0)) }
  if functions.size == 1 { return functions[0] }
  half = functions.size / 2
  join(join_all(how, functions[..half]), how, join_all(how, functions[half..]))
}
