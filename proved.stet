// Rules about more than one call. This file is only here for its proofs.

import ./core/rational { Rational }
import ./piecewise { Formula, flatten }

// Formulas that describe the same function give the same table.
pub proof fn same_function_same_table(first: Formula, second: Formula) {
  require every x: Rational { first.meaning(x) == second.meaning(x) }
  claim if flatten(first) returns a and flatten(second) returns b { a == b }

  if flatten(first) returns a and flatten(second) returns b { a.is_unique(b) }
}
