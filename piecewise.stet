// Flattens a formula in one variable into an exact table of straight pieces.

pub module

import scan
import ./core/flatten as flattening
import ./core/formula
import ./core/fraction
import ./core/interval
import ./core/line
import ./core/parser
import ./core/rational
import ./core/tables

// Exact numbers. A Rational is only for claims, where it stands for a Fraction's value.
pub type Fraction = fraction.Fraction
pub type Denominator = fraction.Denominator
pub type Rational = rational.Rational

// The tree of a formula.
pub type Formula = formula.Formula
pub type Operands = formula.Operands
pub type Branch = formula.Branch
pub type Condition = formula.Condition
pub type Comparison = formula.Comparison

// How deeply `parse` lets text be nested, from 1 to 1,000 levels.
pub type NestingLimit = parser.NestingLimit

// A table, and what its methods return.
pub type Table = tables.Table
pub type Breakpoint = tables.Breakpoint
pub type Piece = tables.Piece
pub type Jump = tables.Jump
pub type Line = line.Line
pub type Interval = interval.Interval
pub type Bound = interval.Bound
pub type Extreme = tables.Extreme
pub type Cliff = tables.Cliff

// Why a formula or a text is refused.
pub type Curved = flattening.Curved
pub type Step = flattening.Step
pub type ParseError = scan.ParseError

// Why a question about a range is refused.
pub type EmptyRange = tables.EmptyRange
pub type Endless = tables.Endless

// Returns the formula's table, or fails if it uses a product where that's curved.
pub fn flatten(whole: Formula) -> Table fails Curved {
  // The table gives what the formula gives, at every input.
  claim every x: Fraction {
    if succeeds { result.value_at(x) == whole.value_at(x) }
  }

  claim every x: Rational {
    if succeeds { result.meaning(x) == whole.meaning(x) }
  }

  // A refusal names a product that's used and curved, and the path that leads to it.
  claim if fails Curved(curved) { curved.is_true_of(whole) }

  // If there's any such product, the formula is refused.
  claim every curved: Curved {
    if curved.is_true_of(whole) { fails }
  }

  // So any other formula gets a table, if there's enough memory and stack.
  claim terminates
  claim never panics except ["deep recursion"]

  flattening.flatten(whole)
}

// Reads a formula from text, such as "if x < 100 then 2 else min(0.03 * x, 25)".
// It refuses text that's nested more than `max_nesting` levels deep. A limit above the default, of
// 100, is only safe in a native program.
pub fn parse(text: Str, max_nesting: NestingLimit = parser.default_max_nesting) -> Formula
    fails ParseError {
  claim terminates
  claim never panics except ["deep recursion"]

  parser.parse(text, max_nesting)
}
