// Flattens a formula in one variable into an exact table of straight pieces.

pub module

import ./core/formula
import ./core/fraction

pub type Fraction = fraction.Fraction
pub type Denominator = fraction.Denominator

pub type Formula = formula.Formula
pub type Operands = formula.Operands
pub type Branch = formula.Branch
pub type Condition = formula.Condition
pub type Comparison = formula.Comparison
