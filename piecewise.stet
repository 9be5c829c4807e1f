// Flattens a formula in one variable into an exact table of straight pieces.

pub module

import ./core/fraction

pub type Denominator = fraction.Denominator

pub type Fraction = fraction.Fraction
