// Flattens a formula in one variable into an exact table of straight pieces.

pub module
