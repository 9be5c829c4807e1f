# piecewise

A Stet package that flattens a formula in one variable into an exact table of straight pieces.
SPEC.md describes it.
