// The inputs at which a formula uses one of its parts.

import ./chain { Chain }
import ./interval { Interval }
import ./rational { Rational }
import ./region { Region }

// A scope keeps the region of each condition on the way down to the part. Few products need to know
// where those overlap, and working it out for every branch of a chain would take quadratic time.
internal type Scope = everywhere | within(read Scope, read Region) | after(read Scope, read Chain)

internal spec fn Scope.has(self, x: Rational) -> Bool {
  match self {
    :everywhere => true
    :within(outer, region) => outer.has(x) and region.has(x)
    :after(outer, earlier) => outer.has(x) and earlier.taken(x) is none
  }
}

internal spec fn Scope.has_all(self, stretch: Interval) -> Bool {
  every x: Rational {
    if stretch.covers(x) { @has(x) }
  }
}

internal fn Scope.narrowed(self, region: Region) -> Scope {
  claim every x: Rational { result.has(x) == (@has(x) and region.has(x)) }

  :within(self, region)
}

// The inputs that none of the earlier branches takes.
internal fn Scope.past(self, earlier: Chain) -> Scope {
  claim every x: Rational { result.has(x) == (@has(x) and earlier.taken(x) is none) }

  :after(self, earlier)
}

// The part of the region that's in the scope. The innermost conditions come first, since they're
// usually the smallest.
internal fn Scope.part_of(self, take region: Region) -> Region {
  claim every x: Rational { result.has(x) == (@has(x) and (old region).has(x)) }

  match self {
    :everywhere => region
    :within(outer, condition) => outer.part_of(region.intersection(condition))
    :after(outer, earlier) => outer.part_of(earlier.untaken_part_of(region))
  }
}
