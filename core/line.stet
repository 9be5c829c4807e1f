// Straight lines with exact slopes.

import ./formula { Formula }
import ./fraction { Fraction }
import ./rational { Rational, commutes, integer, times_associates, times_distributes }

// The function `slope * x + intercept`.
pub data Line { slope: Fraction, intercept: Fraction }

pub spec fn Line.meaning(self, x: Rational) -> Rational {
  @slope.exact().times(x).plus(@intercept.exact())
}

internal spec fn Line.is_constant(self) -> Bool { @slope.exact() == integer(0) }

internal proof fn Line.is_set_by_two_points(self, other: Line, u: Rational, v: Rational) {
  require u != v, @meaning(u) == other.meaning(u), @meaning(v) == other.meaning(v)
  claim self == other

  (slope, intercept) =
    (@slope.exact().minus(other.slope.exact()), @intercept.exact().minus(other.intercept.exact()))
  @difference_at(other, u)
  @difference_at(other, v)
  rational.one_root(slope, intercept, u, v)
  rational.sign_of_difference(@slope.exact(), other.slope.exact())
  rational.sign_of_difference(@intercept.exact(), other.intercept.exact())
}

proof fn Line.difference_at(self, other: Line, x: Rational) {
  require @meaning(x) == other.meaning(x)
  claim @slope.exact()
      .minus(other.slope.exact())
      .times(x)
      .plus(@intercept.exact().minus(other.intercept.exact()))
    == integer(0)

  (slope, intercept) = (other.slope.exact(), other.intercept.exact())
  times_distributes(@slope.exact(), slope.negated(), x)
  rational.sums_regroup(
    @slope.exact().times(x),
    slope.negated().times(x),
    @intercept.exact(),
    intercept.negated(),
  )
  rational.negation_distributes(slope, x)
  rational.negation_distributes(slope.times(x), intercept)
  rational.zero_and_one(@meaning(x))
}

internal proof fn Line.moves_with_slope(self, a: Rational, b: Rational) {
  claim @meaning(b).order(@meaning(a)) == b.order(a) * @slope.exact().sign()

  rational.line_rises(@slope.exact(), @intercept.exact(), a, b)
  rational.order_of_sum(@meaning(a), b.minus(a).times(@slope.exact()))
  rational.sign_of_product(b.minus(a), @slope.exact())
  rational.sign_of_difference(b, a)
}

// Where a sloping line has this value.
internal spec fn Line.input_for(self, value: Rational) -> Rational {
  opaque

  require not @is_constant()
  claim @meaning(result) == value

  rest = value.minus(@intercept.exact())
  x = rest.over(@slope.exact())
  proof {
    rational.difference_adds_back(value, @intercept.exact())
    commutes(x, @slope.exact())
    commutes(rest, @intercept.exact())
  }

  x
}

// An input between x and `far`, so near x that the line is still on the same side of `height`.
internal spec fn Line.near(self, x: Rational, far: Rational, height: Rational) -> Rational {
  opaque

  require x != far
  claim x.min(far).is_below(result) and result.is_below(x.max(far))
  claim @meaning(x) == height or @meaning(result).order(height) == @meaning(x).order(height)

  crossing = if @is_constant() { far } else { @input_for(height) }
  end = if crossing.order(x) == far.order(x) and far.order(crossing) == far.order(x) {
    crossing
  } else {
    far
  }

  found = rational.between(x.min(end), x.max(end))
  proof {
    @moves_with_slope(crossing, x)
    @moves_with_slope(crossing, found)
  }

  found
}

pub fn Line.flat(take value: Fraction) -> Line {
  claim result.is_constant() and result.intercept == old value
  claim every x: Rational { result.meaning(x) == (old value).exact() }

  Line { slope: Fraction(0), intercept: value }
}

pub fn Line.is_flat(self) -> Bool { @slope.is_zero() }

pub fn Line.value_at(self, x: Fraction) -> Fraction {
  claim result.exact() == @meaning(x.exact())

  if @is_flat() { @intercept } else { @slope.mul(x).add(@intercept) }
}

internal fn Line.add(self, other: Line) -> Line {
  claim every x: Rational { result.meaning(x) == @meaning(x).plus(other.meaning(x)) } by {
    times_distributes(@slope.exact(), other.slope.exact(), x)
    rational.sums_regroup(
      @slope.exact().times(x),
      other.slope.exact().times(x),
      @intercept.exact(),
      other.intercept.exact(),
    )
  }

  Line { slope: @slope.add(other.slope), intercept: @intercept.add(other.intercept) }
}

internal fn Line.scaled(self, factor: Fraction) -> Line {
  claim every x: Rational { result.meaning(x) == @meaning(x).times(factor.exact()) } by {
    times_distributes(@slope.exact().times(x), @intercept.exact(), factor.exact())
    times_associates(@slope.exact(), x, factor.exact())
    times_associates(@slope.exact(), factor.exact(), x)
  }

  Line { slope: @slope.mul(factor), intercept: @intercept.mul(factor) }
}

// Returns none if both lines slope, since their product is then curved.
internal fn Line.mul(self, other: Line) -> Line? {
  claim (result is none) == (not @is_constant() and not other.is_constant())
  claim if @is_constant() and other.is_constant() {
    result is some(product) and product.is_constant()
  }

  claim every x: Rational {
    if result is some(product) { product.meaning(x) == @meaning(x).times(other.meaning(x)) }
  }

  if other.is_flat() { return @scaled(other.intercept) }
  if @is_flat() { other.scaled(@intercept) } else { none }
}

// Returns where the line crosses zero, or none if it's flat.
internal fn Line.root(self) -> Fraction? {
  claim (result is none) == @is_constant()
  claim every x: Rational {
    if result is some(root) {
      @meaning(x).sign() == x.order(root.exact()) * @slope.exact().sign()
    }
  } by {
    if result is some(root) {
      rational.sign_of_line(@slope.exact(), @intercept.exact(), root.exact(), x)
    }
  }

  @intercept.neg().div(@slope)
}

// Writes the line without a needless 0 or 1, as in "x - 2" or "5 - 3 * x".
pub fn Line.to_formula(self) -> Formula {
  claim result.is_made_of_lines()
  claim every x: Rational { result.meaning(x) == @meaning(x) } by {
    rational.negation_distributes(@slope.exact(), x)
  }

  if @is_flat() { return :number(@intercept) }
  if @intercept.is_zero() { return multiple_of_x(@slope) }
  if @intercept.is_negative() {
    :sum([multiple_of_x(@slope), :negated(:number(@intercept.neg()))])
  } else if @slope.is_negative() {
    :sum([:number(@intercept), :negated(multiple_of_x(@slope.neg()))])
  } else {
    :sum([multiple_of_x(@slope), :number(@intercept)])
  }
}

fn multiple_of_x(factor: Fraction) -> Formula {
  claim every x: Rational { result.meaning(x) == factor.exact().times(x) }
  claim result.is_made_of_lines()

  if factor == Fraction(1) { return :x }
  if factor == Fraction(-1) { :negated(:x) } else { :product([:number(factor), :x]) }
}

Line is Shown {
  fn text(self) -> Text { "{@to_formula()}" }
}
