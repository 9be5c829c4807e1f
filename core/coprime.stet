// Whole numbers with no common factor. These laws show that a result is in lowest terms without
// looking for its greatest common divisor.

part of rational

pub spec fn are_coprime(a: Int, b: Int) -> Bool { gcd(magnitude(a), magnitude(b)) == 1 }

// Bézout's identity: some multiples of two numbers add up to their greatest common divisor.
spec fn multipliers(a: Int, b: Int) -> (Int, Int) {
  opaque

  decreases magnitude(b)
  claim result.0 * a + result.1 * b == gcd(magnitude(a), magnitude(b))

  (sign_a, sign_b) = (if a < 0 { -1 } else { 1 }, if b < 0 { -1 } else { 1 })
  if b == 0 { return (sign_a, 0) }
  (u, v) = multipliers(magnitude(b), magnitude(a) % magnitude(b))
  (v * sign_a, (u - magnitude(a) / magnitude(b) * v) * sign_b)
}

proof fn coprime_by_multipliers(a: Int, b: Int, u: Int, v: Int) {
  require u * a + v * b == 1
  claim are_coprime(a, b)

  gcd_divides(magnitude(a), magnitude(b))
  common = gcd(magnitude(a), magnitude(b))
  (p, q) = (magnitude(a) / common, magnitude(b) / common)
  prove common * ((if a < 0 { -u } else { u }) * p + (if b < 0 { -v } else { v }) * q) == 1
}

pub proof fn coprime_commutes(a: Int, b: Int) {
  require are_coprime(a, b)
  claim are_coprime(b, a)
}

proof fn factors_are_coprime(a: Int, rest_of_a: Int, b: Int, rest_of_b: Int) {
  require are_coprime(a * rest_of_a, b * rest_of_b)
  claim are_coprime(a, b)

  (u, v) = multipliers(a * rest_of_a, b * rest_of_b)
  coprime_by_multipliers(a, b, u * rest_of_a, v * rest_of_b)
}

proof fn coprime_to_product(a: Int, b: Int, c: Int) {
  require are_coprime(a, b), are_coprime(a, c)
  claim are_coprime(a, b * c) and are_coprime(b * c, a)

  (u, v) = multipliers(a, b)
  (s, t) = multipliers(a, c)
  coprime_by_multipliers(a, b * c, u * s * a + u * t * c + v * b * s, v * t)
}

// Once each top has been cancelled against the other's bottom, a product is in lowest terms.
pub proof fn product_is_reduced(a: Rational, b: Rational) {
  spec left = ratio(a.top, b.bottom)
  spec right = ratio(b.top, a.bottom)
  claim a.times(b).top == left.top * right.top and a.times(b).bottom == left.bottom * right.bottom

  (g, h) = (gcd(magnitude(a.top), b.bottom), gcd(magnitude(b.top), a.bottom))
  factors_are_coprime(left.top, g, right.bottom, h)
  factors_are_coprime(right.top, h, left.bottom, g)
  coprime_to_product(left.top, left.bottom, right.bottom)
  coprime_to_product(right.top, left.bottom, right.bottom)
  (top, bottom) = (left.top * right.top, left.bottom * right.bottom)
  coprime_to_product(bottom, left.top, right.top)
  ratios_are_equal(top, bottom, a.top * b.top, a.bottom * b.bottom)
}

// Once its top has been cancelled against what the two bottoms share, a sum is in lowest terms.
pub proof fn sum_is_reduced(a: Rational, b: Rational) {
  spec common = gcd(a.bottom, b.bottom)
  spec rests = ratio(a.bottom, b.bottom)
  spec total = a.top * rests.bottom + b.top * rests.top
  spec part = ratio(total, common)
  claim a.plus(b).top == part.top and a.plus(b).bottom == part.bottom * rests.top * rests.bottom

  (left, right, cancelled) = (rests.top, rests.bottom, gcd(magnitude(total), common))
  coprime_commutes(left, right)
  sum_is_coprime_to_rest(a, left, common, right, b.top)
  sum_is_coprime_to_rest(b, right, common, left, a.top)
  factors_are_coprime(part.top, cancelled, left, 1)
  factors_are_coprime(part.top, cancelled, right, 1)
  coprime_to_product(part.top, part.bottom, left)
  coprime_to_product(part.top, part.bottom * left, right)
  bottom = part.bottom * left * right
  ratios_are_equal(part.top, bottom, a.top * b.bottom + b.top * a.bottom, a.bottom * b.bottom)
  ratio_of_parts(Rational { top: part.top, bottom })
}

// The sum's top has no factor in common with the part of one bottom that the other lacks.
proof fn sum_is_coprime_to_rest(
  a: Rational,
  rest: Int,
  common: Int,
  other_rest: Int,
  other_top: Int,
) {
  require a.bottom == rest * common, are_coprime(rest, other_rest)
  claim are_coprime(a.top * other_rest + other_top * rest, rest)

  factors_are_coprime(a.top, 1, rest, common)
  coprime_to_product(rest, a.top, other_rest)
  (u, v) = multipliers(a.top * other_rest, rest)
  coprime_by_multipliers(a.top * other_rest + other_top * rest, rest, u, v - u * other_top)
}
