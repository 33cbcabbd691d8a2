// The terms in which claims state the rules of rounding. They use only a float's own operations,
// and none of the code that they judge.

// Each of the next four checks a float's answer by undoing the operation, and so accepts every
// exact one. `mul_add` doesn't round its product. The last three cover only operands of moderate
// size, since a smaller remainder could be rounded to zero.

pub spec fn is_exact_sum(a: F64, b: F64) -> Bool {
  sum = a + b
  sum.is_finite() and sum - a == b and sum - b == a
}

pub spec fn is_exact_product(a: F64, b: F64) -> Bool {
  is_moderate(a) and is_moderate(b) and (a * b).is_finite() and a.mul_add(b, -(a * b)) == 0.0
}

pub spec fn is_exact_quotient(a: F64, b: F64) -> Bool {
  is_moderate(a) and is_moderate(b) and (a / b).is_finite() and b.mul_add(-(a / b), a) == 0.0
}

pub spec fn is_exact_root(a: F64) -> Bool {
  is_moderate(a) and a > 0.0 and a.sqrt().mul_add(-a.sqrt(), a) == 0.0
}

spec fn is_moderate(x: F64) -> Bool { x == 0.0 or 1e-120 <= x.abs() <= 1e120 }

// Zeros of either sign count as equal. An exact zero times noise has both.
pub spec fn are_one_finite_value(copies: [F64; 8]) -> Bool {
  every i in 0..8 { copies[i] == copies[0] and copies[i].is_finite() }
}

pub spec fn are_one_infinity_or_nan(copies: [F64; 8]) -> Bool {
  opaque

  every i in 0..8 {
    identical(copies[i], copies[0]) and not copies[i].is_finite()
  }
}

pub spec fn straddle_zero(copies: [F64; 8]) -> Bool {
  opaque

  (any i in 0..8 { copies[i] < 0.0 }) and any i in 0..8 { copies[i] > 0.0 }
}

pub proof fn only_zeros_can_differ(copies: [F64; 8]) {
  claim if are_one_finite_value(copies) and copies[0] != 0.0 {
    every i in 0..8 { identical(copies[i], copies[0]) }
  }
}

// Whether x is the float that plain arithmetic gives, or the next one on either side of it.
pub spec fn is_beside(x: F64, plain: F64) -> Bool {
  opaque

  x == plain
    or (x.is_nan() and plain.is_nan())
    or x == plain.nextafter(F64.infinity())
    or x == plain.nextafter(-F64.infinity())
}

// Returns a hypotenuse that takes no arithmetic, since a side is NaN, infinite or zero.
pub spec fn evident_length(a: F64, b: F64) -> F64? {
  if a.is_nan() or b.is_nan() { return F64.nan() }
  if not a.is_finite() or not b.is_finite() { return F64.infinity() }
  if a == 0.0 { b.abs() } else if b == 0.0 { a.abs() } else { none }
}

// Whether a and b are c and d, apart from their order and their signs.
pub spec fn are_same_sides(a: F64, b: F64, c: F64, d: F64) -> Bool {
  (are_same_size(a, c) and are_same_size(b, d)) or (are_same_size(a, d) and are_same_size(b, c))
}

spec fn are_same_size(a: F64, b: F64) -> Bool { identical(a, b) or identical(a, -b) }
