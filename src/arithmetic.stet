// Arithmetic on all the copies at once. Floats of ordinary size are rounded side by side in vector
// registers. The rest go one at a time through `bracket`, and both ways give the same copies.

must not panic

import ./bracket
import ./copies { Copies, Rounded, copy_count, round }
import ./rules

pub simd fn sum(a: Copies, b: Copies, bits: u64) -> Rounded {
  claim result.stays_near(k => a[k] + b[k])
  claim every k in 0..copy_count {
    if rules.is_exact_sum(a[k], b[k]) { identical(result.copies[k], a[k] + b[k]) }
  }

  claim if every k in 0..copy_count { rules.is_exact_sum(a[k], b[k]) } { result.is_exact }

  var nearest = [0.0; copy_count], errors = [0.0; copy_count]
  for k in 0..copy_count {
    // This is Knuth's TwoSum.
    nearest[k] = a[k] + b[k]
    b_part = nearest[k] - a[k]
    errors[k] = (a[k] - (nearest[k] - b_part)) + (b[k] - b_part)
  }

  prove every k in 0..copy_count {
    if rules.is_exact_sum(a[k], b[k]) { errors[k] == 0.0 }
  }

  round_ordinary(a, b, nearest, errors, bits) else round(bits, k => bracket.sum(a[k], b[k]))
}

pub simd fn product(a: Copies, b: Copies, bits: u64) -> Rounded {
  claim result.stays_near(k => a[k] * b[k])
  claim if every k in 0..copy_count { rules.is_exact_product(a[k], b[k]) } {
    result.is_exact and every k in 0..copy_count { identical(result.copies[k], a[k] * b[k]) }
  }

  var nearest = [0.0; copy_count], errors = [0.0; copy_count]
  for k in 0..copy_count {
    nearest[k] = a[k] * b[k]
    errors[k] = a[k].mul_add(b[k], -nearest[k])
  }

  round_ordinary(a, b, nearest, errors, bits) else round(bits, k => bracket.product(a[k], b[k]))
}

pub simd fn quotient(a: Copies, b: Copies, bits: u64) -> Rounded {
  claim result.stays_near(k => a[k] / b[k])
  claim if every k in 0..copy_count { rules.is_exact_quotient(a[k], b[k]) } {
    result.is_exact and every k in 0..copy_count { identical(result.copies[k], a[k] / b[k]) }
  }

  var nearest = [0.0; copy_count], errors = [0.0; copy_count]
  for k in 0..copy_count {
    nearest[k] = a[k] / b[k]
    errors[k] = b[k].mul_add(-nearest[k], a[k]) / b[k]
  }

  prove every k in 0..copy_count {
    if rules.is_exact_quotient(a[k], b[k]) { errors[k] == 0.0 }
  } by {
    exact_quotient_has_no_error(a[k], b[k])
  }

  round_ordinary(a, b, nearest, errors, bits) else round(bits, k => bracket.quotient(a[k], b[k]))
}

pub simd fn square_root(a: Copies, bits: u64) -> Rounded {
  claim result.stays_near(k => a[k].sqrt())
  claim if every k in 0..copy_count { rules.is_exact_root(a[k]) } {
    result.is_exact and every k in 0..copy_count { identical(result.copies[k], a[k].sqrt()) }
  }

  var nearest = [0.0; copy_count], errors = [0.0; copy_count]
  for k in 0..copy_count {
    nearest[k] = a[k].sqrt()
    errors[k] = nearest[k].mul_add(-nearest[k], a[k]) / (2.0 * nearest[k])
  }

  prove every k in 0..copy_count {
    if rules.is_exact_root(a[k]) { errors[k] == 0.0 }
  } by {
    exact_root_has_no_error(a[k])
  }

  round_ordinary(a, a, nearest, errors, bits) else round(bits, k => bracket.square_root(a[k]))
}

// This has no vector form, since each copy is scaled by its own exponent.
pub fn hypotenuse(a: Copies, b: Copies, bits: u64) -> Rounded {
  claim every k in 0..copy_count {
    match rules.evident_length(a[k], b[k]) {
      some(length) => identical(result.copies[k], length)
      none => not result.copies[k].is_nan()
    }
  }

  claim if result.underflowed {
    any k in 0..copy_count { result.copies[k].abs() < F64.smallest_normal() }
  }

  round(bits, k => bracket.hypotenuse(a[k], b[k]))
}

pub proof fn same_sides_give_same_copies(a: Copies, b: Copies, c: Copies, d: Copies, bits: u64) {
  require every k in 0..copy_count { rules.are_same_sides(a[k], b[k], c[k], d[k]) }
  claim identical(hypotenuse(a, b, bits).copies, hypotenuse(c, d, bits).copies)

  prove every k in 0..copy_count {
    identical(bracket.hypotenuse(a[k], b[k]), bracket.hypotenuse(c[k], d[k]))
  } by {
    bracket.same_sides_have_one_bracket(a[k], b[k], c[k], d[k])
  }
}

// With operands in this range, neither a result nor its error can overflow or underflow.
inline fn is_ordinary(x: F64) -> Bool { (x.abs() <= 1e120) & ((x.abs() >= 1e-120) | (x == 0.0)) }

// Returns none if the operation needs more care: an operand isn't ordinary, a result isn't finite,
// an error is NaN (as for the root of zero), or the copies all land on one float.
inline fn round_ordinary(
  a: Copies,
  b: Copies,
  nearest: Copies,
  errors: Copies,
  bits: u64,
) -> Rounded? {
  claim if result is some(rounded) { rounded.stays_near(k => nearest[k]) }
  claim if result is some(rounded) {
    every k in 0..copy_count {
      if errors[k] == 0.0 { identical(rounded.copies[k], nearest[k]) }
    }
  }

  claim if result is some(rounded) {
    rounded.is_exact == every k in 0..copy_count { errors[k] == 0.0 }
  }

  claim if every k in 0..copy_count {
    is_ordinary(a[k]) and is_ordinary(b[k]) and nearest[k].is_finite() and errors[k] == 0.0
  } {
    result is not none
  }

  var unusual: u64 = 0, inexact: u64 = 0
  for k in 0..copy_count {
    unusual |= if is_ordinary(a[k])
        & is_ordinary(b[k])
        & nearest[k].is_finite()
        & (errors[k].abs() <= nearest[k].abs()) {
      0
    } else {
      1
    }

    inexact |= if errors[k] == 0.0 { 0 } else { 1 }
  }

  if unusual != 0 { return none }
  if inexact == 0 {
    return Rounded { copies: nearest, is_exact: true, is_finite: true, underflowed: false }
  }

  thresholds = copies.thresholds(bits)
  var chosen = nearest
  for k in 0..copy_count {
    is_outward = (errors[k] > 0.0) == (nearest[k] > 0.0)
    neighbor =
      F64.from_bits(if is_outward { nearest[k].bits() +% 1 } else { nearest[k].bits() -% 1 })
    share = errors[k] / (neighbor - nearest[k])
    moves = ((errors[k] > 0.0) & (thresholds[k] < share))
      | ((errors[k] < 0.0) & (thresholds[k] >= 1.0 - share))
    chosen[k] = if moves { neighbor } else { nearest[k] }
  }

  if copies.are_all_equal(chosen) { return none }
  Rounded { copies: chosen, is_exact: false, is_finite: true, underflowed: false }
}

// Whether some copy of a sum is smaller than its term by more than this factor.
pub simd fn shrinks(term: Copies, total: Copies, factor: F64) -> Bool {
  var shrunk: u64 = 0
  for index in 0..copy_count {
    shrunk |= if total[index].abs() * factor < term[index].abs() { 1 } else { 0 }
  }

  shrunk != 0
}

proof fn exact_quotient_has_no_error(a: F64, b: F64) {
  claim if rules.is_exact_quotient(a, b) { b.mul_add(-(a / b), a) / b == 0.0 }
}

proof fn exact_root_has_no_error(a: F64) {
  claim if rules.is_exact_root(a) { a.sqrt().mul_add(-a.sqrt(), a) / (2.0 * a.sqrt()) == 0.0 }
}
