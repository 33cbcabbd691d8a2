// Arithmetic on all the copies at once.

must not panic

import ./bracket
import ./copies { Copies, Rounded, copy_count, round }

pub fn sum(a: Copies, b: Copies, bits: u64) -> Rounded {
  round(bits, index => bracket.sum(a[index], b[index]))
}

pub fn product(a: Copies, b: Copies, bits: u64) -> Rounded {
  round(bits, index => bracket.product(a[index], b[index]))
}

pub fn quotient(a: Copies, b: Copies, bits: u64) -> Rounded {
  round(bits, index => bracket.quotient(a[index], b[index]))
}

pub fn square_root(a: Copies, bits: u64) -> Rounded {
  round(bits, index => bracket.square_root(a[index]))
}

// Whether some copy of a sum is smaller than its term by more than this factor.
pub fn shrinks(term: Copies, total: Copies, factor: F64) -> Bool {
  var has_shrunk = false
  for index in 0..copy_count {
    has_shrunk |= total[index].abs() * factor < term[index].abs()
  }

  has_shrunk
}
