// Arithmetic on all the copies at once.

must not panic

import ./bracket
import ./copies { Copies, Rounded, copy_count, round }

pub fn sum(a: Copies, b: Copies, bits: u64) -> Rounded {
  round(bits, index => bracket.sum(a[index], b[index]))
}

pub fn product(a: Copies, b: Copies, bits: u64) -> Rounded {
  round(bits, index => bracket.product(a[index], b[index]))
}

pub fn quotient(a: Copies, b: Copies, bits: u64) -> Rounded {
  round(bits, index => bracket.quotient(a[index], b[index]))
}

pub fn square_root(a: Copies, bits: u64) -> Rounded {
  round(bits, index => bracket.square_root(a[index]))
}

// Whether some copy of a sum is less than a tenth of one of its terms.
pub fn loses_leading_digit(term: Copies, total: Copies) -> Bool {
  var is_lost = false
  for index in 0..copy_count { is_lost |= total[index].abs() * 10.0 < term[index].abs() }
  is_lost
}
