// Arithmetic on all the copies at once.

must not panic

import ./bracket
import ./copies { Copies, Rounded, round }

pub fn sum(a: Copies, b: Copies, bits: u64) -> Rounded {
  round(bits, index => bracket.sum(a[index], b[index]))
}

pub fn product(a: Copies, b: Copies, bits: u64) -> Rounded {
  round(bits, index => bracket.product(a[index], b[index]))
}

pub fn quotient(a: Copies, b: Copies, bits: u64) -> Rounded {
  round(bits, index => bracket.quotient(a[index], b[index]))
}

pub fn square_root(a: Copies, bits: u64) -> Rounded {
  round(bits, index => bracket.square_root(a[index]))
}
