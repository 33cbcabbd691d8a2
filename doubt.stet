// Numbers that doubt their digits. A Number is eight copies of a float, which each operation rounds
// up or down at random. The digits on which they agree estimate how many of its digits are right.

pub module

must only panic explicitly

import random
import ./src/arithmetic
import ./src/copies { Copies, Rounded, copy_count }
import ./src/digits { Extent }

// The caller's source of randomness. Each operation that may round draws once, whatever its
// operands are, so a change in one value doesn't shift the bits that later operations get.
pub port RandomBits {
  next() -> u64
}

// Provides RandomBits from a seed, with the same bits on every run.
pub type Seeded { rng: random.Rng }

pub fn Seeded.new(seed: i128) -> Seeded { Seeded { rng: random.new(seed) } }

pub Seeded is RandomBits {
  fn next(edit self) -> u64 { @rng.next() }
}

pub type Number {
  pub readonly copies: [F64; 8],
  // Whether the value is finite, and no rounding has had a part in it.
  pub readonly is_exact: Bool,
}

// Takes a float at its binary value, as if it had no error.
pub fn exact(value: F64) -> Number {
  Number { copies: [value; copy_count], is_exact: value.is_finite() }
}

// Returns the best estimate as a plain float, which is halfway between the extreme copies.
pub fn Number.value(self) -> F64 { Extent.of(@copies).middle() }

// Estimates how many significant digits are right. That's 17 for an exact number, and from 0 to 15
// for any other.
pub fn Number.digits(self) -> Int {
  claim if @is_exact { result == 17 } else { 0 <= result <= 15 }

  if @is_exact { digits.exact_digits } else { Extent.of(@copies).agreed_digits() }
}

// Whether rounding has left no digit to trust. A zero that came from rounded numbers is noise, but
// an infinity or a NaN that every copy has isn't.
pub fn Number.is_noise(self) -> Bool {
  first = @copies[0]
  @digits() == 0 and (first.is_finite() or @copies.any(x => x.bits() != first.bits()))
}

// A Number prints only the digits that appear trustworthy, or "noise" if there are none.
pub Number is Shown {
  fn text(self) -> Text {
    if @is_exact { return digits.write_exact(@value()) }

    count = @digits()
    if count > 0 {
      digits.write(@value(), count)
    } else if @is_noise() {
      "noise"
    } else {
      "{@value()}"
    }
  }
}

pub fn Number.plus(self, other: Number) -> Number uses RandomBits {
  derive(self, other, arithmetic.sum(@copies, other.copies, RandomBits.next()))
}

pub fn Number.minus(self, other: Number) -> Number uses RandomBits { @plus(other.negated()) }

pub fn Number.times(self, other: Number) -> Number uses RandomBits {
  rounded = arithmetic.product(@copies, other.copies, RandomBits.next())
  var product = derive(self, other, rounded)

  // Zero times a number is zero, however doubtful that number is.
  if @is_exact_zero() or other.is_exact_zero() { product.is_exact = rounded.is_exact }
  product
}

pub fn Number.over(self, divisor: Number) -> Number uses RandomBits {
  rounded = arithmetic.quotient(@copies, divisor.copies, RandomBits.next())
  var quotient = derive(self, divisor, rounded)
  if @is_exact_zero() { quotient.is_exact = rounded.is_exact }
  quotient
}

pub fn Number.sqrt(self) -> Number uses RandomBits {
  derive(self, self, arithmetic.square_root(@copies, RandomBits.next()))
}

pub fn Number.negated(self) -> Number { Number { ..self, copies: copies.map(@copies, x => -x) } }

pub fn Number.abs(self) -> Number { Number { ..self, copies: copies.map(@copies, x => x.abs()) } }

fn Number.is_exact_zero(self) -> Bool { @is_exact and @copies[0] == 0.0 }

fn derive(a: Number, b: Number, rounded: Rounded) -> Number {
  Number { copies: rounded.copies, is_exact: a.is_exact and b.is_exact and rounded.is_exact }
}
