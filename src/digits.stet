// Counts the digits on which copies agree, and writes a float with just that many.

must only panic explicitly

import printf
import ./copies { Copies }

// A float always has 15 good digits, and never needs more than 17.
pub const max_rounded_digits = 15
pub const exact_digits = 17

pub type Digits = Int where 0 <= it <= exact_digits

const smallest_float = F64.from_bits(1)

// The lowest and highest copies. Both are NaN if any copy is.
pub data Extent { low: F64, high: F64 }

pub spec fn Extent.fits(self, copies: Copies) -> Bool {
  opaque

  if copies.any(x => x.is_nan()) {
    @low.is_nan() and @high.is_nan()
  } else {
    copies.has(@low) and copies.has(@high) and copies.all(x => @low <= x <= @high)
  }
}

pub simd fn Extent.of(copies: Copies) -> Extent {
  claim result.fits(copies)

  var low = copies[0], high = copies[0]
  for x in copies { (low, high) = (min(low, x), max(high, x)) }
  Extent { low, high }
}

pub fn Extent.at(value: F64) -> Extent {
  claim result.fits([value; 8])

  Extent { low: value, high: value }
}

pub fn Extent.negated(self) -> Extent { Extent { low: -@high, high: -@low } }

pub proof fn negation_fits(extent: Extent, copies: Copies, negations: Copies) {
  require extent.fits(copies), every i in 0..8 { identical(negations[i], -copies[i]) }
  claim extent.negated().fits(negations)
}

pub fn Extent.middle(self) -> F64 {
  if @low == @high { @low } else { @low / 2.0 + @high / 2.0 }
}

pub fn Extent.is_finite(self) -> Bool { @low.is_finite() and @high.is_finite() }

// Whether the copies differ, and none is NaN.
pub fn Extent.has_width(self) -> Bool { @low < @high }

// Compares finite extents. Two spans that are both too large for a float are compared by halves.
pub fn Extent.is_wider_than(self, other: Extent) -> Bool {
  other_span = other.high - other.low
  if other_span.is_finite() { return @high - @low > other_span }

  @high / 2.0 - @low / 2.0 > other.high / 2.0 - other.low / 2.0
}

// Returns the largest n for which the copies span no more than one part in 10^n of their size.
pub inline fn Extent.agreed_digits(self) -> Digits {
  claim result <= max_rounded_digits
  claim if result > 0 and not (@low > @high) {
    (@low > 0.0 or @high < 0.0) and @low.is_finite() and @high.is_finite()
  }

  // This is negative if the copies differ in sign.
  size = max(@low, -@high)
  if size > 0.0 { digits_between(size, max(@high, -@low)) } else { 0 }
}

// This sees only the least and greatest size of a copy, so a number and its negation get one count.
inline fn digits_between(size: F64, largest: F64) -> Digits {
  claim result <= max_rounded_digits
  claim if result > 0 and 0.0 < size and not (size > largest) {
    size.is_finite() and largest.is_finite()
  }

  // One more step between floats allows for the rounding of the middle, and keeps copies that
  // happen to be equal from claiming more digits than a float has.
  span = largest - size + size * F64.epsilon() + smallest_float
  count_tens_quickly(span, size) else count_tens(span, size)
}

// Returns how often `span` can be multiplied by ten without passing `size`, up to 15 times.
fn count_tens(span: F64, size: F64) -> Digits {
  var scaled = span
  for count in 0..max_rounded_digits {
    scaled *= 10.0
    if not (scaled <= size) { return count }
  }

  max_rounded_digits
}

const powers_of_ten = [
  1e1, 1e2, 1e3, 1e4, 1e5, 1e6, 1e7, 1e8, 1e9, 1e10, 1e11, 1e12, 1e13, 1e14, 1e15,
]

// Gives the same count with one multiplication, since every operation needs it. Returns none at the
// ends of the floats' range, and for a call so close that the roundings of `count_tens` could sway
// it.
inline fn count_tens_quickly(span: F64, size: F64) -> Digits? {
  if not (F64.smallest_normal() <= span <= size <= 1e300) { return none }

  // 1233/4096 is just under the logarithm of 2, so the count is `least` or one more.
  doublings = Int((size.bits() -% span.bits()) >> 52)
  least = doublings * 1233 / 4096
  if least >= max_rounded_digits { return max_rounded_digits }

  scaled = span * powers_of_ten[least]
  if (scaled - size).abs() <= size * 1e-14 { return none }
  least + Int(scaled < size)
}

// Writes a finite float with `count` significant digits. It uses an exponent sooner than pad a
// large number with zeros, which would look like digits.
pub fn write(value: F64, count: Digits) -> Text {
  require count >= 1

  scientific = printf.format_double(value, 'e', count - 1)
  (mantissa, power) = scientific.cut('e')
  exponent = power?.to_int() else panic("a finite float is written with an exponent")
  if -7 < exponent < count {
    printf.format_double(value, 'f', count - 1 - exponent)
  } else {
    "{mantissa}e{exponent}"
  }
}

// Writes a finite float with the fewest digits that read back as it.
pub fn write_exact(value: F64) -> Text {
  if value.abs() <= F64(1 << 53) { return "{value}" }

  // Beyond 2^53, the zeros that plain text would end in may not be the float's own.
  (whole, power) = value.abs().decimal_digits() else panic("a finite float has digits")
  figures = "{whole}"
  sign = if value < 0.0 { "-" } else { "" }
  rest = if figures.size > 1 { ".{figures.last_bytes(figures.size - 1)}" } else { "" }
  "{sign}{figures.first_bytes(1)}{rest}e{power + figures.size - 1}"
}
