// Finds the two floats that the true result of an operation lies between.

must not panic

import ./rules

// `below` and `above` are the same if a float holds the true result, or if the nearest float isn't
// finite. `position` says where the true result is, from 0 at `below` to 1 at `above`.
pub data Bracket { below: F64, above: F64, position: F64 }

// Whether a float lies between the ends, as the standard library's answer does for the six
// functions, unless it's at the end of their range. This is also true of a NaN's bracket, so a
// first copy that's NaN loads the others' coins in any operation. Saved seeds depend on that.
pub inline fn Bracket.has_inner_float(self) -> Bool { @below.nextafter(@above) != @above }

// Whether x is an end of the bracket, or the float next to the lower one.
pub spec fn Bracket.offers(self, x: F64) -> Bool {
  opaque

  identical(x, @below) or identical(x, @below.nextafter(@above)) or identical(x, @above)
}

// Whether the bracket is just this float, or else rounds to nothing farther than its neighbors.
pub spec fn Bracket.is_around(self, nearest: F64) -> Bool {
  (@below < @above or (identical(@below, nearest) and identical(@above, nearest)))
    and every x: F64 {
      if @offers(x) { rules.is_beside(x, nearest) }
    }
}

// Whether the bracket has room to round, and x is one of the floats that it offers.
pub spec fn Bracket.spans(self, x: F64) -> Bool {
  @below < @above and (x == @below or x == @below.nextafter(@above) or x == @above)
}

// Whether each float that the bracket offers is among these.
pub spec fn Bracket.is_covered_by(self, floats: [F64; 8]) -> Bool {
  floats.has(@below) and floats.has(@below.nextafter(@above)) and floats.has(@above)
}

// Whether the bracket treats an answer as rounded, with an error in either direction.
pub spec fn Bracket.allows_for(self, answer: F64) -> Bool {
  @is_around(answer) and if answer.is_finite() { @spans(answer) } else { identical(@below, @above) }
}

pub fn exactly(value: F64) -> Bracket { Bracket { below: value, above: value, position: 0.0 } }

// The true result is `nearest + error * 2^scale`. The scale is separate because the error of a tiny
// result is itself too small for a float, and would be mistaken for no error at all.
pub fn around(nearest: F64, error: F64, scale: Int) -> Bracket {
  require -5000 <= scale <= 5000
  claim result.is_around(nearest)

  if error == 0.0 { return exactly(nearest) }

  neighbor = nearest.nextafter(if error > 0.0 { F64.infinity() } else { -F64.infinity() })
  share = error / (neighbor - nearest).ldexp(-scale)
  if error > 0.0 {
    Bracket { below: nearest, above: neighbor, position: share }
  } else {
    Bracket { below: neighbor, above: nearest, position: 1.0 - share }
  }
}

pub fn sum(a: F64, b: F64) -> Bracket {
  claim result.is_around(a + b)
  claim if rules.is_exact_sum(a, b) { identical(result, exactly(a + b)) }

  nearest = a + b
  if not nearest.is_finite() { return exactly(nearest) }

  // This is Dekker's Fast2Sum. Knuth's TwoSum needs no order, but can overflow on the way.
  error = if a.abs() >= b.abs() { b - (nearest - a) } else { a - (nearest - b) }
  around(nearest, error, 0)
}

pub fn product(a: F64, b: F64) -> Bracket {
  claim result.is_around(a * b)

  nearest = a * b
  if not nearest.is_finite() { return exactly(nearest) }

  (a_fraction, a_exponent) = a.frexp()
  (b_fraction, b_exponent) = b.frexp()
  scale = a_exponent + b_exponent
  around(nearest, a_fraction.mul_add(b_fraction, -nearest.ldexp(-scale)), scale)
}

pub fn quotient(a: F64, b: F64) -> Bracket {
  claim result.is_around(a / b)

  nearest = a / b
  if not nearest.is_finite() or not b.is_finite() { return exactly(nearest) }

  (a_fraction, a_exponent) = a.frexp()
  (b_fraction, b_exponent) = b.frexp()
  scale = a_exponent - b_exponent
  remainder = b_fraction.mul_add(-nearest.ldexp(-scale), a_fraction)
  around(nearest, remainder / b_fraction, scale)
}

pub fn square_root(a: F64) -> Bracket {
  claim result.is_around(a.sqrt())

  nearest = a.sqrt()
  if not nearest.is_finite() or nearest == 0.0 { return exactly(nearest) }

  (root, scale) = nearest.frexp()
  remainder = root.mul_add(-root, a.ldexp(-2 * scale))
  around(nearest, remainder / (2.0 * root), scale)
}

pub fn hypotenuse(a: F64, b: F64) -> Bracket {
  claim if rules.evident_length(a, b) is some(length) { identical(result, exactly(length)) }

  if a.is_nan() or b.is_nan() { return exactly(F64.nan()) }

  (long, short) = (max(a.abs(), b.abs()), min(a.abs(), b.abs()))
  if short == 0.0 or not long.is_finite() { exactly(long) } else { scaled_hypotenuse(long, short) }
}

pub proof fn same_sides_have_one_bracket(a: F64, b: F64, c: F64, d: F64) {
  claim if rules.are_same_sides(a, b, c, d) { identical(hypotenuse(a, b), hypotenuse(c, d)) }
}

// Both sides are finite and positive. They're scaled so that the longer is just under 1. The
// standard library's `hypot` wouldn't do, since it doesn't promise how near the truth it is.
fn scaled_hypotenuse(long: F64, short: F64) -> Bracket {
  claim every end: F64 {
    if result.offers(end) { not end.is_nan() }
  }

  (x, scale) = long.frexp()

  // A side whose square would underflow is too short to sway a rounding, but it still has to make
  // the length inexact.
  y = max(short.ldexp(-scale), 1e-100)

  // The plain formula can miss the nearest float, so one step of Newton's method corrects it.
  rough = (x * x + y * y).sqrt()
  nearest = (rough + excess_of_squares(x, y, rough) / (2.0 * rough)).ldexp(scale)
  if not nearest.is_finite() { return exactly(F64.infinity()) }

  length = nearest.ldexp(-scale)
  around(nearest, excess_of_squares(x, y, length) / (rough + length), scale)
}

// Returns x^2 + y^2 - length^2. Nothing is lost until the squares have canceled, so the answer has
// the true sign, and is zero only for the exact length.
fn excess_of_squares(x: F64, y: F64, length: F64) -> F64 {
  var parts = [
    x * x,
    x.mul_add(x, -(x * x)),
    y * y,
    y.mul_add(y, -(y * y)),
    -(length * length),
    length.mul_add(-length, length * length),
  ]

  // This is Shewchuk's Grow-Expansion. It keeps the parts' exact total, and leaves each that isn't
  // zero far larger than all those before it.
  for high in 1..parts.size {
    for low in 0..high {
      (parts[high], parts[low]) = sum_and_error(parts[high], parts[low])
    }
  }

  var total = 0.0
  for part in parts { total += part }
  total
}

// This is Knuth's TwoSum.
fn sum_and_error(a: F64, b: F64) -> (F64, F64) {
  nearest = a + b
  b_part = nearest - a
  (nearest, (a - (nearest - b_part)) + (b - b_part))
}
