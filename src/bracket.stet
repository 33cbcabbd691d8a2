// Finds the two floats that the true result of an operation lies between.

must not panic

import ./rules

// `below` and `above` are the same if a float holds the true result, or if the nearest float isn't
// finite. `position` says where the true result is, from 0 at `below` to 1 at `above`.
pub data Bracket { below: F64, above: F64, position: F64 }

// Whether x is an end of the bracket, or the float next to the lower one.
pub spec fn Bracket.offers(self, x: F64) -> Bool {
  opaque

  identical(x, @below) or identical(x, @below.nextafter(@above)) or identical(x, @above)
}

// Whether the bracket is just this float, or else rounds to nothing farther than its neighbors.
pub spec fn Bracket.is_around(self, nearest: F64) -> Bool {
  (@below < @above or (identical(@below, nearest) and identical(@above, nearest)))
    and every x: F64 {
      if @offers(x) { rules.is_beside(x, nearest) }
    }
}

// Whether the bracket has room to round, and x is one of the floats that it offers.
pub spec fn Bracket.spans(self, x: F64) -> Bool {
  @below < @above and (x == @below or x == @below.nextafter(@above) or x == @above)
}

// Whether each float that the bracket offers is among these.
pub spec fn Bracket.is_covered_by(self, floats: [F64; 8]) -> Bool {
  floats.has(@below) and floats.has(@below.nextafter(@above)) and floats.has(@above)
}

// Whether the bracket treats an answer as rounded, with an error in either direction.
pub spec fn Bracket.allows_for(self, answer: F64) -> Bool {
  @is_around(answer) and if answer.is_finite() { @spans(answer) } else { identical(@below, @above) }
}

pub fn exactly(value: F64) -> Bracket { Bracket { below: value, above: value, position: 0.0 } }

// The true result is `nearest + error * 2^scale`. The scale is separate because the error of a tiny
// result is itself too small for a float, and would be mistaken for no error at all.
pub fn around(nearest: F64, error: F64, scale: Int) -> Bracket {
  require -5000 <= scale <= 5000
  claim result.is_around(nearest)

  if error == 0.0 { return exactly(nearest) }

  neighbor = nearest.nextafter(if error > 0.0 { F64.infinity() } else { -F64.infinity() })
  share = error / (neighbor - nearest).ldexp(-scale)
  if error > 0.0 {
    Bracket { below: nearest, above: neighbor, position: share }
  } else {
    Bracket { below: neighbor, above: nearest, position: 1.0 - share }
  }
}

pub fn sum(a: F64, b: F64) -> Bracket {
  claim result.is_around(a + b)
  claim if rules.is_exact_sum(a, b) { identical(result, exactly(a + b)) }

  nearest = a + b
  if not nearest.is_finite() { return exactly(nearest) }

  // This is Dekker's Fast2Sum. Knuth's TwoSum needs no order, but can overflow on the way.
  error = if a.abs() >= b.abs() { b - (nearest - a) } else { a - (nearest - b) }
  around(nearest, error, 0)
}

pub fn product(a: F64, b: F64) -> Bracket {
  claim result.is_around(a * b)

  nearest = a * b
  if not nearest.is_finite() { return exactly(nearest) }

  (a_fraction, a_exponent) = a.frexp()
  (b_fraction, b_exponent) = b.frexp()
  scale = a_exponent + b_exponent
  around(nearest, a_fraction.mul_add(b_fraction, -nearest.ldexp(-scale)), scale)
}

pub fn quotient(a: F64, b: F64) -> Bracket {
  claim result.is_around(a / b)

  nearest = a / b
  if not nearest.is_finite() or not b.is_finite() { return exactly(nearest) }

  (a_fraction, a_exponent) = a.frexp()
  (b_fraction, b_exponent) = b.frexp()
  scale = a_exponent - b_exponent
  remainder = b_fraction.mul_add(-nearest.ldexp(-scale), a_fraction)
  around(nearest, remainder / b_fraction, scale)
}

pub fn square_root(a: F64) -> Bracket {
  claim result.is_around(a.sqrt())

  nearest = a.sqrt()
  if not nearest.is_finite() or nearest == 0.0 { return exactly(nearest) }

  (root, scale) = nearest.frexp()
  remainder = root.mul_add(-root, a.ldexp(-2 * scale))
  around(nearest, remainder / (2.0 * root), scale)
}
