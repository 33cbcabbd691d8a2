// Brackets for functions whose rounding error isn't known. The standard library's answer is less
// than one step from the truth, so the floats on either side of that answer enclose it. The answer
// itself lies between them, and `copies.round` gives it to one copy.

must not panic

import ./bracket { Bracket, exactly }

const infinity = F64.infinity()

// Each of the next five has an exact result at one finite argument, and is irrational at all
// others.

pub fn exp(x: F64) -> Bracket {
  claim if x != 0.0 and x.is_finite() { result.allows_for(x.exp().clamp(0.0, infinity)) }

  if x == 0.0 { return exactly(1.0) }
  if x.is_finite() { near(x.exp(), 0.0, infinity) } else { exactly(x.exp()) }
}

pub fn ln(x: F64) -> Bracket {
  claim if x != 1.0 { result.allows_for(x.ln()) }

  if x == 1.0 { exactly(0.0) } else { near(x.ln(), -infinity, infinity) }
}

pub fn sin(x: F64) -> Bracket {
  claim if x != 0.0 { result.allows_for(x.sin_full_range().clamp(-1.0, 1.0)) }

  if x == 0.0 { exactly(x) } else { near(x.sin_full_range(), -1.0, 1.0) }
}

pub fn cos(x: F64) -> Bracket {
  claim if x != 0.0 { result.allows_for(x.cos_full_range().clamp(-1.0, 1.0)) }

  if x == 0.0 { exactly(1.0) } else { near(x.cos_full_range(), -1.0, 1.0) }
}

pub fn atan(x: F64) -> Bracket {
  claim if x != 0.0 { result.allows_for(x.atan()) }

  if x == 0.0 { exactly(x) } else { near(x.atan(), -infinity, infinity) }
}

pub fn pow(base: F64, exponent: F64) -> Bracket {
  claim if result.below < result.above {
    result.allows_for(base.pow(exponent)) and base != 0.0 and exponent != 0.0
  } else {
    identical(result.below, result.above)
      and (result.below.is_finite() or not base.pow(exponent).is_finite())
  }

  claim if base == 0.0 and exponent != 0.0 {
    if base.pow(exponent).is_finite() and exponent.is_finite() {
      result.below == 0.0
    } else {
      identical(result.below, base.pow(exponent))
    }
  }

  if exponent == 0.0 { return exactly(1.0) }

  nearest = base.pow(exponent)
  if not (base.is_finite() and exponent.is_finite() and nearest.is_finite()) {
    return exactly(nearest)
  }

  if base == 0.0 { return exactly((0.0).copysign(nearest)) }
  if base.abs() == 1.0 { return exactly(nearest) }
  if exact_power(base.abs(), exponent) is some(power) {
    return exactly(if nearest < 0.0 { -power } else { power })
  }

  if (1.0).copysign(nearest) > 0.0 {
    prove identical(nearest.clamp(0.0, infinity), nearest)
    near(nearest, 0.0, infinity)
  } else {
    prove identical(nearest.clamp(-infinity, -0.0), nearest)
    near(nearest, -infinity, -0.0)
  }
}

// `low` and `high` are the function's range. A copy outside it, such as a cosine above 1, would
// cause trouble that the true value can't. The library doesn't promise to stay inside it.
fn near(found: F64, low: F64, high: F64) -> Bracket {
  require low < high

  claim result.allows_for(found.clamp(low, high))
  claim every x: F64 {
    if result.offers(x) { x.is_nan() or low <= x <= high }
  }

  answer = found.clamp(low, high)
  if not answer.is_finite() { return exactly(answer) }

  // The answer is the best guess at the truth. It's off center at a power of two, and at the end of
  // the range.
  below = max(answer.nextafter(-infinity), low)
  above = min(answer.nextafter(infinity), high)
  Bracket { below, above, position: (answer - below) / (above - below) }
}

// Returns the power if a float holds it exactly. The base is positive, and isn't 1.
fn exact_power(base: F64, exponent: F64) -> F64? {
  claim if result is some(power) { power.is_finite() }

  // The exponent is an integer over 2^n, so the base needs n exact square roots. No float but 1 has
  // more than ten.
  var root = base, times = exponent
  for _ in 0..10 {
    if times == times.floor() { break }
    root = try exact_value(bracket.square_root(root))
    times *= 2.0
  }

  // No float but 1 has an exact power beyond 2^-1074.
  if times != times.floor() { return none }
  count = try times.abs().to_int(0, 1074)
  if times < 0.0 { root = try exact_value(bracket.quotient(1.0, root)) }

  // If the power is exact, so is each smaller one on the way to it.
  var power = 1.0
  for bit in reverse 0..11 {
    invariant power.is_finite()

    power = try exact_value(bracket.product(power, power))
    if ((count >> bit) & 1) == 1 { power = try exact_value(bracket.product(power, root)) }
  }

  power
}

fn exact_value(ends: Bracket) -> F64? {
  if ends.below == ends.above and ends.below.is_finite() { ends.below } else { none }
}
