// Compares the six functions with their true values. This also holds the standard library to the
// accuracy that the package counts on.
import doubt { Number, RandomBits, Seeded, exact, with_copies }
import math { pi }
import random
import ./fixed_bits { FixedBits }
import ./fractions { Fraction, edge_floats, is_right, random_float, read_printed }
import ./series

with RandomBits = Seeded(1)

type Function = exp | ln | sin | cos | atan | pow

// Only `pow` uses the second argument.
fn Function.call(self, x: Number, y: Number) -> Number {
  match self {
    :exp => x.exp()
    :ln => x.ln()
    :sin => x.sin()
    :cos => x.cos()
    :atan => x.atan()
    :pow => x.pow(y)
  }
}

data Truth { value: Fraction, nearest: F64, is_float: Bool }

// Returns none for a result that's undefined or too large for a float.
fn Function.truth(self, a: F64, b: F64) -> Truth? {
  value = match self {
    :exp => series.exp(a)
    :ln if a > 0.0 => series.ln(a)
    :sin => series.sin(a)
    :cos => series.cos(a)
    :atan => series.atan(a)
    :pow if a == 0.0 and b >= 0.0 => Fraction.of(if b == 0.0 { 1.0 } else { 0.0 })
    :pow if a > 0.0 or (a < 0.0 and b == b.floor()) => series.pow(a, b)
    :ln | :pow => return none
  }

  nearest = try value.numerator.divide_to_float(value.denominator)
  is_float = match self {
    :exp | :sin | :cos | :atan => a == 0.0
    :ln => a == 1.0
    :pow => a == 0.0 or (nearest != 0.0 and series.is_indistinguishable(value, nearest))
  }

  Truth { value, nearest, is_float }
}

fn check_exact_arguments(function: Function, a: F64, b: F64) {
  found = function.call(exact(a), exact(b))
  truth = function.truth(a, b) else {
    expect found.copies.all(x => not x.is_finite()) and not found.is_exact
    return
  }

  expect found.is_exact == truth.is_float
  if truth.is_float {
    expect found.copies == [truth.nearest; 8]
    return
  }

  expect found.copies.any(x => truth.value.compare(x) >= 0)
  expect found.copies.any(x => truth.value.compare(x) <= 0)
  expect found.copies.has(truth.nearest) and found.copies.any(x => x != truth.nearest)
  expect found.copies.all(x => is_within_two_floats(x, truth.nearest))
  expect found.minus(exact(truth.nearest)).abs().is_noise()
}

// The library's answer may be next to the nearest float, and a copy may be next to that answer.
fn is_within_two_floats(x: F64, nearest: F64) -> Bool {
  x.nextafter(nearest).nextafter(nearest) == nearest
}

// Favors the places where the functions are hard: near a zero, near 1, and where exp runs out.
fn random_argument(edit rng: random.Rng) -> F64 {
  match rng.below(6) {
    0 => 3.0 * rng.normal()
    1 => 1.0 + rng.normal().ldexp(-rng.below(55))
    2 => F64(rng.between(-1000, 1000)) * pi / 2.0
    3 => 1500.0 * (rng.float() - 0.5)
    4 => F64(rng.between(-40, 40)) / 4.0
    else => random_float(edit rng)
  }
}

test "the copies enclose the truth, and one is the float nearest to it" (seed: u64, bits: u64) {
  var rng = random.new(seed)
  for function in Function.all {
    for _ in 0..5 {
      with RandomBits = FixedBits { bits } {
        check_exact_arguments(function, random_argument(edit rng), random_argument(edit rng))
      }
    }
  }
}

test "the same holds at the edges of the floats" {
  for a in edge_floats() {
    for function in Function.all { check_exact_arguments(function, a, 0.5) }
    for b in [0.0, F64.from_bits(1), -1.0, 2.0, -3.0, 1e16] { check_exact_arguments(:pow, a, b) }
    for base in [-2.0, 1.0, 1.0 + F64.epsilon()] { check_exact_arguments(:pow, base, a) }
  }
}

test "each copy is worked out from its own arguments" (seed: u64) {
  var rng = random.new(seed)
  var a = [0.0; 8], b = [0.0; 8]
  for k in 0..8 {
    (a[k], b[k]) = (random_argument(edit rng), random_argument(edit rng))
  }

  // Every function has an exact result at one of these.
  a[rng.below(8)] = F64(rng.below(2))
  for function in Function.all {
    found = function.call(with_copies(a), with_copies(b))
    expect not found.is_exact
    for k, x in found.copies {
      truth = function.truth(a[k], b[k]) else continue
      expect if truth.is_float {
        x == truth.nearest
      } else {
        is_within_two_floats(x, truth.nearest)
      }
    }
  }
}

test "however near an argument is to an exact case, its result is rounded" {
  for exponent in -1074..0 {
    for x in [(1.0).ldexp(exponent), (-1.0).ldexp(exponent)] {
      (small, near_one) = (exact(x), exact(1.0 + x))
      var results: List<Number> = [
        small.exp(),
        small.sin(),
        small.cos(),
        small.atan(),
        exact(3).pow(small),
      ]
      if 1.0 + x != 1.0 { results.extend([near_one.ln(), exact(3).pow(near_one)]) }
      for found in results {
        expect not found.is_exact and found.copies.min() != found.copies.max()
      }
    }
  }
}

// Checks a result whose true argument lay between its argument's copies.
fn check_digits(found: Number, truth: Truth?) {
  if found.digits() == 0 { return }

  // Both copies can fall short of a peak that's between them, so the later digits may be wrong.
  value = truth?.value else panic("a result with no true value has digits")
  (printed, unit, _) = read_printed("{found}")
  expect printed.minus(value).to_float().abs() <= unit.to_float() + value.to_float().abs() / 8.0
}

test "however rough an argument is, a result is near the truth, or has no digits" (seed: u64) {
  var rng = random.new(seed)
  for _ in 0..3 {
    // These widths include whole periods of a sine, and of a power of -1.
    low = if rng.chance(0.5) { F64(rng.below(1000)) } else { random_argument(edit rng) }
    width = F64(rng.between(1, 4)) * [2.0 * pi, 2.0, rng.float()][rng.below(3)]
    var values = [low; 8]
    values[rng.below(8)] = low + width
    (rough, middle) = (with_copies(values), low + width / 2.0)
    for function in Function.all {
      check_digits(function.call(rough, exact(2)), function.truth(middle, 2.0))
    }

    for base in [-1.0, -1.001, 1.001] {
      check_digits(exact(base).pow(rough), Function.pow.truth(base, middle))
    }
  }
}

// A loop that calls a function on the same argument gets the same error from the standard library
// on every pass. That error adds up much faster than random ones do.
test "100,000 steps of growth print only true digits" {
  var total = exact(1)
  for _ in 0..100_000 { total = total.times(exact(0.001).exp()) }

  // The float 0.001 is too near a thousandth to change the first 14 digits.
  (_, _, count) = read_printed("{total}")
  expect is_right("{total}", series.exp(100)) and count >= 10
}

test "no function's error can add up unseen" {
  function = each(Function.all)
  var rng = random.new(1)

  // The first two give answers at the end of a range, or at a power of two.
  for a in [1e-20, pi / 2.0][..] + List.filled_by(20, _ => 5.0 * rng.float()) {
    truth = function.truth(a, 0.3) else panic("these arguments are in range")

    // Each pass adds only the result's last few bits, so that no other rounding hides its error.
    reference = truth.nearest * (1.0 - 1e-13 * (1.0 + 9.0 * rng.float()))
    var total = exact(0)
    for _ in 0..20_000 {
      total = total.plus(function.call(exact(a), exact(0.3)).minus(exact(reference)))
    }

    true_total = truth.value.minus(Fraction.of(reference)).times(Fraction.of(20_000.0))
    (_, _, count) = read_printed("{total}")
    expect is_right("{total}", true_total) and count >= 2
  }
}
