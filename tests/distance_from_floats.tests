// A caller measures a rounded result's error by subtracting the nearest float. That distance is
// less than one rounding, so it has to be noise.
import doubt { Number, RandomBits, Seeded, exact }
import random
import ./fixed_bits { FixedBits }
import ./fractions { edge_floats, random_float }

const e = 2.718281828459045

// The true difference is 1.4456e-16.
fn error_in_e() -> Number { exact(1).exp().minus(exact(e)) }

test "the size of an error is noise" (seed: u64) with RandomBits = Seeded(seed) {
  d = error_in_e()
  expect "{d}" == "noise"
  expect "{d.abs()}" == "noise"
  expect "{d.max(d.negated())}" == "noise"
  expect "{d.abs().over(exact(e))}" == "noise"
}

test "the square of an error is noise" (seed: u64) with RandomBits = Seeded(seed) {
  d = error_in_e()
  expect "{d.times(d)}" == "noise"
  expect "{d.times(d).sqrt()}" == "noise"
  expect "{d.pow(exact(2))}" == "noise"
}

test "dividing by the size of an error is reported" (seed: u64) with RandomBits = Seeded(seed) {
  inverse = exact(1).over(error_in_e().abs())
  expect inverse.warnings().any(warning => warning.trouble is :division_by_noise)
}

test "an error isn't said to be larger than it is" (seed: u64) with RandomBits = Seeded(seed) {
  size = error_in_e().abs()
  expect size.greater_than(exact(3e-16)).answer() is not :yes
  expect size.less_than(exact(1e-15)).answer() is :yes
}

test "the error of a power or a logarithm is noise" (seed: u64) with RandomBits = Seeded(seed) {
  expect "{exact(2).pow(exact(0.5)).minus(exact(1.4142135623730951)).abs()}" == "noise"
  expect "{exact(10).ln().minus(exact(2.302585092994046)).abs()}" == "noise"
}

test "an error takes no digits from a large number" (seed: u64) with RandomBits = Seeded(seed) {
  expect "{error_in_e().abs().plus(exact(1))}" == "1.00000000000000"
}

test "the results themselves keep their digits" (seed: u64) with RandomBits = Seeded(seed) {
  rounded = exact(1).exp()
  expect rounded.digits() == 15 and rounded.warnings().is_empty()

  for (found, truth) in [(exact(0).exp(), 1.0), (exact(9).pow(exact(1.5)), 27.0)] {
    expect found.copies == [truth; 8] and found.is_exact
  }
}

// Returns the result of each operation that rounds, with what plain floats give.
fn results(a: F64, b: F64) -> List<(Number, F64)> {
  (x, y) = (exact(a), exact(b))
  [
    (x.plus(y), a + b),
    (x.minus(y), a - b),
    (x.times(y), a * b),
    (x.over(y), a / b),
    (x.sqrt(), a.sqrt()),
    (x.pow(y), a.pow(b)),
    (x.exp(), a.exp()),
    (x.ln(), a.ln()),
    (x.sin(), a.sin_full_range()),
    (x.cos(), a.cos_full_range()),
    (x.atan(), a.atan()),
  ]
}

fn check_errors(a: F64, b: F64) {
  for (found, plain) in results(a, b) {
    if found.is_exact or not plain.is_finite() { continue }
    if 1e-300 < plain.abs() < 1e300 { expect found.digits() == 15 and found.warnings().is_empty() }

    // Plain floats are less than a step from the truth, so one of these is the nearest to it.
    for reference in [plain.nextafter(-F64.max_value()), plain, plain.nextafter(F64.max_value())] {
      error = found.minus(exact(reference))
      expect error.abs().is_noise()

      // A square that overflows in every copy is an infinity, and not noise.
      expect error.times(error).is_noise() == error.copies.any(x => (x * x).is_finite())
    }
  }
}

test "any rounded result's distance from the nearest float is noise" (seed: u64, bits: u64) {
  var rng = random.new(seed)
  for _ in 0..10 {
    with RandomBits = FixedBits { bits } { check_errors(random_float(edit rng), rng.normal()) }
    with RandomBits = Seeded(rng.next()) { check_errors(10.0 * rng.normal(), rng.normal()) }
  }
}

test "the same holds at the edges of the floats" with RandomBits = Seeded(1) {
  for a in edge_floats() {
    for b in edge_floats() { check_errors(a, b) }
  }
}
