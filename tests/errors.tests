// Measures errors as a caller does, by subtracting a reference from a result.
import doubt { Number, RandomBits, Seeded, exact }

const e = 2.718281828459045

// The true difference is 1.4456e-16.
fn error_in_e() -> Number { exact(1).exp().minus(exact(e)) }

test "the size of an error is noise" (seed: u64) with RandomBits = Seeded(seed) {
  d = error_in_e()
  expect "{d}" == "noise"
  expect "{d.abs()}" == "noise"
  expect "{d.max(d.negated())}" == "noise"
  expect "{d.abs().over(exact(e))}" == "noise"
}

test "the square of an error is noise" (seed: u64) with RandomBits = Seeded(seed) {
  d = error_in_e()
  expect "{d.times(d)}" == "noise"
  expect "{d.times(d).sqrt()}" == "noise"
  expect "{d.pow(exact(2))}" == "noise"
}

test "dividing by the size of an error is reported" (seed: u64) with RandomBits = Seeded(seed) {
  inverse = exact(1).over(error_in_e().abs())
  expect inverse.warnings().any(warning => warning.trouble is :division_by_noise)
}

test "an error isn't said to be larger than it is" (seed: u64) with RandomBits = Seeded(seed) {
  size = error_in_e().abs()
  expect size.greater_than(exact(3e-16)).answer() is not :yes
  expect size.less_than(exact(1e-15)).answer() is :yes
}

test "the error of a power or a logarithm is noise" (seed: u64) with RandomBits = Seeded(seed) {
  expect "{exact(2).pow(exact(0.5)).minus(exact(1.4142135623730951)).abs()}" == "noise"
  expect "{exact(10).ln().minus(exact(2.302585092994046)).abs()}" == "noise"
}

test "an error takes no digits from a large number" (seed: u64) with RandomBits = Seeded(seed) {
  expect "{error_in_e().abs().plus(exact(1))}" == "1.00000000000000"
}

test "the results themselves keep their digits" (seed: u64) with RandomBits = Seeded(seed) {
  rounded = exact(1).exp()
  expect rounded.digits() == 15 and rounded.warnings().is_empty()

  for (found, truth) in [(exact(0).exp(), 1.0), (exact(9).pow(exact(1.5)), 27.0)] {
    expect found.copies == [truth; 8] and found.is_exact
  }
}
