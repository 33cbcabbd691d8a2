// A residual is what rounding leaves of a result that's truly zero. So any digit that's printed for
// its size is wrong.
import doubt { Number, RandomBits, Seeded, exact }
import random
import ./samples { residual }

test "the size of a residual is noise" (seed: u64) with RandomBits = Seeded(seed) {
  d = residual()
  expect d.abs().report() == "noise (severe cancellation)" and d.abs().digits() == 0
  expect "{d.times(d)}" == "noise"
  expect "{d.pow(exact(2))}" == "noise"
  expect "{d.max(d.negated())}" == "noise"
  expect "{d.less_than(exact(0)).choose(d.negated(), d)}" == "noise"
}

test "so is that size as a percentage, or in a norm" (seed: u64) with RandomBits = Seeded(seed) {
  d = residual()
  expect "{d.abs().over(exact(0.3)).times(exact(100))}" == "noise"
  expect "{exact(0).max(d.abs())}" == "noise"

  third = exact(1).over(exact(3))
  z = third.minus(third)
  expect "{exact(0).plus(d.times(d)).plus(z.times(z)).sqrt()}" == "noise"
}

test "so is a hypotenuse of residuals" (seed: u64) with RandomBits = Seeded(seed) {
  (d, third) = (residual(), exact(1).over(exact(3)))
  for side in [d, d.abs()] {
    for other in [exact(0), d, d.abs(), third.minus(third)] {
      expect side.hypot(other, "norm").report() == "noise (severe cancellation)"
      expect other.hypot(side, "norm").report() == "noise (severe cancellation)"
    }
  }
}

test "the size of a near tie's residual is noise" (seed: u64) with RandomBits = Seeded(seed) {
  error = exact(1).plus(exact(0.003)).minus(exact(1)).minus(exact(0.003))
  expect error.abs().report() == "noise (severe cancellation)"
}

test "the size of a root's residual is noise" {
  // Its copies differ only in sign on about 1 seed in 170.
  for seed in 0..100_000 {
    with RandomBits = Seeded(seed) {
      r = exact(2).sqrt()
      expect "{r.times(r).minus(exact(2)).abs()}" == "noise"
    }
  }
}

test "dividing by a residual's size is reported" (seed: u64) with RandomBits = Seeded(seed) {
  size = residual().abs()
  expect exact(1).over(size).warnings().any(warning => warning.trouble is :division_by_noise)
  expect exact(0).over(size).report() == "noise (severe cancellation; division by noise)"
}

test "a residual's size keeps its value and its votes" (seed: u64) with RandomBits = Seeded(seed) {
  size = residual().abs()
  expect size.value() == (1.0).ldexp(-55) and size.copies == [size.value(); 8]
  expect size.less_than(exact(1e-15)).answer() == :yes
  expect size.greater_than(exact(0)).answer() == :yes
}

test "digits can come back after a residual" (seed: u64) with RandomBits = Seeded(seed) {
  size = residual().abs()
  expect size.plus(exact(1)).report() == "1.00000000000000 (severe cancellation)"
  expect size.hypot(exact(1)).report() == "1.00000000000000 (severe cancellation)"
  expect size.times(exact(0)).is_exact and "{size.times(exact(0))}" == "0"

  n = residual().times(exact((1.0).ldexp(65)))
  expect n.copies.all(x => x.abs() == 1024.0)
  expect "{exact(1).minus(n).plus(n)}" == "1.00000000000000"
}

// Terms with few decimal places often give a tie or a near one. The larger is taken away first,
// which is exact, so the sum's rounding is all that's left.
fn random_residual(edit rng: random.Rng) -> Number {
  terms = List.filled_by(2, _ => F64.from_decimal(rng.between(1, 99), -rng.between(1, 3))).sorted()
  (small, large) = (exact(terms[0]), exact(terms[1]))
  large.plus(small).minus(large).minus(small)
}

fn random_size(edit rng: random.Rng) -> Number {
  d = random_residual(edit rng)
  sizes = [
    d.abs(),
    d.times(d),
    d.times(d.over(exact(-3))),
    d.pow(exact(F64(2 * rng.between(1, 3)))),
    d.max(d.negated()),
    d.min(d.negated()),
    d.less_than(exact(0)).choose(d.negated(), d),
  ]

  sizes[rng.below(sizes.size)]
}

test "however residuals are measured and combined, no wrong digit is printed" (seed: u64) {
  var rng = random.new(seed)
  with RandomBits = Seeded(seed) {
    var measure = exact(0)
    for _ in 0..20 {
      (size, scale) = (random_size(edit rng), exact(rng.normal()).over(exact(3)))

      // The truth of each is still 0.
      next = [
        measure.plus(size),
        size.minus(measure),
        measure.abs().max(size.abs()),
        measure.hypot(size),
        random_residual(edit rng).hypot(measure),
        measure.negated(),
        scale.times(measure),
        measure.over(scale),
        measure.abs().sqrt(),
        measure.abs().pow(scale.abs()),
        measure.after(size.less_than(scale)),
      ]

      for found in next {
        expect "{found}" == if found.is_exact { "0" } else { "noise" }
      }

      measure = next[rng.below(next.size)]
    }
  }
}
