// A function that's fed its own result, and changes it little, gets much the same error from the
// standard library on every pass.
import doubt { Number, RandomBits, Seeded, exact }
import random
import ./fractions { decimal, is_right }

fn iterate(start: F64, passes: Int, step: fn(Number) -> Number) -> Number {
  var x = exact(start)
  for _ in 0..passes { x = step(x) }
  x
}

test "a long loop of one function prints only true digits" {
  with RandomBits = Seeded(each(0..5)) {
    cases = [
      (iterate(1e-7, 100_000, x => x.sin()), "9.99999999833333e-8"),
      (iterate(9.8e-7, 100_000, x => x.atan()), "9.79999968626935e-7"),
      (iterate(0.1, 20_000, x => x.pow(exact(1.000000000001))), "0.0999999953944205"),
    ]

    for (found, truth) in cases {
      expect is_right("{found}", decimal(truth)) and found.digits() >= 9
    }
  }
}

test "the copies of any such loop enclose the truth" (seed: u64) with RandomBits = Seeded(seed) {
  var rng = random.new(seed)
  passes = 2 * rng.between(1000, 1500)
  n = F64(passes)
  small = (10.0).pow(-6.5 - 2.0 * rng.float()) * if rng.chance(0.5) { 1.0 } else { -1.0 }
  (base, exponent) = ((10.0).pow(rng.normal()), 1.0 + 1e-12 * rng.normal())

  // Each truth is from a series, and is within a few floats. The loops' errors are in the hundreds.
  cube = small * small * small
  (found, truth) = match rng.below(5) {
    0 => (iterate(small, passes, x => x.sin()), small - n * cube / 6.0)
    1 => (iterate(small, passes, x => x.atan()), small - n * cube / 3.0)
    2 => (iterate(small, passes, x => x.sin().negated()), small - n * cube / 6.0)
    3 => (iterate(small, passes, x => x.sin().atan()), small - n * cube / 2.0)
    else => (
      iterate(base, passes, x => x.pow(exact(exponent))),
      base * (n * (exponent - 1.0) * base.ln()).exp(),
    )
  }

  expect found.copies.any(x => x <= truth) and found.copies.any(x => x >= truth)
}
