// A function that's fed its own result, and changes it little, gets much the same error from the
// standard library on every pass.
import doubt { Number, RandomBits, Seeded, exact }
import ./fractions { is_right }

fn iterate(start: F64, passes: Int, step: fn(Number) -> Number) -> Number {
  var x = exact(start)
  for _ in 0..passes { x = step(x) }
  x
}

test "a long loop of one function prints only true digits" {
  with RandomBits = Seeded(each(0..5)) {
    cases = [
      (iterate(1e-7, 100_000, x => x.sin()), "9.99999999833333e-8"),
      (iterate(9.8e-7, 100_000, x => x.atan()), "9.79999968626935e-7"),
      (iterate(0.1, 20_000, x => x.pow(exact(1.000000000001))), "0.0999999953944205"),
    ]

    for (found, truth) in cases { expect is_right("{found}", truth) and found.digits() >= 9 }
  }
}
