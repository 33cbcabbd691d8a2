import doubt { Number, RandomBits, Seeded, exact, parse }
import ./fractions { Fraction }
import ./samples { residual }

with RandomBits = Seeded(1)

test "the functions' exact results aren't perturbed" {
  zero = exact(0)
  cases = [
    (zero.exp(), 1.0),
    (exact(1).ln(), 0.0),
    (zero.sin(), 0.0),
    (zero.cos(), 1.0),
    (zero.atan(), 0.0),
  ]
  for (found, truth) in cases { expect found.copies == [truth; 8] and found.is_exact }
}

test "an exact zero keeps its sign, and an infinite argument gives its limit unperturbed" {
  (zero, infinity) = (exact(-0.0), exact(F64.infinity()))
  cases = [
    (zero.sin(), -0.0),
    (zero.atan(), -0.0),
    (zero.pow(exact(3)), -0.0),
    (zero.pow(exact(2)), 0.0),
    (infinity.exp(), F64.infinity()),
    (infinity.negated().exp(), 0.0),
    (infinity.ln(), F64.infinity()),
    (infinity.pow(exact(-0.3)), 0.0),
    (infinity.negated().pow(exact(-3)), -0.0),
    (exact(0.3).pow(infinity), 0.0),
    (exact(-1).pow(infinity), 1.0),
    (exact(F64.nan()).pow(zero), 1.0),
  ]

  for (found, truth) in cases {
    expect found.copies.all(x => x.bits() == truth.bits()) and found.warnings().is_empty()
  }
}

test "the copies of any other result enclose the truth" {
  cases = [
    (exact(1).exp(), "2.718281828459045235360287"),
    (exact(2).ln(), "0.693147180559945309417232"),
    (exact(1).sin(), "0.841470984807896506652502"),
    (exact(1e22).sin(), "-0.852200849767188801772705"),
    (exact(1).cos(), "0.540302305868139717400936"),
    (exact(1).atan(), "0.785398163397448309615660"),
    (exact(2).pow(exact(0.5)), "1.414213562373095048801688"),
    (exact(-3).pow(exact(-3)), "-0.037037037037037037037037"),
  ]

  for (found, truth) in cases {
    ends = parse(truth).copies
    expect found.copies.any(x => ends.all(end => x <= end))
    expect found.copies.any(x => ends.all(end => x >= end))
    expect found.digits() == 15 and found.warnings().is_empty()
  }
}

test "no copy leaves its function's range" {
  expect exact(1e-9).cos().copies.max() == 1.0
  expect exact(3.141592653589793).cos().copies.min() == -1.0
  expect exact(1.5707963267948966).sin().copies.max() == 1.0
  expect exact(-1.5707963267948966).sin().copies.min() == -1.0
  expect exact(-1000).exp().copies.min() == 0.0
  expect exact(-1e-200).pow(exact(3)).copies.max() == 0.0
}

fn power(base: F64, exponent: F64) -> Text { exact(base).pow(exact(exponent)).report() }

test power {
  (1.0).ldexp(-1024), 1.0 / 2048.0 => "0.707106781186548"
  9.0, 1.5                         => "27"
  -2.0, -3.0                       => "-0.125"
  0.0625, -0.25                    => "2"
  (1.0).ldexp(-1024), 1.0 / 1024.0 => "0.5"
  2.0, -1074.0                     => "5e-324"
  -1.0, 1e300                      => "1"
  7.0, 0.0                         => "1"
  0.0, 2.5                         => "0"
  10.0, 22.0                       => "1e22"
  10.0, 23.0                       => "1.00000000000000e23"
  2.0, -1075.0                     => "noise (underflow)"
  2.0, 1024.0                      => "Infinity (overflow)"
  0.0, -1.0                        => "Infinity (division by zero)"
  -8.0, 0.5                        => "NaN (undefined result)"
}

test "a power is left alone exactly when a float holds it" {
  // The base is root^4, and the exponent is quarters / 4, so the truth is root^quarters.
  root = each(0.25, 0.75, 1.5, 2.0, 3.0, 5.0, 7.0, 10.0, 1023.0)
  var truth = Fraction.of(1.0)
  for quarters in 1..60 {
    truth = truth.times(Fraction.of(root))
    for (sign, value) in [(1.0, truth), (-1.0, Fraction.of(1.0).over(truth))] {
      found = exact(root.powi(4)).pow(exact(sign * F64(quarters) / 4.0))
      expect found.is_exact == (value.compare(value.to_float()) == 0)
      expect found.copies.any(x => value.compare(x) >= 0)
        and found.copies.any(x => value.compare(x) <= 0)
      expect found.copies.all(x => value.compare(x) == 0) == found.is_exact
    }
  }
}

test "zero to a rounded positive power is exactly zero" (seed: u64) with RandomBits = Seeded(seed) {
  cases = [
    (parse("2.2"), "0"),
    (exact(1).over(exact(3)), "0"),
    (parse("1.00001").minus(exact(1)), "0 (severe cancellation)"),
  ]

  for (exponent, report) in cases {
    found = exact(0).pow(exponent)
    expect found.report() == report and found.is_exact
  }
}

test "zero's other rounded powers aren't exact" (seed: u64) with RandomBits = Seeded(seed) {
  size = residual().abs()
  expect exact(0).pow(parse("-2.2")).report() == "Infinity (division by zero)"
  expect "{exact(0).pow(size)}" == "noise"
  expect "{exact(0).pow(exact(F64.infinity()))}" == "noise"
}

test "a function reports its own trouble, and keeps its argument's" {
  expect exact(0).ln("entropy").report() == "-Infinity (division by zero in entropy)"
  expect exact(-1).ln().report() == "NaN (undefined result)"
  expect exact(1000).exp().report() == "Infinity (overflow)"
  expect exact(F64.infinity()).sin().report() == "NaN (undefined result)"

  noise = exact(1).plus(exact(1e-30)).minus(exact(1)).plus(exact(1e-20))
  expect noise.exp().report() == "1.00000000000000 (severe cancellation)"
  expect noise.ln().report() == "noise (severe cancellation; function of noise)"
  expect noise.pow(exact(2)).report() == "noise (severe cancellation; function of noise)"
}

test "copies that agree only because they're whole periods apart are noise" (seed: u64) {
  with RandomBits = Seeded(seed) {
    // The true values are -0.057, 0.075 and -1.
    sine = parse("1e80").sin("phase")
    expect sine.report() == "noise (function of noise in phase)"
    expect parse("1e236").cos().report() == "noise (function of noise)"
    expect exact(-1).pow(parse("9007199254740993")).report() == "noise (function of noise)"

    expect exact(2).times(sine).report() == "noise (function of noise in phase)"
    expect exact(1e80).sin().digits() == 15 and exact(1e80).sin().warnings().is_empty()
  }
}
