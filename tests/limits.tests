// Keeps README.md true where it says how the method can be wrong.
import doubt { Number, RandomBits, Seeded, exact, parse }
import ./samples { extremes_of, gap, residual, tent_map }

const seed_count = 100_000

// Checks that about one seed in `odds` gives fifteen digits, and what those are.
fn check_rate(odds: Int, report: Str, calculate: fn(Int) -> Number) {
  var count = 0
  for seed in 0..seed_count {
    number = calculate(seed)
    if number.digits() < 15 { continue }

    expect number.report() == report
    count += 1
  }

  expect 0.85 < F64(count * odds) / F64(seed_count) < 1.15
}

test "two decimals are rounded alike on about 1 seed in 280" {
  check_rate(280, "0.159999999999997", seed => with RandomBits = Seeded(seed) {
    parse("100.37").minus(parse("100.21")) catch _ { panic("both are decimals") }
  })
}

// These quotients are rounded as the decimals are, and are quicker to make.
fn highest_of_ten(hundredths: F64) -> Number {
  extremes_of(List.filled_by(10, _ => exact(hundredths).over(exact(100)))).0
}

test "two running maximums are rounded alike on about 1 seed in 130" {
  check_rate(130, "0.159999999999997", seed => with RandomBits = Seeded(seed) {
    highest_of_ten(10037).minus(highest_of_ten(10021))
  })
}

test "two exponentials are rounded alike on about 1 seed in 250" {
  check_rate(250, "0.00544200384676374", seed => with RandomBits = Seeded(seed) {
    exact(1.002).exp().minus(exact(1).exp())
  })
}

test "the roundings of a product or a sum offset each other on about 1 seed in 360" {
  check_rate(
    360,
    "9.99999999990898e-11 (severe cancellation)",
    seed => with RandomBits = Seeded(seed) {
      gap(label: "").times(gap(label: "")) catch _ { panic("both are decimals") }
    },
  )

  check_rate(
    360,
    "0.0000199999999999090 (severe cancellation)",
    seed => with RandomBits = Seeded(seed) {
      gap(label: "").plus(gap(label: "")) catch _ { panic("both are decimals") }
    },
  )
}

test "known noise gets wrong digits from a number that has digits" (seed: u64) {
  with RandomBits = Seeded(seed) {
    // The true values are 1e-40, 1e-10, 0 and 0.943.
    size = residual().abs()
    expect size.plus(exact(1e-40)).report() == "2.77555756156289e-17 (severe cancellation)"
    expect size.plus(exact(1e-10)).report() == "1.00000027755576e-10 (severe cancellation)"
    expect size.min(exact(1)).report() == "2.77555756156289e-17 (severe cancellation)"
    expect parse("1e80").sin().plus(exact(1)).report() == "1.9 (function of noise)"
  }
}

test "a function of known noise gets wrong digits" (seed: u64) with RandomBits = Seeded(seed) {
  // The true values are 0, 0, -Infinity, 1 and an infinity.
  size = residual().abs()
  expect size.sin().report() == "2.77555756156289e-17 (severe cancellation)"
  expect size.atan().report() == "2.77555756156289e-17 (severe cancellation)"
  expect size.ln().report() == "-38.1230949307970 (severe cancellation; function of noise)"
  expect size.times(exact(1e17)).exp().report() == "16.0475720110567 (severe cancellation)"
  expect residual().pow(exact(-2)).report()
    == "1.29807421463371e33 (severe cancellation; function of noise)"
}

test "beside a warning, a firm answer or an exact number can be wrong" (seed: u64)
    with RandomBits = Seeded(seed) {
  // The true values are no, 0.318 and 1.1.
  expect residual().abs().greater_than(exact(1e-20)).report() == "yes (severe cancellation)"

  held = exact(0).max(exact(40).exp().cos())
  expect held.report() == "0 (function of noise)" and held.is_exact

  tenth = exact(1e308).over(exact(1e308).times(exact(10)))
  expect tenth.plus(exact(1)).report() == "1.00000000000000 (overflow)"
}

test "a subtraction can lose four digits with no warning" (seed: u64)
    with RandomBits = Seeded(seed) {
  expect parse("1000.11").minus(exact(1000), "change").explanation()
    == "0.11000000000; digits lost: 4 in change"
}

test "a hypotenuse of noise and a tiny side gets wrong digits too" (seed: u64)
    with RandomBits = Seeded(seed) {
  // The truth is 1e-40.
  length = residual().hypot(exact(1e-40))
  expect length.report() == "2.77555756156289e-17 (severe cancellation)"
}

test "a cosine gets wrong digits from copies that differ only in sign" (seed: u64)
    with RandomBits = Seeded(seed) {
  // The truth is 1.
  angle = residual().times(exact((1.0).ldexp(53)))
  expect angle.cos().report() == "0.968912421710645 (severe cancellation)"
}

test "a cosine of a fold's noise gets wrong digits with no warning" (seed: u64)
    with RandomBits = Seeded(seed) {
  // The truth is 0.999.
  expect tent_map(55).over(exact(4)).cos().report() == "0.968912421710645"
}

test "decimals between the same two floats get a firm wrong answer on about 1 seed in 10" {
  var count = 0
  for seed in 0..10_000 {
    with RandomBits = Seeded(seed) {
      verdict = parse("0.1").greater_than(parse("0.09999999999999999999"))
      count += Int(verdict.report() == "no")
    }
  }

  expect 850 < count < 1150
}

test "the digits after a division by noise may all be wrong" with RandomBits = Seeded(1) {
  // The truth is 1e10 + 1.
  total = exact(1e-30).over(residual().plus(exact(1e-40))).plus(exact(1))
  expect total.report() == "1.000000000000 (severe cancellation; division by noise)"
}

test "the extremes of equal results often differ firmly, though by noise" {
  var count = 0
  for seed in 0..1000 {
    with RandomBits = Seeded(seed) {
      (high, low) =
        extremes_of(List.filled_by(51, _ => parse("100.37").times(parse("1.8")).plus(exact(32))))
      count += Int(high.greater_than(low).report() == "yes")
      expect high.minus(low).is_noise()
    }
  }

  expect 230 < count < 300
}

test "a running maximum that's kept by choosing loses its doubt" (seed: u64)
    with RandomBits = Seeded(seed) {
  var high = parse("100.37")
  for _ in 0..50 {
    reading = parse("100.37")
    high = reading.greater_than(high).choose(reading, high)
  }

  // The truth is 0.37.
  expect high.minus(exact(100)).report() == "0.370000000000005 (unstable comparison)"
}

test "a close call can hide how far the maximum is from one of its numbers" {
  var count = 0
  for seed in 0..1000 {
    with RandomBits = Seeded(seed) {
      // The truth is 1.00000000000005.
      (a, b) =
        (parse("1000.11").minus(exact(1000)), parse("1000.110000000000006").minus(exact(1000)))
      count += Int(a.max(b).over(a).report() == "1.00000000000000")
    }
  }

  expect 600 < count < 730
}

test "a loop of two exponentials can print a wrong last digit" with RandomBits = Seeded(1) {
  // The truth is 0.00822974704902.
  var x = exact(1)
  for _ in 0..20_000 { x = x.times(exact(0.00012).exp()).over(exact(0.00036).exp()) }
  expect x.report() is "0.00822974704904" | "0.008229747049039"
}
