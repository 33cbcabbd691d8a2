// These tests set the copies by hand. Those in tests/ use the package as a caller would.
import random
import ./tests/fractions { Fraction, edge_floats, is_right, random_float, read_printed }

// Makes a rounded number with no warnings. The tests in tests/ use it for their operands.
pub fn with_copies(values: [F64; 8], label: Str = "") -> Number {
  Draft { copies: values, is_exact: false, history: Warnings.empty() }.into_number(
    Places.empty(),
    label,
  )
}

// A caller can't tell known noise from other noise until a later result has hidden it.
pub fn is_known_noise(number: Number) -> Bool { number.is_known_noise }

fn between(low: F64, high: F64, high_index: Index = 5) -> Number {
  var values = [low; 8]
  values[high_index] = high
  with_copies(values)
}

fn shown(low: F64, high: F64) -> Text { "{between(low, high)}" }

test shown {
  3.14159, 3.14161                 => "3.1416"
  -3.14161, -3.14159               => "-3.1416"
  0.99999, 1.00001                 => "1.000"
  9.9991, 9.9999                   => "10.00"
  99.93, 99.99                     => "100"
  999.1, 999.9                     => "1.00e3"
  123400.0, 123500.0               => "1.23e5"
  0.000001234, 0.000001235         => "0.00000123"
  1.234e-7, 1.235e-7               => "1.23e-7"
  5.0, 5.4                         => "5"
  0.5, 0.5                         => "0.500000000000000"
  3e-320, 3e-320                   => "3.00e-320"
  1.7e308, 1.79e308                => "2e308"
  5.0, 6.0                         => "noise"
  -1e-20, 1e-20                    => "noise"
  -1.7e308, 1.7e308                => "noise"
  0.0, 0.0                         => "noise"
  1.0, F64.nan()                   => "noise"
  F64.max_value(), F64.infinity()  => "noise"
  -F64.infinity(), F64.infinity()  => "noise"
  -F64.infinity(), -F64.infinity() => "-Infinity"
  F64.nan(), F64.nan()             => "NaN"
}

fn shown_exact(value: F64) -> Text { "{exact(value)}" }

test shown_exact {
  0.0                    => "0"
  1000.0                 => "1000"
  -0.375                 => "-0.375"
  1e-7                   => "1e-7"
  9007199254740992.0     => "9007199254740992"
  -1152921504606846976.0 => "-1.152921504606847e18"
  1e22                   => "1e22"
  F64.infinity()         => "Infinity"
}

test "an exact number reads back as itself" (seed: u64) {
  var rng = random.new(seed)
  x = random_float(edit rng)
  expect "{exact(x)}".to_float() == x and exact(x).value() == x
  expect exact(x).digits() == 17 and not exact(x).is_noise()
}

test "every copy is within one unit of the last digit that's printed" (seed: u64) {
  var rng = random.new(seed)
  for _ in 0..50 {
    // The bound is tightest just under a power of ten.
    near_power = F64.from_decimal(10_000 - rng.below(30), rng.between(-327, 304))
    low = if rng.chance(0.5) { near_power } else { random_float(edit rng) }
    width = F64.from_decimal(rng.between(-110, 110), rng.between(-18, -2))
    number = between(low, low + low * width, rng.below(8))
    if number.digits() == 0 { continue }

    (_, _, count) = read_printed("{number}")
    expect count == number.digits()
    for x in number.copies { expect is_right("{number}", Fraction.of(x)) }
  }
}

test "copies that differ by less than a part in 10^n keep n digits" {
  count = each(1..=15)
  expect between(7.0, 7.0 + F64.from_decimal(5, -count)).digits() == count
  expect between(7.0, 7.0 + F64.from_decimal(8, -count)).digits() == count - 1
}

test "a number is noise exactly when it's finite and has no digits" (seed: u64) {
  var rng = random.new(seed)
  for _ in 0..100 {
    x = random_float(edit rng)
    other = x * (1.0 + rng.float() * rng.float() * rng.float() * rng.normal())
    number = between(x, other, rng.below(8))
    if other.is_finite() { expect number.is_noise() == (number.digits() == 0) }
  }
}

test "the size of noise is noise, unless every copy is infinite" {
  floats = edge_floats() + [F64.infinity(), -F64.infinity(), F64.nan()]
  for a in floats {
    // The last three are where a number loses its last digit.
    for b in floats + [(a * 1.1).nextafter(0.0), a * 1.1, a * 1.099999999999999] {
      number = between(a, b)
      if a.abs() == F64.infinity() and b.abs() == F64.infinity() {
        expect "{number.abs()}" == "Infinity"
      } else {
        expect number.abs().is_noise() == number.is_noise()
      }
    }
  }
}

test "the value is halfway between the extreme copies, wherever they are" {
  var values = [2.5; 8]
  low_index = each(0..8)
  values[low_index] = 2.0
  values[(low_index + each(1..8)) % 8] = 4.0
  expect with_copies(values).value() == 3.0
}

test "zeros of both signs have one value, however they were made" with RandomBits = Seeded(1) {
  zero = exact(0).times(between(-1.0, 1.0, each(0..8)))
  for number in [zero, zero.negated(), with_copies(zero.copies).negated()] {
    expect number.value().bits() == (-0.0).bits()
  }
}

test "one copy that's infinite or NaN makes a number noise, as does one that isn't" {
  (odd, index) = (each(F64.infinity(), -F64.infinity(), F64.nan()), each(0..8))
  expect "{between(1.0, odd, index)}" == "noise" and "{between(odd, 1.0, index)}" == "noise"
}
