import doubt { Number, RandomBits, Seeded, exact, with_copies }
import random
import ./fixed_bits { FixedBits }
import ./fractions { Fraction, edge_floats, random_copies, random_float }

with RandomBits = Seeded(1)

// Checks a result whose operands were exact, where `nearest` is what plain floats give.
fn check_rounding(found: Number, truth: Fraction, nearest: F64) {
  if not nearest.is_finite() or truth.compare(nearest) == 0 {
    expect found.copies.all(x => x.bits() == nearest.bits())
    expect found.is_exact == nearest.is_finite()
    return
  }

  neighbor = nearest.nextafter(F64(truth.compare(nearest)) * F64.infinity())
  expect found.copies.all(x => x == nearest or x == neighbor)
  expect found.copies.has(nearest) and found.copies.has(neighbor) and not found.is_exact
}

fn check_operations(a: F64, b: F64) {
  (x, y) = (Fraction.of(a), Fraction.of(b))
  check_rounding(exact(a).plus(exact(b)), x.plus(y), a + b)
  check_rounding(exact(a).minus(exact(b)), x.minus(y), a - b)
  check_rounding(exact(a).times(exact(b)), x.times(y), a * b)
  if b != 0.0 { check_rounding(exact(a).over(exact(b)), x.over(y), a / b) }
}

test "an exact result is left alone, and any other is rounded both ways" (seed: u64, bits: u64) {
  var rng = random.new(seed)
  with RandomBits = FixedBits { bits } {
    for _ in 0..20 {
      check_operations(random_float(edit rng), random_float(edit rng))
    }
  }
}

test "the same holds at the edges of the floats" {
  for a in edge_floats() {
    for b in edge_floats() { check_operations(a, b) }
  }
}

test "a rounding shows however the coins fall" {
  with RandomBits = FixedBits { bits: u64(each(0..64)) } { check_operations(1.0, 1e-30) }
}

test "copies that differ never merge in a step that rounds them" {
  // The copies of a third are one step apart, and both are near enough to round to the same sum.
  with RandomBits = FixedBits { bits: u64(each(0..64)) } {
    third = exact(1).over(exact(3))
    total = third.plus(exact(1000))
    expect total.copies.min() != total.copies.max()
    expect total.minus(exact(1000)).digits() == 12
  }
}

test "a square root is exact only for a square" {
  expect exact(2.25).sqrt().copies == [1.5; 8] and exact(2.25).sqrt().is_exact
  root = exact(2).sqrt()
  expect root.copies.min() == 1.414213562373095 and root.copies.max() == 1.4142135623730951
  expect not root.is_exact
}

test "an exact step leaves each copy of a rounded number unperturbed" {
  third = exact(1).over(exact(3))
  doubled = third.negated().times(exact(2))
  expect doubled.copies[..] == third.copies.map(x => -2.0 * x) and not doubled.is_exact
  expect doubled.abs().copies[..] == third.copies.map(x => 2.0 * x)
}

test "zero times or over a rounded number is exactly zero" {
  third = exact(1).over(exact(3))
  expect third.times(exact(0)).is_exact and exact(0).times(third).is_exact
  expect exact(0).over(third).is_exact
  expect not exact(0).times(exact(F64.infinity())).is_exact
}

test "a zero that doesn't depend on a number's digits is exact" (seed: u64) {
  var rng = random.new(seed)
  zero = exact(each(0.0, -0.0))
  for _ in 0..20 {
    x = with_copies(random_copies(edit rng))
    if x.is_noise() { continue }

    size = x.abs()
    results = [
      zero.times(x),
      x.times(zero),
      zero.over(x),
      zero.min(size),
      zero.max(size.negated()),
      zero.pow(size),
    ]

    for found in results { expect found.report() == "0" and found.is_exact }
  }
}

fn harmonic_sum(seed: i128) -> Number {
  var total = exact(0)
  with RandomBits = Seeded(seed) {
    for n in 1..100 { total = total.plus(exact(1).over(exact(F64(n)))) }
  }

  total
}

test "the same bits give the same copies" (seed: u64) {
  expect harmonic_sum(seed).copies == harmonic_sum(seed).copies
}

test "other bits give other copies" { expect harmonic_sum(1).copies != harmonic_sum(2).copies }

test "six copies are tossed, and two are right on average" {
  var ups = [0; 8]
  for _ in 0..4000 {
    for index, x in exact(1).plus(exact(F64.epsilon() / 4.0)).copies { ups[index] += Int(x > 1.0) }
  }

  expect ups[..6].all(count => 1880 < count < 2120) and ups[6..].all(count => 900 < count < 1100)
}

test "an operation draws one word of bits, whether or not it rounds" {
  x = exact(each(1.0, 0.1, F64.nan()))
  y = x.plus(x).minus(x).times(x).over(x).sqrt().pow(x).exp().ln().sin().cos().atan().hypot(x)
  _ = y.negated().abs().min(x).max(x).less_than(x).choose(x, y)
  expect RandomBits.next.calls.size == 12
}

test "zero times noise is exact, though its copies differ in sign" {
  zero = exact(0).times(with_copies([1.0, -1.0, 1.0, 1.0, -1.0, 1.0, 1.0, 1.0]))
  for found in [zero, zero.sqrt(), zero.sin(), zero.atan(), zero.pow(exact(3))] {
    expect found.is_exact and found.copies == [0.0; 8] and found.report() == "0"
  }

  for found in [zero.exp(), zero.cos(), exact(-3).pow(zero), zero.pow(zero)] {
    expect found.is_exact and found.copies == [1.0; 8]
  }

  expect exact(1).over(zero).report() == "noise (division by zero)"
}
