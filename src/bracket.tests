import random
import ../tests/fractions { Fraction, edge_floats, random_float, random_triple }

// Checks a bracket against the true result, where `nearest` is what plain floats give.
fn check_bracket(found: Bracket, truth: Fraction, nearest: F64) {
  if not nearest.is_finite() or truth.compare(nearest) == 0 {
    expect found.below.bits() == nearest.bits() and found.above.bits() == nearest.bits()
    return
  }

  expect truth.compare(found.below) > 0 and truth.compare(found.above) < 0
  expect found.below.nextafter(F64.infinity()) == found.above
  if found.below.is_finite() and found.above.is_finite() {
    below = Fraction.of(found.below)
    position = truth.minus(below).over(Fraction.of(found.above).minus(below)).to_float()
    expect (found.position - position).abs() < 1e-12
  }
}

fn check_square_root(a: F64) {
  found = square_root(a)
  below = Fraction.of(found.below)
  above = Fraction.of(found.above)
  if found.below == found.above {
    expect below.times(below).compare(a) == 0
    return
  }

  expect below.times(below).compare(a) < 0 and above.times(above).compare(a) > 0
  expect found.below.nextafter(F64.infinity()) == found.above

  // Over so short a range, the square is as good as a straight line.
  span = above.times(above).minus(below.times(below))
  position = Fraction.of(a).minus(below.times(below)).over(span).to_float()
  expect (found.position - position).abs() < 1e-12
}

fn check_hypotenuse(a: F64, b: F64) {
  found = hypotenuse(a, b)
  square = Fraction.of(a).squared().plus(Fraction.of(b).squared())
  expect found.below.bits() == found.below.abs().bits()

  // From half a step past the largest float, the nearest is infinite.
  limit = Fraction.of(F64.max_value()).plus(Fraction.of((1.0).ldexp(970)))
  if square.compare_root(limit) >= 0 {
    expect found == exactly(F64.infinity())
    return
  }

  below = Fraction.of(found.below)
  expect square.compare_root(below) == Int(found.below != found.above)
  if found.below == found.above { return }

  expect found.below.nextafter(F64.infinity()) == found.above
  if not found.above.is_finite() { return }

  above = Fraction.of(found.above)
  expect square.compare_root(above) < 0
  for side in [-1, 1] {
    offset = above.minus(below).times(Fraction.of(found.position + F64(side) * 1e-12))
    expect square.compare_root(below.plus(offset)) == -side
  }
}

fn check_operations(a: F64, b: F64) {
  (x, y) = (Fraction.of(a), Fraction.of(b))
  check_bracket(sum(a, b), x.plus(y), a + b)
  check_bracket(product(a, b), x.times(y), a * b)
  if b != 0.0 { check_bracket(quotient(a, b), x.over(y), a / b) }
  check_square_root(a.abs())
  if (a * a).is_finite() { check_square_root(a * a) }
  check_hypotenuse(a, b)
}

test "brackets agree with exact fractions at the edges of the floats" {
  for a in edge_floats() {
    for b in edge_floats() { check_operations(a, b) }
  }
}

test "brackets agree with exact fractions on random floats" (seed: u64) {
  var rng = random.new(seed)
  for _ in 0..50 {
    check_operations(random_float(edit rng), random_float(edit rng))
  }
}

test "a hypotenuse agrees with fractions where both sides matter, at any scale" (seed: u64) {
  var rng = random.new(seed)
  for scale in [rng.between(-1074, -1015), rng.between(-1074, 1024), 0, 1024] {
    long = rng.float().ldexp(scale)
    check_hypotenuse(long, rng.float().ldexp(scale))
    check_hypotenuse(long, rng.float().ldexp(scale - rng.below(60)))
  }
}

test "a length that's a float is told from one that's very nearly so" (seed: u64) {
  var rng = random.new(seed)
  for _ in 0..5 {
    (a, b, length) = random_triple(edit rng)
    expect hypotenuse(a, b) == exactly(length)
    for toward in [0.0, F64.max_value()] {
      check_hypotenuse(a.nextafter(toward), b)
      check_hypotenuse(a, b.nextafter(toward))
    }

    // These squares have some 105 bits, and add up to just 1 more or less than a float's square.
    n = F64(rng.between(1 << 25, (1 << 26) - 1))
    check_hypotenuse(2.0 * n * n, 2.0 * n)
    check_hypotenuse(2.0 * n * n - 1.0, 2.0 * n)
  }
}

test "a length that's just halfway past the largest float is infinite" {
  (a, b) = (F64(6_081_690_782_099_583).ldexp(970), F64(16_956_756_496_728_720).ldexp(970))
  expect hypotenuse(a, b) == exactly(F64.infinity())
  check_hypotenuse(each(a, a.nextafter(0.0)), b)
}

test "infinities and NaNs give what plain floats give" {
  a = each(F64.infinity(), -F64.infinity(), F64.nan())
  b = each(0.0, -2.0, F64.infinity(), F64.nan())
  cases = [
    (sum(a, b), a + b),
    (product(a, b), a * b),
    (quotient(a, b), a / b),
    (quotient(b, a), b / a),
    (quotient(b, 0.0), b / 0.0),
    (square_root(a), a.sqrt()),
  ]

  for (found, plain) in cases {
    expect found.below.bits() == plain.bits() and found.above.bits() == plain.bits()
  }
}
