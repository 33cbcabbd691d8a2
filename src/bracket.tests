import random
import ../tests/fractions { Fraction, edge_floats, random_float }

// Checks a bracket against the true result, where `nearest` is what plain floats give.
fn check_bracket(found: Bracket, truth: Fraction, nearest: F64) {
  if not nearest.is_finite() or truth.compare(nearest) == 0 {
    expect found.below.bits() == nearest.bits() and found.above.bits() == nearest.bits()
    return
  }

  expect truth.compare(found.below) > 0 and truth.compare(found.above) < 0
  expect found.below.nextafter(F64.infinity()) == found.above
  if found.below.is_finite() and found.above.is_finite() {
    below = Fraction.of(found.below)
    position = truth.minus(below).over(Fraction.of(found.above).minus(below)).to_float()
    expect (found.position - position).abs() < 1e-12
  }
}

fn check_square_root(a: F64) {
  found = square_root(a)
  below = Fraction.of(found.below)
  above = Fraction.of(found.above)
  if found.below == found.above {
    expect below.times(below).compare(a) == 0
    return
  }

  expect below.times(below).compare(a) < 0 and above.times(above).compare(a) > 0
  expect found.below.nextafter(F64.infinity()) == found.above

  // Over so short a range, the square is as good as a straight line.
  span = above.times(above).minus(below.times(below))
  position = Fraction.of(a).minus(below.times(below)).over(span).to_float()
  expect (found.position - position).abs() < 1e-12
}

fn check_operations(a: F64, b: F64) {
  (x, y) = (Fraction.of(a), Fraction.of(b))
  check_bracket(sum(a, b), x.plus(y), a + b)
  check_bracket(product(a, b), x.times(y), a * b)
  if b != 0.0 { check_bracket(quotient(a, b), x.over(y), a / b) }
  check_square_root(a.abs())
  if (a * a).is_finite() { check_square_root(a * a) }
}

test "brackets agree with exact fractions at the edges of the floats" {
  for a in edge_floats() {
    for b in edge_floats() { check_operations(a, b) }
  }
}

test "brackets agree with exact fractions on random floats" (seed: u64) {
  var rng = random.new(seed)
  for _ in 0..50 {
    check_operations(random_float(edit rng), random_float(edit rng))
  }
}

test "infinities and NaNs give what plain floats give" {
  a = each(F64.infinity(), -F64.infinity(), F64.nan())
  b = each(0.0, -2.0, F64.infinity(), F64.nan())
  cases = [
    (sum(a, b), a + b),
    (product(a, b), a * b),
    (quotient(a, b), a / b),
    (quotient(b, a), b / a),
    (quotient(b, 0.0), b / 0.0),
    (square_root(a), a.sqrt()),
  ]

  for (found, plain) in cases {
    expect found.below.bits() == plain.bits() and found.above.bits() == plain.bits()
  }
}
