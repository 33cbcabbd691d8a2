import random
import ../tests/fractions { Fraction, random_float }

// The claims that an exact result is left alone would say nothing if these terms were never true.
test "the terms for an exact result agree with fractions" (seed: u64) {
  var rng = random.new(seed)
  for _ in 0..20 {
    (a, b) = (random_float(edit rng), random_float(edit rng))
    (x, y) = (Fraction.of(a), Fraction.of(b))
    claim is_exact_sum(a, b) == (x.plus(y).compare(a + b) == 0)
    if [a, b].any(operand => not (1e-120 <= operand.abs() <= 1e120)) { continue }

    claim is_exact_product(a, b) == (x.times(y).compare(a * b) == 0)
    claim is_exact_quotient(a, b) == (x.over(y).compare(a / b) == 0)
    for square in [a.abs(), min(a * a, 1e120)] {
      root = Fraction.of(square.sqrt())
      claim is_exact_root(square) == (square >= 1e-120 and root.times(root).compare(square) == 0)
    }
  }
}
