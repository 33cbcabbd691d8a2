import doubt { Number, RandomBits, Seeded, Trouble, exact, parse, with_copies }
import random
import ./fixed_bits { FixedBits }
import ./fractions { Fraction, edge_floats, random_copies, random_triple }
import ./samples { change, gap }

const infinity = F64.infinity()

fn length_of(a: F64, b: F64, label: Str = "") -> Number { exact(a).hypot(exact(b), label) }

test "either side may be negative" (seed: u64) with RandomBits = Seeded(seed) {
  expect length_of(1, 2).report() == "2.23606797749979"
  expect length_of(-2, 1).report() == "2.23606797749979"
}

test "the squares never overflow or underflow" (seed: u64) with RandomBits = Seeded(seed) {
  expect length_of(1e200, 2e200).report() == "2.23606797749979e200"
  expect length_of(1e-200, 2e-200).report() == "2.23606797749979e-200"
  expect length_of(1.6e308, 8e307).report() == "1.78885438199983e308"
  expect length_of(1e300, 1e-320).report() == "1.00000000000000e300"
}

test "the length itself may" (seed: u64) with RandomBits = Seeded(seed) {
  expect length_of(1.5e308, 1.5e308, "reach").report() == "Infinity (overflow in reach)"
  expect length_of(1e-320, 2e-320, "speck").explanation()
    == "2.24e-320 (underflow in speck); digits lost: 12 in speck"
}

test "the source is the side whose copies span more" (seed: u64) with RandomBits = Seeded(seed) {
  (g, p) = (gap(), change())
  for found in [g.hypot(p, "length"), p.hypot(g, "length")] {
    expect found.explanation()
      == "0.3700000001351 (severe cancellation in gap); digits lost: 2 in change"
  }
}

test "a longer side brings digits back" (seed: u64) with RandomBits = Seeded(seed) {
  g = gap()
  expect g.hypot(exact(0.0001)).explanation()
    == "0.000100498756211 (severe cancellation in gap); digits lost: 3 in gap"
  expect g.hypot(exact(1)).explanation() == "1.00000000005000 (severe cancellation in gap)"
}

test "a NaN outranks an infinity, and neither warns" (seed: u64) with RandomBits = Seeded(seed) {
  expect length_of(-infinity, 1).report() == "Infinity"
  expect length_of(infinity, F64.nan()).report() == "NaN"
}

test "a length that a float holds is exact" (seed: u64) with RandomBits = Seeded(seed) {
  expect length_of(3, -4).report() == "5" and length_of(-0.0, -0.0).report() == "0"

  var rng = random.new(seed)
  (a, b, length) = random_triple(edit rng)
  for found in [length_of(a, b), length_of(0, -length)] {
    expect found.is_exact and found.copies == [length; 8] and found.warnings().is_empty()
  }
}

// Checks one copy of a hypotenuse against fractions, and returns the warning that it calls for.
fn check_copy(found: Number, k: Int, a: F64, b: F64) -> Trouble? {
  x = found.copies[k]
  if not a.is_finite() or not b.is_finite() {
    expect if a.is_nan() or b.is_nan() { x.is_nan() } else { x == infinity }
    return none
  }

  square = Fraction.of(a).squared().plus(Fraction.of(b).squared())
  expect x.bits() == x.abs().bits()
  if x.is_finite() and square.compare_root(Fraction.of(x)) == 0 { return none }

  (below, above) = (x.nextafter(0.0), x.nextafter(infinity))
  expect square.compare_root(Fraction.of(below)) > 0
  expect above == infinity or square.compare_root(Fraction.of(above)) < 0
  expect not found.is_exact
  if x == infinity { return :overflow }

  expect found.copies.any(other => other != x)
  if x < F64.smallest_normal() { :underflow } else { none }
}

fn check_sides(a: Number, b: Number, bits: u64) {
  with RandomBits = FixedBits { bits } {
    found = a.hypot(b)
    var expected = Set<Trouble>()
    for k in 0..8 {
      if check_copy(found, k, a.copies[k], b.copies[k]) is some(trouble) { expected.add(trouble) }
    }

    expect Set.of(found.warnings().map(warning => warning.trouble)) == expected
    for same in [b.hypot(a), a.negated().hypot(b), a.hypot(b.negated())] {
      expect same.copies.map(x => x.bits()) == found.copies.map(x => x.bits())
    }
  }
}

test "each copy is beside its true length, whatever the sides' order and signs" (seed: u64) {
  var rng = random.new(seed)
  for _ in 0..5 {
    a = random_copies(edit rng)
    var b = random_copies(edit rng)
    check_sides(with_copies(a), with_copies(b), rng.next())

    // Unrelated sides are seldom near enough in size for both to matter.
    share = rng.float()
    for k in 0..8 { b[k] = a[k] * share }
    check_sides(with_copies(a), with_copies(b), rng.next())
  }
}

test "the same holds where one copy or all are at the edges of the floats" {
  var rng = random.new(1)
  floats = edge_floats() + [1e-307, 1.79e308, infinity, -infinity, F64.nan()]
  for a in floats {
    for b in floats {
      check_sides(exact(a), exact(b), rng.next())

      var left = [3.0; 8], right = [4.0; 8]
      k = rng.below(8)
      (left[k], right[k]) = (a, b)
      check_sides(with_copies(left), with_copies(right), rng.next())
    }
  }
}
