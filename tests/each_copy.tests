// Arithmetic on numbers whose copies differ. Each copy has its own true result, so one operation
// may have to round some copies and leave the others alone, and any of them may leave the range of
// the floats.
import doubt { Number, RandomBits, Trouble, with_copies }
import random
import ./fixed_bits { FixedBits }
import ./fractions { Fraction, edge_floats, random_copies }

// One copy's operands, what plain floats give for them, and whether the truth is below that (-1),
// above it (1) or the same (0). It counts as the same if any of the three isn't finite.
data Plain { a: F64, b: F64, value: F64, side: Int }

fn plain(a: F64, b: F64, value: F64, truth: fn(Fraction, Fraction) -> Fraction) -> Plain {
  if not [a, b, value].all(x => x.is_finite()) { return Plain { a, b, value, side: 0 } }

  Plain { a, b, value, side: truth(Fraction.of(a), Fraction.of(b)).compare(value) }
}

fn plain_root(a: F64) -> Plain {
  value = a.sqrt()
  if not value.is_finite() { return Plain { a, b: a, value, side: 0 } }

  Plain { a, b: a, value, side: -Fraction.of(value).times(Fraction.of(value)).compare(a) }
}

const range_troubles = [Trouble.overflow, :division_by_zero, :underflow, :undefined]

// The warning that NOTES.md gives for a copy that came out as x.
fn Plain.trouble(self, x: F64) -> Trouble? {
  if x.is_nan() and not @a.is_nan() and not @b.is_nan() { return :undefined }
  if x.abs() == F64.infinity() and @a.is_finite() and @b.is_finite() {
    return if @a == 0.0 or @b == 0.0 { :division_by_zero } else { :overflow }
  }

  if @side != 0 and x.abs() < F64.smallest_normal() { :underflow } else { none }
}

fn check_copies(found: Number, plain_of: fn(Int) -> Plain) {
  var expected = Set<Trouble>()
  for k, x in found.copies {
    one = plain_of(k)
    if one.trouble(x) is some(trouble) { expected.add(trouble) }
    if one.side == 0 {
      expect x.bits() == one.value.bits()
    } else {
      expect x == one.value or x == one.value.nextafter(F64(one.side) * F64.infinity())
      expect found.copies.any(other => other != x) and not found.is_exact
    }
  }

  troubles = found.warnings().map(warning => warning.trouble)
  expect Set.of(troubles.filter(trouble => range_troubles.has(trouble))) == expected
}

fn check_operations(a: [F64; 8], b: [F64; 8]) {
  (x, y) = (with_copies(a), with_copies(b))
  check_copies(x.plus(y), k => plain(a[k], b[k], a[k] + b[k], (p, q) => p.plus(q)))
  check_copies(x.minus(y), k => plain(a[k], b[k], a[k] - b[k], (p, q) => p.minus(q)))
  check_copies(x.times(y), k => plain(a[k], b[k], a[k] * b[k], (p, q) => p.times(q)))
  check_copies(x.over(y), k => plain(a[k], b[k], a[k] / b[k], (p, q) => p.over(q)))
  check_copies(x.sqrt(), k => plain_root(a[k]))
}

test "each copy is left alone if it's exact, or else goes to a float beside it" (seed: u64) {
  var rng = random.new(seed)
  for _ in 0..20 {
    with RandomBits = FixedBits { bits: rng.next() } {
      check_operations(random_copies(edit rng), random_copies(edit rng))
    }
  }
}

test "the same holds where one copy is at an edge of the floats" {
  var rng = random.new(1)
  for edge in edge_floats() + [F64.infinity(), -F64.infinity(), F64.nan()] {
    for k in 0..8 {
      var mixed = [2.25; 8]
      mixed[k] = edge
      with RandomBits = FixedBits { bits: rng.next() } {
        check_operations(mixed, [3.0; 8])
        check_operations([3.0; 8], mixed)
        check_operations(mixed, mixed)
      }
    }
  }
}

test "when copies have to be kept from merging, it's a rounded one that moves" {
  var terms = [0.0; 8]
  terms[each(0..8)] = each(1e-30, -1e-30, 1e-200)
  with RandomBits = FixedBits { bits: each(u64(0), u64.max_value()) } {
    check_operations(terms, [1.0; 8])
  }
}

test "a result that's rounded up to the smallest normal float hasn't underflowed" {
  var values = [1.0; 8]
  values[0] = F64.smallest_normal()
  with RandomBits = FixedBits { bits: u64(each(0, 1)) } {
    check_operations(values, [1.0 - F64.epsilon() / 2.0; 8])
  }
}
