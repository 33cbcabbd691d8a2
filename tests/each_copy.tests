// Arithmetic on numbers whose copies differ. Each copy has its own true result, so one operation
// may have to round some copies and leave the others alone.
import doubt { Number, RandomBits, exact, with_copies }
import random
import ./fixed_bits { FixedBits }
import ./fractions { Fraction, edge_floats, random_copies }

// What plain floats give for one copy, and whether the truth is below that (-1), above it (1) or
// the same (0). An infinity or a NaN counts as the same, since it has to be left alone too.
data Plain { value: F64, side: Int }

fn plain(value: F64, truth: fn() -> Fraction) -> Plain {
  Plain { value, side: if value.is_finite() { truth().compare(value) } else { 0 } }
}

fn plain_root(a: F64) -> Plain {
  value = a.sqrt()
  if value.is_nan() { return Plain { value, side: 0 } }

  Plain { value, side: -Fraction.of(value).times(Fraction.of(value)).compare(a) }
}

fn check_copies(found: Number, plain_of: fn(Int) -> Plain) {
  for k, x in found.copies {
    Plain { value, side } = plain_of(k)
    if side == 0 {
      expect x.bits() == value.bits()
    } else {
      expect x == value or x == value.nextafter(F64(side) * F64.infinity())
      expect found.copies.any(other => other != x) and not found.is_exact
    }
  }
}

fn check_operations(a: [F64; 8], b: [F64; 8]) {
  (x, y) = (with_copies(a), with_copies(b))
  (p, q) = (a.map(Fraction.of), b.map(Fraction.of))
  check_copies(x.plus(y), k => plain(a[k] + b[k], () => p[k].plus(q[k])))
  check_copies(x.minus(y), k => plain(a[k] - b[k], () => p[k].minus(q[k])))
  check_copies(x.times(y), k => plain(a[k] * b[k], () => p[k].times(q[k])))
  check_copies(x.over(y), k => plain(a[k] / b[k], () => p[k].over(q[k])))
  check_copies(x.sqrt(), k => plain_root(a[k]))
}

test "each copy is left alone if it's exact, or else goes to a float beside it" (seed: u64) {
  var rng = random.new(seed)
  for _ in 0..20 {
    with RandomBits = FixedBits { bits: rng.next() } {
      check_operations(random_copies(edit rng), random_copies(edit rng))
    }
  }
}

test "the same holds where one copy is at an edge of the floats" {
  var rng = random.new(1)
  for edge in edge_floats() {
    for k in 0..8 {
      var mixed = [2.25; 8]
      mixed[k] = edge
      with RandomBits = FixedBits { bits: rng.next() } {
        check_operations(mixed, [3.0; 8])
        check_operations([3.0; 8], mixed)
        check_operations(mixed, mixed)
      }
    }
  }
}

test "when copies have to be kept from merging, it's a rounded one that moves" {
  var terms = [0.0; 8]
  terms[each(0..8)] = each(1e-30, -1e-30, 1e-200)
  with RandomBits = FixedBits { bits: each(u64(0), u64.max_value()) } {
    check_operations(terms, [1.0; 8])
  }
}
