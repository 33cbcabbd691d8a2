import random
import ../tests/fractions { edge_floats, random_copies }

fn check_same(fast: Rounded, plain: Rounded) {
  expect fast.copies.map(x => x.bits()) == plain.copies.map(x => x.bits())
  expect fast.is_exact == plain.is_exact and fast.is_finite == plain.is_finite
  expect fast.underflowed == plain.underflowed
}

fn check_operations(a: Copies, b: Copies, bits: u64) {
  check_same(sum(a, b, bits), round(bits, k => bracket.sum(a[k], b[k])))
  check_same(product(a, b, bits), round(bits, k => bracket.product(a[k], b[k])))
  check_same(quotient(a, b, bits), round(bits, k => bracket.quotient(a[k], b[k])))
  check_same(square_root(a, bits), round(bits, k => bracket.square_root(a[k])))
}

test "vector arithmetic gives the same copies as the brackets do" (seed: u64) {
  var rng = random.new(seed)
  for _ in 0..200 {
    check_operations(random_copies(edit rng), random_copies(edit rng), rng.next())
  }
}

test "they also agree where one hands over to the other" {
  var rng = random.new(1)
  limits = [1e120, 1.1e120, -1e-120, 0.9e-120, F64.infinity(), F64.nan()]
  floats = edge_floats() + limits[..]
  for a in floats {
    for b in floats {
      check_operations([a; copy_count], [b; copy_count], rng.next())

      var mixed = [3.0; copy_count]
      mixed[rng.below(copy_count)] = a
      check_operations(mixed, [b; copy_count], rng.next())
    }
  }
}
