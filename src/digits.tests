import random

fn check_quick_count(span: F64, size: F64) {
  if count_tens_quickly(span, size) is some(count) { expect count == count_tens(span, size) }
}

test "the quick count is the plain one" (span: F64, size: F64) { check_quick_count(span, size) }

test "the quick count is the plain one around each ratio where it changes" (seed: u64) {
  var rng = random.new(seed)
  span = (1.0 + rng.float()).ldexp(rng.between(-1074, 1023))
  ratios = List.filled_by(18, n => F64.from_decimal(1, n)) + List.filled_by(60, n => (1.0).ldexp(n))
  for ratio in ratios {
    for steps in -60..=60 {
      check_quick_count(span, span * ratio * (1.0 + F64(steps) * F64.epsilon()))
    }
  }
}

test "an ordinary ratio gets a quick count" {
  count = each(0..=15)
  expect count_tens_quickly(1.0, F64.from_decimal(each(11, 50, 99), count - 1)) == count
}
