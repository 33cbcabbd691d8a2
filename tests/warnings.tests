import doubt { Number, RandomBits, Seeded, Trouble, exact, with_copies }
import random
import ./calculations { Operation, Step, spans_a_unit }
import ./samples

with RandomBits = Seeded(1)

fn third() -> Number { exact(1).over(exact(3)) }

// Its copies are 0 and 2^-52.
fn noise() -> Number { exact(1).plus(exact(1e-30)).minus(exact(1), "setup") }

fn troubles(number: Number) -> List<Trouble> {
  number.warnings().filter(warning => warning.label != "setup").map(warning => warning.trouble)
}

test "ordinary rounding has no warnings" {
  number = third().plus(exact(2)).times(third()).sqrt().minus(third()).over(exact(7))
  expect number.warnings().is_empty() and number.report() == "{number}"
}

test "a cancellation is severe if it leaves under 1/10,000 of its first term" {
  expect troubles(third().minus(exact(0.333))) == []
  expect troubles(third().minus(exact(0.33333))) == [:cancellation]
  expect troubles(exact(-0.33333).plus(third())) == [:cancellation]

  places = each(1..=15)
  near = third().minus(exact(1.0 / 3.0 - F64.from_decimal(2, -places)))
  expect near.warnings().is_empty() == (places <= 4)
}

test "a cancellation is severe if it loses the last few digits" {
  rough = third().minus(exact(1.0 / 3.0 - 3e-14), "setup")
  expect rough.digits() == 2
  expect troubles(rough.minus(exact(3e-14))) == [:cancellation]
}

test "a cancellation is reported even if the copies were rounded alike" {
  RandomBits.next.answer_next(0b101)
  a = exact(1).plus(exact(1e-10))
  RandomBits.next.answer_next(0b101)
  b = exact(1).plus(exact(3e-10))
  difference = b.minus(a)
  expect difference.digits() == 15 and troubles(difference) == [:cancellation]
}

test "exact numbers cancel without a loss" {
  difference = exact(1.0 + F64.epsilon()).minus(exact(1))
  expect difference.is_exact and difference.warnings().is_empty()
}

test "noise is reported where it's a divisor, both factors or under a root" {
  expect noise().is_noise()
  expect troubles(exact(1).over(noise().plus(exact(1e-20)))) == [:division_by_noise]
  expect troubles(exact(1).over(noise())) == [:division_by_zero, :division_by_noise]
  expect troubles(noise().times(noise())) == [:product_of_noise]
  expect troubles(noise().sqrt()) == [:function_of_noise]
  expect troubles(noise().over(third()).times(third()).plus(third())) == []
}

test "an angle, or a negative number's exponent, is reported once its copies span 1" {
  var values = [1000.0; 8]
  (width, is_reported) = each((0.0, false), (0.99, false), (1.0, true), (-1.0, true), (2.0, true))
  values[each(0..8)] += width
  argument = with_copies(values)
  for found in [argument.sin(), argument.cos(), exact(-1).pow(argument)] {
    expect troubles(found).has(:function_of_noise) == is_reported
  }

  for found in [exact(1.001).pow(argument), argument.atan(), exact(1e80).sin(), noise().cos()] {
    expect troubles(found) == []
  }
}

test "zero over noise isn't exact" {
  expect not exact(0).over(noise().plus(exact(1e-20))).is_exact
}

test "leaving the range of the floats is reported" {
  infinity = exact(F64.infinity())
  expect troubles(exact(1e200).times(exact(1e200))) == [:overflow]
  expect troubles(exact(F64.max_value()).plus(exact(1))) == [:overflow]
  expect troubles(exact(1e-200).times(exact(1e-200))) == [:underflow]
  expect troubles(exact(1).over(exact(0))) == [:division_by_zero]
  expect troubles(exact(0).over(exact(0))) == [:undefined]
  expect troubles(exact(-1).sqrt()) == [:undefined]
  expect troubles(infinity.minus(infinity)) == [:undefined]
}

test "an exact tiny result, or passing on an infinity or a NaN, isn't trouble" {
  expect troubles(exact(F64.smallest_normal()).over(exact(4))) == []
  expect troubles(exact(F64.infinity()).plus(exact(1))) == []
  expect troubles(exact(1).over(exact(F64.infinity()))) == []
  expect troubles(exact(F64.nan()).times(exact(2))) == []
}

test "a report has each warning once, with its label" {
  gap = third().minus(exact(0.333333333333), "gap")
  expect gap.plus(gap).report() == "6.67e-13 (severe cancellation in gap)"
  expect gap.over(exact(0)).report() == "Infinity (severe cancellation in gap; division by zero)"
}

test "a sum lists its first term's warnings first" (seed: u64) with RandomBits = Seeded(seed) {
  (left, right) = (samples.gap("left"), samples.gap("right"))
  expect left.plus(right)
    .report()
    .ends_with("(severe cancellation in left; severe cancellation in right)")
  expect right.plus(left)
    .report()
    .ends_with("(severe cancellation in right; severe cancellation in left)")
}

test "trouble in any one copy is reported" {
  k = each(0..8)
  (odd, operand, expected) = each(
    (1e200, 1e-200, Trouble.overflow),
    (1e-200, 1e200, Trouble.underflow),
    (F64.infinity(), F64.infinity(), Trouble.undefined),
  )

  var values = [1.0; 8]
  values[k] = odd
  expect troubles(with_copies(values).over(exact(operand))) == [expected]
}

test "a cancellation in any one copy is reported" {
  var values = [1.0; 8]
  values[each(0..8)] = 1.0009
  expect troubles(with_copies(values).minus(exact(1.00091))) == [:cancellation]
}

// Returns a number near x that has from none to six digits.
fn rough(x: F64, edit rng: random.Rng) -> Number {
  width = (10.0).pow(-6.0 * rng.float())
  var values = [x; 8]
  for edit value in values { value += x * width * rng.float() }
  with_copies(values)
}

test "a cancellation is reported just when NOTES.md says" (seed: u64) {
  var rng = random.new(seed)
  for _ in 0..100 {
    x = rng.normal()
    (a, b) = (rough(x, edit rng), rough(x + x * (10.0).pow(-5.0 * rng.float()), edit rng))
    for found in [a.minus(b), a.plus(b.negated())] {
      var share = 1.0
      for k in 0..8 { share = min(share, (found.copies[k] / a.copies[k]).abs()) }

      is_severe = share < 1e-4 or (share < 0.1 and found.is_noise())
      expect troubles(found).has(:cancellation)
        == (is_severe and not a.is_noise() and not b.is_noise())
    }
  }
}

// The warning for noise that NOTES.md says an operation gives.
fn trouble_with_noise(operation: Operation, a: Number, b: Number) -> Trouble? {
  match operation {
    :times if a.is_noise() and b.is_noise() => :product_of_noise
    :over if b.is_noise() => :division_by_noise
    :sqrt | :ln | :pow if a.is_noise() => :function_of_noise
    :sin | :cos if spans_a_unit(a) => :function_of_noise
    :pow if spans_a_unit(b) and a.copies.any(x => x < 0.0) => :function_of_noise
    else => none
  }
}

test "a result has its operands' warnings, and otherwise only its own" (steps: List<Step>) {
  gap = third().minus(exact(0.333333), "gap")
  var slots = [exact(0), third(), noise(), exact(1e200), gap, exact(-1).over(exact(0), "pole")]
  for index, step in steps {
    label = "step {index}"
    (found, sources) = step.run(slots, label)
    expect Set.of(found.warnings().filter(warning => warning.label != label)) == Set.of(sources)

    own = found.warnings().filter(warning => warning.label == label).map(warning => warning.trouble)
    expect own.first_where(
      trouble => trouble is :division_by_noise | :product_of_noise | :function_of_noise
    ) == trouble_with_noise(step.operation, slots[step.left], slots[step.right])
    slots[step.target] = found
  }
}
