// A caller who has saved a seed expects it to give the same results after an upgrade.
import doubt { Number, RandomBits, Seeded, exact, parse, with_copies }
import random
import ./calculations { Operation, random_step }
import ./fixed_bits { FixedBits }
import ./samples { residual }

with RandomBits = Seeded(1)

// The last two digests were first recorded before there was a hypotenuse.
const recorded_operations = Operation.all.filter(operation => operation is not :hypot)

// Hashes the words that `words_of` gives for each result of 2,000 drawn calculations.
fn digest_of(operations: [Operation], words_of: fn(Number) -> List<u64>) -> u64 {
  var rng = random.new(1), digest: u64 = 0
  for _ in 0..2000 {
    d = residual()
    var slots = [exact(0), exact(-1), parse("2.2"), parse("1e80"), d, d.abs()]
    for index in 0..10 {
      step = random_step(edit rng, operations)
      (found, _) = step.run(slots, "step {index}")
      for word in words_of(found) { digest = (digest.rotate_left(7) ^ word) *% 0x100_0000_01b3 }

      slots[step.target] = found
    }
  }

  digest
}

fn bits_of(number: Number) -> List<u64> { number.copies.map(x => x.bits()) }

test "arithmetic, hypotenuses and decimals give the copies that were recorded" {
  expect digest_of([:plus, :minus, :times, :over, :sqrt, :hypot], bits_of) == 6380597683398810214
}

test "drawn calculations give the copies that were recorded" {
  expect digest_of(recorded_operations, bits_of) == 7783320897875051576
}

test "drawn calculations give the digits and reports that were recorded" {
  digest = digest_of(
    recorded_operations,
    number => "{number.digits()} {number.report()}".bytes.map(byte => u64(byte)),
  )
  expect digest == 2874992049187006540
}

test "a first copy that's NaN loads the others' coins"
    with RandomBits = FixedBits { bits: u64.max_value() } {
  // Unloaded, all five of these coins would round up.
  var values = [1.0; 8]
  values[0] = F64.nan()
  total = with_copies(values).plus(exact(1e-30))
  expect total.copies[1..6].map(x => x > 1.0) == [false, false, true, false, true]
}

test "README.md's first example gives what it shows" with RandomBits = Seeded(42) {
  third = exact(1).over(exact(3))
  expect "{third}" == "0.333333333333333"
  expect third.minus(parse("0.3333333333"), "gap").sqrt().report()
    == "0.00000577350 (severe cancellation in gap)"
  expect parse("0.1").plus(parse("0.2")).greater_than(parse("0.3")).answer() == :unstable
}
