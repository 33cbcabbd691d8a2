// A caller who has saved a seed expects it to give the same copies after an upgrade.
import doubt { RandomBits, Seeded, exact, parse }
import random
import ./calculations { random_step }

test "drawn calculations give the copies that were recorded" with RandomBits = Seeded(1) {
  var rng = random.new(1), digest: u64 = 0
  for _ in 0..2000 {
    residual = exact(0.1).plus(exact(0.2)).minus(exact(0.1)).minus(exact(0.2))
    var slots = [exact(0), exact(-1), parse("2.2"), parse("1e80"), residual, residual.abs()]
    for _ in 0..10 {
      step = random_step(edit rng)
      (found, _) = step.run(slots, "")
      for x in found.copies {
        digest = (digest.rotate_left(7) ^ x.bits()) *% 0x100_0000_01b3
      }

      slots[step.target] = found
    }
  }

  expect digest == 15444461831327140231
}
