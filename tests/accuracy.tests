// The count of digits is an estimate. These tests do calculations twice, with Numbers and with
// exact fractions, and count how often the printed digits are wrong, and how many right ones go
// unprinted.
import doubt { Number, RandomBits, Seeded, exact }
import random
import ./fractions { Fraction, is_right }

data Both { number: Number, truth: Fraction }

fn both(x: F64) -> Both { Both { number: exact(x), truth: Fraction.of(x) } }

fn Both.plus(self, other: Both) -> Both {
  Both { number: @number.plus(other.number), truth: @truth.plus(other.truth) }
}

fn Both.minus(self, other: Both) -> Both {
  Both { number: @number.minus(other.number), truth: @truth.minus(other.truth) }
}

fn Both.times(self, other: Both) -> Both {
  Both { number: @number.times(other.number), truth: @truth.times(other.truth) }
}

fn Both.over(self, other: Both) -> Both {
  Both { number: @number.over(other.number), truth: @truth.over(other.truth) }
}

data Score {
  wrong: Int = 0,     // Results whose text is off by more than one unit in its last digit.
  withheld: Int = 0,  // Results with three more right digits in every copy than were printed.
}

fn score(runs: Int, calculate: fn(edit random.Rng) -> Both) -> Score {
  var total = Score {}, rng = random.new(7)
  for _ in 0..runs {
    Both { number, truth } = calculate(edit rng)
    worst_error =
      number.copies.map(x => Fraction.of(x).minus(truth).to_float().abs()).max() else 0.0

    // Errors sometimes cancel altogether, but a rounded number never prints more than 15 digits.
    count = number.digits()
    if count < 15 and worst_error < truth.to_float().abs() / (10.0).powi(count + 3) {
      total.withheld += 1
    }

    if number.is_noise() or number.is_exact { continue }
    if not is_right("{number}", truth) { total.wrong += 1 }
  }

  total
}

with RandomBits = Seeded(1)

test "a polynomial near its root" {
  // This is (x - 1)^7, multiplied out.
  found = score(300, (edit rng) => {
    x = both(1.0 + rng.float() * rng.float())
    var total = both(0.0)
    for coefficient in [1.0, -7.0, 21.0, -35.0, 35.0, -21.0, 7.0, -1.0] {
      total = total.times(x).plus(both(coefficient))
    }

    total
  })

  expect found == Score {}
}

test "a recurrence that multiplies its error" {
  found = score(300, (edit rng) => {
    var x = both(1.0).over(both(3.0 + rng.float()))
    for _ in 0..rng.between(1, 8) {
      x = x.times(both(1000.0)).minus(both((x.number.value() * 1000.0).floor()))
    }

    x
  })

  expect found == Score {}
}

test "a difference quotient" {
  found = score(300, (edit rng) => {
    (x, step) = (both(1.0 + rng.float()), both(F64.from_decimal(1, -rng.between(1, 20))))
    both(1.0).over(x.plus(step)).minus(both(1.0).over(x)).over(step)
  })

  expect found == Score {}
}

// Tossed copies alone would drift together here, and print wrong digits.
test "a long sum that makes the same error at each step" {
  found = score(10, (edit rng) => {
    term = rng.float()
    var total = exact(1e6)
    for _ in 0..20_000 { total = total.plus(exact(term)) }
    Both { number: total, truth: both(term).times(both(20_000.0)).plus(both(1e6)).truth }
  })

  expect found == Score {}
}

// Weighted copies alone would all drop the small term, and agree on the wrong answer.
test "a term that's absorbed, and then matters" {
  found = score(300, (edit rng) => {
    both(1.0).plus(both(1e-20 * rng.float())).minus(both(1.0)).plus(both(1e-25))
  })

  expect found == Score {}
}

test "random formulas" {
  found = score(500, (edit rng) => {
    var values =
      List.filled_by(3, _ => both(F64(rng.between(1, 99))).over(both(F64(rng.between(1, 99)))))
    for _ in 0..8 {
      (a, b) = (values[values.size - 1], values[rng.below(values.size - 1)])
      values.push(match rng.below(4) {
        0 => a.plus(b)
        1 => a.minus(b)
        2 => a.times(b)
        else => if b.truth.compare(0.0) == 0 { a } else { a.over(b) }
      })
    }

    values[values.size - 1]
  })

  expect found == Score {}
}
