// Examples of where digits are lost. Each holds on every seed.
import doubt { Loss, Number, RandomBits, Seeded, exact, parse, with_copies }
import ./samples { change, gap, residual }

fn rest(gap_label: Str = "gap") -> Number { gap(gap_label).minus(parse("0.00000999"), "rest") }

fn lost(count: Int, place: Str) -> Loss { Loss { place, count } }

test "each subtraction is charged what it lost" (seed: u64) with RandomBits = Seeded(seed) {
  expect change().losses() == [lost(2, "change")]
  expect rest().losses() == [lost(5, "gap"), lost(3, "rest")]
}

test "the largest loss comes first, and then the earliest" (seed: u64)
    with RandomBits = Seeded(seed) {
  g = gap()
  expect g.minus(parse("0.00000999999"), "again").losses() == [lost(6, "again"), lost(5, "gap")]
  expect g.minus(parse("0.0000099999"), "again").losses() == [lost(5, "gap"), lost(5, "again")]
}

test "digits that come back forget their places" (seed: u64) with RandomBits = Seeded(seed) {
  r = rest()
  expect r.plus(exact(1e-7)).losses() == [lost(5, "gap"), lost(2, "rest")]
  expect r.plus(exact(0.00001)).losses() == [lost(5, "gap")]
  expect r.plus(exact(1)).losses().is_empty()
  expect r.plus(exact(1)).minus(exact(1), "anew").losses() == [lost(8, "anew")]
}

test "a converged iteration has no losses" (seed: u64) with RandomBits = Seeded(seed) {
  var x = exact(1)
  for _ in 0..8 {
    x = x.minus(x.times(x).times(x).minus(exact(2)).over(exact(3).times(x).times(x)))
  }

  expect x.losses().is_empty()
}

test "a result inherits places from one operand" (seed: u64) with RandomBits = Seeded(seed) {
  (g, p) = (gap(), change())
  for found in [g.plus(p), residual("residual").plus(p), g.max(p)] {
    expect found.losses() == [lost(2, "change")]
  }

  for found in [p.times(g), p.min(g)] { expect found.losses() == [lost(5, "gap")] }
}

test "spans that overflow a float are still told apart" with RandomBits = Seeded(1) {
  narrow = with_copies([-1e308, 1e308, 0.0, 0.0, 0.0, 0.0, 0.0, 0.0], "narrow")
  wide = with_copies([0.0, 0.0, -1.5e308, 1.5e308, 0.0, 0.0, 0.0, 0.0], "wide")
  expect narrow.plus(wide).losses() == [lost(15, "wide")]
  expect wide.plus(narrow).losses() == [lost(15, "wide")]
}

test "noise has lost 15 digits, and a zero or an infinity none" (seed: u64)
    with RandomBits = Seeded(seed) {
  d = residual("residual")
  for found in [d, d.abs().times(exact(100)), exact(0).max(d.abs())] {
    expect found.losses() == [lost(15, "residual")]
  }

  expect d.times(exact(0)).losses().is_empty()
  expect gap().over(exact(0)).losses().is_empty()
}

test "functions and decimals lose digits too" (seed: u64) with RandomBits = Seeded(seed) {
  expect parse("1000000.1").sin("phase").losses() == [lost(6, "phase")]
  expect parse("1e80").sin("phase").losses() == [lost(15, "phase")]
  expect parse("1.000001").pow(exact(1000000), "growth").losses() == [lost(6, "growth")]
  expect parse("1e-320", "input").losses() == [lost(12, "input")]
}

test "a choice's losses go to its comparison" (seed: u64) with RandomBits = Seeded(seed) {
  verdict = residual("residual").less_than(exact(0), "tier")
  price = verdict.choose(exact(100), exact(100.5))
  expect "{price}" == "1.0e2" and price.losses() == [lost(13, "tier")]
  expect change().after(verdict).losses() == [lost(2, "change")]
}

test "an explanation is the report, and then any losses" (seed: u64)
    with RandomBits = Seeded(seed) {
  expect change().explanation() == "0.3700000000000; digits lost: 2 in change"
  expect parse("1000000.1").sin("phase").explanation() == "-0.254725827; digits lost: 6 in phase"

  r = rest()
  expect r.report() == "1.000000e-8 (severe cancellation in gap)"
  expect r.explanation()
    == "1.000000e-8 (severe cancellation in gap); digits lost: 5 in gap, 3 in rest"
  expect r.plus(exact(1)).explanation() == "1.00000001000000 (severe cancellation in gap)"
  expect rest(gap_label: "").explanation()
    == "1.000000e-8 (severe cancellation); digits lost: 5 unlabeled, 3 in rest"
}

test "noise is explained, known or not" (seed: u64) with RandomBits = Seeded(seed) {
  d = residual("residual")
  for found in [d, d.abs().times(exact(100)), exact(0).max(d.abs())] {
    expect found.explanation()
      == "noise (severe cancellation in residual); digits lost: 15 in residual"
  }
}

test "a lost angle costs a cosine all its digits" (seed: u64) with RandomBits = Seeded(seed) {
  expect parse("1e80").cos("phase").explanation()
    == "noise (function of noise in phase); digits lost: 15 in phase"
}

test "a stage name goes to the digits that have no place" (seed: u64)
    with RandomBits = Seeded(seed) {
  r = rest(gap_label: "")
  for found in [r.in_stage("setup"), r.in_stage("setup").in_stage("later")] {
    expect found.explanation()
      == "1.000000e-8 (severe cancellation); digits lost: 5 in setup, 3 in rest"
  }

  expect r.in_stage("rest").losses() == [lost(8, "rest")]
  expect r.in_stage("").losses() == [lost(5, ""), lost(3, "rest")]
}

test "of two operands that tie, the first is the source" (seed: u64)
    with RandomBits = Seeded(seed) {
  g = gap(label: "")
  expect g.in_stage("left").times(g.in_stage("right")).losses() == [lost(5, "left")]
}

test "a stage name changes nothing else, and draws no bits" with RandomBits = Seeded(1) {
  for number in [rest(gap_label: ""), parse("1e80").sin(), exact(2), exact(1).over(exact(0))] {
    draws = RandomBits.next.calls.size
    staged = number.in_stage("setup")
    expect RandomBits.next.calls.size == draws
    expect staged.copies == number.copies and staged.digits() == number.digits()
    expect staged.report() == number.report()
  }
}

// The rest are README.md's examples.

test "a poor root is traced to its formula, and repaired" (seed: u64)
    with RandomBits = Seeded(seed) {
  b = exact(10000)
  root = b.times(b).minus(exact(4)).sqrt().in_stage("discriminant")
  textbook = b.minus(root).over(exact(2)).in_stage("formula")
  expect textbook.explanation() == "0.00010000000 (severe cancellation); digits lost: 7 in formula"

  repaired = exact(2).over(b.plus(root)).in_stage("formula")
  expect repaired.explanation() == "0.000100000001000000"
}

test "only one of two operands that brought error is blamed" (seed: u64)
    with RandomBits = Seeded(seed) {
  g = gap(label: "")
  expect g.in_stage("left").plus(g.in_stage("right")).losses() == [lost(5, "left")]
}

test "a slight loss can be charged a whole digit" (seed: u64) with RandomBits = Seeded(seed) {
  net = parse("100.15").minus(exact(100), "change").minus(exact(0.01), "fee")
  expect net.losses() == [lost(2, "change"), lost(1, "fee")]
}
