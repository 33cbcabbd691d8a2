// A fold doubles its error on each pass, and never cancels enough at once to warn. In the end its
// copies differ only in sign, and their sizes agree.
import doubt { Number, RandomBits, Seeded, exact, parse }
import ./samples { tent_map }

test "a fold that has lost every digit warns" (seed: u64) with RandomBits = Seeded(seed) {
  expect tent_map(60).report() == "-1.00000000000000 (hidden noise in fold)"

  for start in [exact(1).over(exact(3)), parse("0.123")] {
    var x = start
    for _ in 0..60 { x = x.times(exact(2)).minus(exact(1)).abs() }
    expect not x.warnings().is_empty()
  }
}

test "one that still has digits doesn't" (seed: u64) with RandomBits = Seeded(seed) {
  expect tent_map(20).report() == "0.6000000000"
}

test "the step that hides known noise is the one that warns" (seed: u64)
    with RandomBits = Seeded(seed) {
  size = tent_map(55).abs()
  expect size.times(exact(2)).report() == "noise"
  expect size.atan("angle").report() == "0.785398163397448 (hidden noise in angle)"
  expect size.max(exact(2)).report() == "2 (hidden noise)"

  verdict = size.greater_than(exact(0.9), "limit")
  expect verdict.report() == "yes (hidden noise in limit)"
  expect parse("0.5").after(verdict).report() == "0.5 (hidden noise in limit)"

  yes = exact(0).equals(exact(0))
  expect yes.choose(size, exact(2)).report() == "1.00000000000000 (hidden noise)"
  expect yes.choose(exact(2), size).report() == "2"
}

test "a firm comparison doesn't label its choice's warning" (seed: u64)
    with RandomBits = Seeded(seed) {
  chosen = exact(1).less_than(exact(2), "gate").choose(tent_map(55).abs(), exact(2))
  expect chosen.report() == "1.00000000000000 (hidden noise)"
}

test "a step with its own warning adds none for hidden noise" (seed: u64)
    with RandomBits = Seeded(seed) {
  size = tent_map(55).abs()
  expect size.times(exact(3)).ln("log").report() == "1.09861228866811 (function of noise in log)"
  expect exact(3).over(size, "share").report() == "3.00000000000000 (division by noise in share)"
}

test "an infinite hypotenuse can't be noise, so it warns" (seed: u64)
    with RandomBits = Seeded(seed) {
  length = tent_map(55).abs().hypot(exact(F64.infinity()), "reach")
  expect length.report() == "Infinity (hidden noise in reach)"
}

test "a hypotenuse may not warn, so it stays noise" (seed: u64) with RandomBits = Seeded(seed) {
  length = tent_map(55).hypot(exact(0)).hypot(exact(2))
  expect length.report() == "noise"
  expect length.plus(exact(1), "total").report() == "3.23606797749979 (hidden noise in total)"
}

test "a fold by a minimum stays noise" (seed: u64) with RandomBits = Seeded(seed) {
  var x = parse("0.1")
  for _ in 0..60 { x = x.min(exact(1).minus(x)).times(exact(2)) }
  expect x.is_noise()
}
