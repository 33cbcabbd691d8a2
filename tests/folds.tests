// A fold doubles its error on each pass, and never cancels enough at once to warn. In the end its
// copies differ only in sign, and their sizes agree.
import doubt { Number, RandomBits, Seeded, exact, parse }

pub fn tent_map(passes: Int) -> Number {
  var x = parse("0.1")
  for _ in 0..passes { x = exact(1).minus(exact(2).times(x.abs()), "fold") }
  x
}

test "a fold that has lost every digit warns" (seed: u64) with RandomBits = Seeded(seed) {
  expect not tent_map(60).warnings().is_empty()

  for start in [exact(1).over(exact(3)), parse("0.123")] {
    var x = start
    for _ in 0..60 { x = x.times(exact(2)).minus(exact(1)).abs() }
    expect not x.warnings().is_empty()
  }
}

test "one that still has digits doesn't" (seed: u64) with RandomBits = Seeded(seed) {
  expect tent_map(20).report() == "0.6000000000"
}
