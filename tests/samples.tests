// Numbers that the tests of several topics start from.
import doubt { Number, exact, parse }

// Some copies are 1, and the rest are the next float up.
pub fn about_one() -> Number { exact(1).plus(exact(1e-30)) }

// This loses five digits, in a severe cancellation.
pub fn gap(label: Str = "gap") -> Number { parse("1.00001").minus(exact(1), label) }

// This loses two digits, with no warning.
pub fn change() -> Number { parse("100.37").minus(exact(100), "change") }

// The truth is 0. The sum is just halfway between two floats, so each copy is 2.8e-17 or its
// negation.
pub fn residual(label: Str = "") -> Number {
  exact(0.1).plus(exact(0.2)).minus(exact(0.1)).minus(exact(0.2), label)
}

// Each pass doubles the error, with no warning. After 55, each copy is 1 or -1.
pub fn tent_map(passes: Int) -> Number {
  var x = parse("0.1")
  for _ in 0..passes { x = exact(1).minus(exact(2).times(x.abs()), "fold") }
  x
}

// Returns the running maximum and minimum.
pub fn extremes_of(readings: [Number]) -> (Number, Number) {
  var high = readings[0], low = readings[0]
  for reading in readings[1..] { (high, low) = (high.max(reading), low.min(reading)) }
  (high, low)
}
