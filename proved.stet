// A rule about several calls. This file is only here for its proof.
import ./doubt { Answer, RandomBits, parse }

// However many times one decimal is read, the maximum is never firmly greater than the minimum.
pub fn compare_extremes(text: Str, count: Int) -> Answer uses RandomBits {
  claim if succeeds { result is not :yes }

  var high = parse(text), low = high
  for _ in 1..count {
    invariant high.spans_decimal(text) and low.spans_decimal(text)

    reading = parse(text)
    (high, low) = (high.max(reading), low.min(reading))
  }

  high.greater_than(low).answer()
}
