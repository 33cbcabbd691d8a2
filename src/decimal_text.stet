// Finds the two floats that a decimal lies between.

must only panic explicitly

import big { Integer }
import ./bracket { Bracket }

// No float has more than 767 significant digits, so of any beyond these it only matters that they
// aren't all zeros.
const kept_digits = 800

// The number `digits * 10^exponent`.
data Scaled { digits: Integer, exponent: Exponent }

// The exponent of a number that's near a nonzero float, and has been cut to `kept_digits`.
type Exponent = Int where -1200 <= it <= 400

// Returns none if the text isn't a decimal, or is too large for a float.
pub fn read(text: Str) -> Bracket? {
  claim (result is none) == (text.to_float() is none)
  claim if result is some(ends) and text.to_float() is some(plain) { ends.is_around(plain) }

  nearest = try text.to_float()
  lowercase = text.lower_ascii()
  (mantissa, power) = lowercase.trim_chars(signs).cut('e')
  if nearest == 0.0 {
    // The exponent may be of any size here, so don't work out just how small the number is.
    if mantissa.trim_chars(zeros).is_empty() { return bracket.exactly(nearest) }
    return bracket.around(nearest, (1.0).copysign(nearest), -2000)
  }

  // The nearest float is `whole * 2^scale`. Both it and the decimal are multiplied up to integers.
  (fraction, exponent) = nearest.abs().frexp()
  whole = Integer.from_float(fraction.ldexp(53)) else panic("53 bits make a float whole")
  scale = exponent - 53
  decimal = scaled(mantissa, power else "0")
  numerator = decimal.digits.mul(power_of_ten(decimal.exponent)).shl(max(-scale, 0))
  denominator = power_of_ten(-decimal.exponent).shl(max(scale, 0))
  excess = numerator.sub(whole.mul(denominator))
  if excess.is_zero() { return bracket.exactly(nearest) }

  size =
    excess.abs().divide_to_float(denominator) else panic("the error is at most half of the float")
  direction = F64(excess.sign()) * nearest.sign()

  // An error that's too small for a float still has to count as one.
  bracket.around(nearest, max(size, F64.smallest_normal()) * direction, scale)
}

const signs = ascii_set("+-")
const zeros = ascii_set("0.")

// Reads the parts of a decimal whose nearest float isn't zero or infinite.
fn scaled(mantissa: Str, power: Str) -> Scaled {
  (whole, places) = mantissa.cut('.')
  joined = "{whole}{places else ""}"
  figures = joined.last_bytes(joined.size - joined.skip(0, "0"))
  kept = figures.first_bytes(kept_digits)
  is_cut = not figures.last_bytes(figures.size - kept.size).trim_chars("0").is_empty()

  // One more digit stands for all those that were cut.
  digits = Integer.parse_decimal("{kept}{Int(is_cut)}") else panic("a mantissa is digits")
  written = power.to_int() else panic("a float's exponent is an integer")
  exponent = i128(written) - i128(places?.size else 0) + i128(figures.size - kept.size) - 1
  Scaled { digits, exponent: Exponent.of(exponent) else panic("the number is near a float") }
}

// Returns 1 for a negative exponent, which belongs on the other side of the fraction.
fn power_of_ten(exponent: Int) -> Integer {
  require -1200 <= exponent <= 1200

  Integer.from_int(10).pow(max(exponent, 0))
}
