// Exact fractions, which say what the true result of an operation is, and floats to try it on. None
// of this calls the package.
import big { Integer }
import random

// The denominator is positive.
pub data Fraction { numerator: Integer, denominator: Integer }

pub fn Fraction.of(x: F64) -> Fraction {
  require x.is_finite()

  exponent = Int((x.bits() >> 52) & 0x7ff)
  mantissa = Int(x.bits() & 0xf_ffff_ffff_ffff) + if exponent > 0 { 1 << 52 } else { 0 }
  whole = Integer.from_int(if x < 0.0 { -mantissa } else { mantissa })
  shift = max(exponent, 1) - 1075
  Fraction {
    numerator: whole.shl(max(shift, 0)),
    denominator: Integer.from_int(1).shl(max(-shift, 0)),
  }
}

pub fn Fraction.plus(self, other: Fraction) -> Fraction {
  Fraction {
    numerator: @numerator.mul(other.denominator).add(other.numerator.mul(@denominator)),
    denominator: @denominator.mul(other.denominator),
  }
}

pub fn Fraction.minus(self, other: Fraction) -> Fraction {
  @plus(Fraction { ..other, numerator: other.numerator.neg() })
}

pub fn Fraction.times(self, other: Fraction) -> Fraction {
  Fraction {
    numerator: @numerator.mul(other.numerator),
    denominator: @denominator.mul(other.denominator),
  }
}

pub fn Fraction.squared(self) -> Fraction { @times(self) }

pub fn Fraction.over(self, other: Fraction) -> Fraction {
  Fraction {
    numerator: @numerator.mul(other.denominator).mul_int(other.numerator.sign()),
    denominator: @denominator.mul(other.numerator.abs()),
  }
}

// Returns -1, 0 or 1 as this fraction is less than x, equal to it or greater.
pub fn Fraction.compare(self, x: F64) -> Int {
  if x.is_finite() { @minus(Fraction.of(x)).numerator.sign() } else if x > 0.0 { -1 } else { 1 }
}

// Compares this fraction's square root likewise, with a fraction that isn't negative.
pub fn Fraction.compare_root(self, other: Fraction) -> Int {
  @minus(other.squared()).numerator.sign()
}

pub fn Fraction.to_float(self) -> F64 {
  @numerator.divide_to_float(@denominator) else panic("the fraction is too large for a float")
}

// Floats at which rounding changes its behavior, with both signs.
pub fn edge_floats() -> List<F64> {
  tiny = F64.from_bits(1)
  normal = F64.smallest_normal()
  huge = F64.max_value()
  small = [0.0, tiny, 2.0 * tiny, 3.0 * tiny, normal - tiny, normal, normal + tiny, 1e-300, 1e-160]
  middle = [
    1e-17,
    0.1,
    0.5,
    1.0 - F64.epsilon() / 2.0,
    1.0,
    1.0 + F64.epsilon(),
    1.5,
    2.0,
    3.0,
    9.0,
  ]
  large = [1e16, 1e154, (1.0).ldexp(970), (1.5).ldexp(971), 1e300, huge / 2.0, huge]
  (small[..] + middle[..] + large[..]).flat_map(x => [x, -x])
}

// Returns a finite float. Half have few bits, so that exact results are common, and half are near
// 1, so that the terms of a sum overlap.
pub fn random_float(edit rng: random.Rng) -> F64 {
  width = if rng.chance(0.5) { 53 } else { rng.between(1, 53) }
  exponent = if rng.chance(0.5) { rng.between(-30, 30) } else { rng.between(-1074, 1024) }
  magnitude = F64(rng.below(1 << width)).ldexp(exponent - width)
  if rng.chance(0.5) { magnitude } else { -magnitude }
}

// Returns copies that are mostly the same float or its neighbor, and sometimes unrelated.
pub fn random_copies(edit rng: random.Rng) -> [F64; 8] {
  var found = [random_float(edit rng); 8]
  for _ in 0..rng.below(5) {
    k = rng.below(8)
    found[k] = if rng.chance(0.8) { found[k].nextafter(0.0) } else { random_float(edit rng) }
  }

  found
}

// Returns two sides and their exact hypotenuse, by Euclid's formula. They have up to 53 bits, and
// may be at either end of the floats' range.
pub fn random_triple(edit rng: random.Rng) -> (F64, F64, F64) {
  m = rng.between(2, 1 << if rng.chance(0.5) { 26 } else { rng.between(1, 26) })
  n = rng.between(1, min(m - 1, 1 << rng.between(1, 40)))
  unit = (1.0).ldexp([-1074, 0, 971, rng.between(-1074, 971)][rng.below(4)])
  (F64(m * m - n * n) * unit, F64(2 * m * n) * unit, F64(m * m + n * n) * unit)
}

// Returns the value of a printed number, the worth of its last digit, and its count of digits.
pub fn read_printed(text: Str) -> (Fraction, Fraction, Int) {
  (mantissa, power) = text.cut('e')
  (whole, places) = mantissa.cut('.')
  figures = "{whole}{places else ""}".to_int() else panic("not a number")
  exponent = (power?.to_int() else 0) - (places?.size else 0)
  ten = Integer.from_int(10)
  unit = Fraction { numerator: ten.pow(max(exponent, 0)), denominator: ten.pow(max(-exponent, 0)) }
  (Fraction.of(F64(figures)).times(unit), unit, "{figures.abs()}".size)
}

// Whether a printed number is within one unit, in its last digit, of the truth.
pub fn is_right(text: Str, truth: Fraction) -> Bool {
  (printed, unit, _) = read_printed(text)
  units_off = printed.minus(truth).over(unit)
  units_off.compare(-1.0) >= 0 and units_off.compare(1.0) <= 0
}

pub fn decimal(text: Str) -> Fraction { read_printed(text).0 }
