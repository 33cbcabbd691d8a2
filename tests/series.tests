// The true values of the six functions, from power series on big integers. None of this calls the
// package, or the standard library's versions of those functions, which the package relies on.
import big { Integer }
import ./fractions { Fraction }

// Each Integer here counts units of 2^-places. That leaves hundreds of good bits both in the
// smallest float, and in what remains of the largest after whole turns are taken from it.
const places = 1400
const one = Integer.from_int(1).shl(places)
const ln_two = odd_series(divide(one, one.mul_int(3)), 1).mul_int(2)
const turn = arctangent(one).mul_int(8)

pub fn exp(x: F64) -> Fraction { fraction(exponential(fixed(x))) }

pub fn ln(x: F64) -> Fraction { fraction(logarithm(x)) }

pub fn sin(x: F64) -> Fraction { fraction(sine(fixed(x))) }

// In this form, rounding can't take the cosine of a tiny angle past 1.
pub fn cos(x: F64) -> Fraction {
  half = sine(fixed(x).shr(1))
  fraction(one.sub(multiply(half, half).mul_int(2)))
}

pub fn atan(x: F64) -> Fraction { fraction(arctangent(fixed(x))) }

pub fn pow(base: F64, exponent: F64) -> Fraction {
  require base > 0.0 or (base < 0.0 and exponent % 1.0 == 0.0)

  size = exponential(multiply(logarithm(base.abs()), fixed(exponent)))
  fraction(if base < 0.0 and exponent % 2.0 != 0.0 { size.neg() } else { size })
}

// Whether a value from this module is x, apart from the rounding in its series. A power that isn't
// a float is much farther from one, even (1 + 2^-52)^(2^-1074).
pub fn is_indistinguishable(value: Fraction, x: F64) -> Bool {
  value.numerator.sub(fixed(x)).abs().compare(fixed(max(x.abs(), 1.0)).shr(1300)) < 0
}

fn fixed(x: F64) -> Integer {
  Fraction { numerator, denominator } = Fraction.of(x)
  divide(numerator, denominator)
}

fn fraction(x: Integer) -> Fraction { Fraction { numerator: x, denominator: one } }

fn multiply(a: Integer, b: Integer) -> Integer { a.mul(b).shr(places) }

fn divide(a: Integer, b: Integer) -> Integer { whole_quotient(a.shl(places), b) }

fn whole_quotient(a: Integer, b: Integer) -> Integer {
  a.div_rem_truncated(b)?.quotient else panic("no divisor is zero")
}

// Beyond 1000 either way, the result is far outside the floats, so it's taken at that limit.
fn exponential(x: Integer) -> Integer {
  limit = one.mul_int(1000)
  bounded = if x.abs().compare(limit) > 0 { limit.mul_int(x.sign()) } else { x }

  // Sum the series for x / 2^halvings, and then square that as many times.
  halvings = 30
  small = bounded.shr(halvings)
  var total = one, term = one, n = 1
  while not term.is_zero() {
    term = whole_quotient(multiply(term, small), Integer.from_int(n))
    total = total.add(term)
    n += 1
  }

  for _ in 0..halvings { total = multiply(total, total) }
  total
}

fn logarithm(x: F64) -> Integer {
  require x > 0.0

  // A huge power of 1 would magnify any rounding in its logarithm.
  if x == 1.0 { return Integer.from_int(0) }

  (part, exponent) = x.frexp()
  ratio = divide(fixed(part).sub(one), fixed(part).add(one))
  odd_series(ratio, 1).mul_int(2).add(ln_two.mul_int(exponent))
}

fn sine(x: Integer) -> Integer {
  angle = x.sub(turn.mul(whole_quotient(x, turn)))
  square = multiply(angle, angle)
  var total = angle, term = angle, n = 3
  while not term.is_zero() {
    term = whole_quotient(multiply(term, square), Integer.from_int(-n * (n - 1)))
    total = total.add(term)
    n += 2
  }

  total
}

fn arctangent(x: Integer) -> Integer {
  // The series needs a small argument, and each pass halves the angle.
  halvings = 4
  var slope = x
  for _ in 0..halvings {
    hypotenuse = slope.mul(slope).add(one.mul(one)).magnitude.sqrt().to_integer()
    slope = divide(slope, hypotenuse.add(one))
  }

  odd_series(slope, -1).shl(halvings)
}

// Returns x + sign * x^3/3 + x^5/5 + ..., which is atanh if the sign is 1, and atan if it's -1.
fn odd_series(x: Integer, sign: Int) -> Integer {
  factor = multiply(x, x).mul_int(sign)
  var total = x, power = x, n = 3
  while power.magnitude.bit_length() > 1 {
    power = multiply(power, factor)
    total = total.add(whole_quotient(power, Integer.from_int(n)))
    n += 2
  }

  total
}

test "the series give the digits that mpmath does" {
  cases = [
    (exp(1), "271828182845904523536028747135266249775724709369995"),
    (exp(-2.5), "8208499862389879516952867446715980783780412101543"),
    (ln(1e-300), "-69077552789821370518033834457010050290861334158364134"),
    (sin(1e22), "-85220084976718880177270589375302936826176215041004"),
    (cos(1e308), "-89130893768703340790231518503362609896529998055447"),
    (atan(-7), "-142889927219073269641847007453719835909080294095908"),
    (pow(3, 0.25), "131607401295249246081921890179699905516006859020582"),
    (pow(-3, -3), "-3703703703703703703703703703703703703703703703703"),
  ]

  scale = Integer.from_int(10).pow(50)
  for (found, digits) in cases {
    expect whole_quotient(found.numerator.mul(scale), one).decimal() == digits
  }
}
