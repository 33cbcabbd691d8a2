import big { Integer }
import doubt { BadDecimal, RandomBits, Seeded, exact, parse }
import printf
import random
import ./fractions { Fraction, edge_floats }

with RandomBits = Seeded(1)

fn parsed(text: Str) -> Text { parse(text).report() }

test parsed {
  "0.375"                     => "0.375"
  "-.5"                       => "-0.5"
  "+12.E+2"                   => "1200"
  "0.00e99999999999999999999" => "0"
  "0.1"                       => "0.100000000000000"
  "-6.02e23"                  => "-6.02000000000000e23"
  "9007199254740993"          => "9.00719925474099e15"
  "1e-320"                    => "1.00e-320 (underflow)"
  "-1e-99999999999999999999"  => "noise (underflow)"
  "1.7976931348623158e308"    => "noise (overflow)"
}

test "a decimal's warnings have its label" {
  expect parse("1e-320", "dose").report() == "1.00e-320 (underflow in dose)"
  expect parse("1.7976931348623158e308", "mass").report() == "noise (overflow in mass)"
}

test "what isn't a decimal, or is too large, is refused" {
  text = each("", ".", " 1", "1e", "1,5", "0x10", "inf", "nan", "1e309")
  expect parse(text) fails BadDecimal { text }
}

expect "{BadDecimal { text: "1,5" }}" == `"1,5" isn't a decimal in the range of a float`

test "a decimal is rounded to the floats on either side of it" (seed: u64) {
  var rng = random.new(seed)
  ten = Integer.from_int(10)
  for _ in 0..30 {
    figures = rng.between(-1000, 1000) * rng.below(10.pow(rng.below(15)) + 1)
    exponent = if rng.chance(0.5) { rng.between(-4, 8) } else { rng.between(-345, 290) }
    truth = Fraction {
      numerator: ten.pow(max(exponent, 0)).mul_int(figures),
      denominator: ten.pow(max(-exponent, 0)),
    }

    number = parse("{figures}.00e{exponent}")
    low = number.copies.min() else panic("there are copies")
    high = number.copies.max() else panic("there are copies")
    if number.is_exact {
      expect low == high and truth.compare(low) == 0
    } else {
      expect truth.compare(low) > 0 and truth.compare(high) < 0 and low.nextafter(high) == high
    }
  }
}

test "a float that's written out in full is exact, and with any later digit it isn't" {
  x = each(edge_floats())
  full = printf.format_double(x, 'f', 1100)
  expect parse(full).is_exact and parse(full).copies == [x; 8]

  beyond = parse("{full}{"0".repeat(1000)}1")
  outward = x.nextafter(F64.infinity().copysign(x))
  expect beyond.copies.has(x) and beyond.copies.has(outward)
}

test "the weighted copies of a decimal are right on average" {
  // A tenth is 0.4 of a step below the float that's nearest to it.
  sign = each("", "-")
  var nearest_count = 0
  for _ in 0..2000 {
    nearest_count += parse("{sign}0.1").copies[6..].count(x => x.abs() == 0.1)
  }

  expect 2300 < nearest_count < 2500
}

test "rounding decides whether 0.1 + 0.2 is 0.3" {
  expect parse("0.1").plus(parse("0.2")).equals(parse("0.3")).answer() == :unstable
}
