// Numbers that doubt their digits. A Number is eight copies of a float, which each operation rounds
// up or down at random. The digits on which they agree estimate how many of its digits are right.
//
// An operation that can cause trouble takes a label, such as "discriminant", for its warnings and
// for the digits that it loses.

pub module

part claim_terms, comparing, draft, extremes, functions, known_noise, losses, operators

must only panic explicitly

import random
import ./src/arithmetic
import ./src/bracket { Bracket }
import ./src/copies { Copies, Index, Rounded, copy_count }
import ./src/decimal_text
import ./src/digits { Extent }
import ./src/elementary
import ./src/places { Places }
import ./src/rules
import ./src/warnings { Warnings }

pub type Loss = places.Loss
pub type Trouble = warnings.Trouble
pub type Warning = warnings.Warning

// The caller's source of randomness. Each operation that may round draws once, whatever its
// operands are, so a change in one value doesn't shift the bits that later operations get.
pub port RandomBits {
  next() -> u64
}

// Provides RandomBits from a seed, with the same bits on every run.
pub type Seeded { rng: random.Rng }

pub fn Seeded.new(seed: i128) -> Seeded { Seeded { rng: random.new(seed) } }

pub Seeded is RandomBits {
  fn next(edit self) -> u64 { @rng.next() }
}

pub type Number {
  pub readonly copies: [F64; 8],
  // Whether the value is finite, and no rounding has had a part in it.
  pub readonly is_exact: Bool,
  // Whether the number is noise however well its copies agree.
  is_known_noise: Bool = false,
  history: Warnings,
  places: Places,
  // The extreme copies, which every sum needs of its operands. A zero here may have either sign.
  extent: Extent,
}
  // An exact number is one finite value, however it was made.
  claim if @is_exact { rules.are_one_finite_value(@copies) }
  claim if @is_known_noise { not @is_exact and not rules.are_one_infinity_or_nan(@copies) }
  claim @extent.fits(@copies)
  // It has a place for each digit that it has lost, and for no other.
  claim @places.count == count_lost(@copies, @extent, @is_exact, @is_known_noise)

// Takes a float at its binary value, as if it had no error.
pub fn exact(value: F64) -> Number {
  claim every i in 0..8 { identical(result.copies[i], value) }
  claim result.is_exact == value.is_finite()
  claim every warning: Warning { not result.history.has(warning) }

  Number {
    copies: [value; copy_count],
    is_exact: value.is_finite(),
    history: Warnings.empty(),
    places: Places.empty(),
    extent: Extent.at(value),
  }
}

pub data BadDecimal { text: Text }

pub BadDecimal is Shown {
  fn text(self) -> Text { "\"{@text}\" isn't a decimal in the range of a float" }
}

// Reads a decimal such as "0.1" or "-6.02e23", and rounds it like any other result. So where
// `exact(0.1)` is the float nearest to a tenth, `parse("0.1")` knows that it's only near.
pub fn parse(text: Str, label: Str = "") -> Number fails BadDecimal uses RandomBits {
  claim RandomBits.next.calls.size == if succeeds { 1 } else { 0 }
  claim if succeeds {
    every digit in 0..result.places.count { result.places.of(digit) == label }
  }

  claim fails == (text.to_float() is none)
  claim if succeeds { result.spans_decimal(text) }
  claim if succeeds and text.to_float() is some(plain) { result.stays_near(_ => plain, true) }
  claim if succeeds {
    every warning: Warning {
      if result.history.has(warning) { warning.label == label }
    }
  }

  ends = decimal_text.read(text) else fail BadDecimal { text }
  prove ends.below <= ends.above
  prove ends.below <= ends.below.nextafter(ends.above) <= ends.above
  rounded = copies.round(RandomBits.next(), _ => ends)
  prove every i in 0..8 { ends.below <= rounded.copies[i] <= ends.above }
  prove rounded.copies.has(ends.below) and rounded.copies.has(ends.above)

  var history = Warnings.empty()
  if rounded.underflowed { history.add(:underflow, label) }
  if not rounded.is_finite { history.add(:overflow, label) }
  draft = Draft { copies: rounded.copies, is_exact: rounded.is_exact, history }
  draft.into_number(Places.empty(), label)
}

// Returns the best estimate as a plain float, which is halfway between the extreme copies.
pub fn Number.value(self) -> F64 {
  claim if @is_exact { result == @copies[0] }

  // The stored extent won't do for copies that are zeros of both signs. Its sign then depends on
  // how the number was made, and the value's should depend only on the copies.
  Extent.of(@copies).middle()
}

// Estimates how many significant digits are right. That's 17 for an exact number, and from 0 to 15
// for any other.
pub fn Number.digits(self) -> Int {
  claim if @is_exact { result == 17 } else { 0 <= result <= 15 }

  // Copies that don't agree on a sign share no digit.
  claim if result > 0 and not @is_exact { @copies.all(x => x > 0.0) or @copies.all(x => x < 0.0) }
  claim if rules.straddle_zero(@copies) or rules.are_one_infinity_or_nan(@copies) { result == 0 }

  if @is_known_noise { return 0 }
  if @is_exact { digits.exact_digits } else { @extent.agreed_digits() }
}

// Whether rounding has left no digit to trust. A zero that came from rounded numbers is noise, but
// an infinity or a NaN that every copy has isn't.
pub fn Number.is_noise(self) -> Bool {
  claim if @is_exact or rules.are_one_infinity_or_nan(@copies) { not result }
  claim result == (@digits() == 0 and not rules.are_one_infinity_or_nan(@copies))

  @places.count == digits.max_rounded_digits
}

// Lists the trouble in this number's history. A repeat with the same label is listed once.
pub fn Number.warnings(self) -> List<Warning> {
  claim every warning: Warning { result.has(warning) == @history.has(warning) }

  @history.list()
}

// A Number prints only the digits that appear trustworthy, or "noise" if there are none.
pub Number is Shown {
  fn text(self) -> Text {
    if @is_exact { return digits.write_exact(@value()) }
    if @is_noise() { return "noise" }

    count = @digits()
    if count > 0 { digits.write(@value(), count) } else { "{@value()}" }
  }
}

// Returns the number's text with its warnings, as in "7.45 (severe cancellation in discriminant)".
pub fn Number.report(self) -> Text { @history.appended_to("{self}") }

fn Number.is_exact_zero(self) -> Bool { @is_exact and @copies[0] == 0.0 }
