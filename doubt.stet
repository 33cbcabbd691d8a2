// Numbers that doubt their digits. A Number is eight copies of a float, which each operation rounds
// up or down at random. The digits on which they agree estimate how many of its digits are right.
//
// An operation that can cause trouble takes a label, such as "discriminant", for its warnings and
// for the digits that it loses.

pub module

part comparing, draft, functions, known_noise, losses

must only panic explicitly

import random
import ./src/arithmetic
import ./src/bracket { Bracket }
import ./src/copies { Copies, Index, Rounded, copy_count }
import ./src/decimal_text
import ./src/digits { Extent }
import ./src/elementary
import ./src/extremes { Extreme }
import ./src/places { Places }
import ./src/rules
import ./src/warnings { Warnings }

pub type Loss = places.Loss
pub type Trouble = warnings.Trouble
pub type Warning = warnings.Warning

// The caller's source of randomness. Each operation that may round draws once, whatever its
// operands are, so a change in one value doesn't shift the bits that later operations get.
pub port RandomBits {
  next() -> u64
}

// Provides RandomBits from a seed, with the same bits on every run.
pub type Seeded { rng: random.Rng }

pub fn Seeded.new(seed: i128) -> Seeded { Seeded { rng: random.new(seed) } }

pub Seeded is RandomBits {
  fn next(edit self) -> u64 { @rng.next() }
}

pub type Number {
  pub readonly copies: [F64; 8],
  // Whether the value is finite, and no rounding has had a part in it.
  pub readonly is_exact: Bool,
  // Whether the number is noise however well its copies agree.
  is_known_noise: Bool = false,
  history: Warnings,
  places: Places,
  // The extreme copies, which every sum needs of its operands. A zero here may have either sign.
  extent: Extent,
}
  // An exact number is one finite value, however it was made.
  claim if @is_exact { rules.are_one_finite_value(@copies) }
  claim if @is_known_noise { not @is_exact and not rules.are_one_infinity_or_nan(@copies) }
  claim @extent.fits(@copies)
  // It has a place for each digit that it has lost, and for no other.
  claim @places.count == count_lost(@copies, @extent, @is_exact, @is_known_noise)

// Takes a float at its binary value, as if it had no error.
pub fn exact(value: F64) -> Number {
  claim every i in 0..8 { identical(result.copies[i], value) }
  claim result.is_exact == value.is_finite()
  claim every warning: Warning { not result.history.has(warning) }

  Number {
    copies: [value; copy_count],
    is_exact: value.is_finite(),
    history: Warnings.empty(),
    places: Places.empty(),
    extent: Extent.at(value),
  }
}

pub data BadDecimal { text: Text }

pub BadDecimal is Shown {
  fn text(self) -> Text { "\"{@text}\" isn't a decimal in the range of a float" }
}

// Reads a decimal such as "0.1" or "-6.02e23", and rounds it like any other result. So where
// `exact(0.1)` is the float nearest to a tenth, `parse("0.1")` knows that it's only near.
pub fn parse(text: Str, label: Str = "") -> Number fails BadDecimal uses RandomBits {
  claim RandomBits.next.calls.size == if succeeds { 1 } else { 0 }
  claim if succeeds {
    every digit in 0..result.places.count { result.places.of(digit) == label }
  }

  claim fails == (text.to_float() is none)
  claim if succeeds { result.spans_decimal(text) }
  claim if succeeds and text.to_float() is some(plain) { result.stays_near(_ => plain, true) }
  claim if succeeds {
    every warning: Warning {
      if result.history.has(warning) { warning.label == label }
    }
  }

  ends = decimal_text.read(text) else fail BadDecimal { text }
  prove ends.below <= ends.above
  prove ends.below <= ends.below.nextafter(ends.above) <= ends.above
  rounded = copies.round(RandomBits.next(), _ => ends)
  prove every i in 0..8 { ends.below <= rounded.copies[i] <= ends.above }
  prove rounded.copies.has(ends.below) and rounded.copies.has(ends.above)

  var history = Warnings.empty()
  if rounded.underflowed { history.add(:underflow, label) }
  if not rounded.is_finite { history.add(:overflow, label) }
  draft = Draft { copies: rounded.copies, is_exact: rounded.is_exact, history }
  draft.finish(Places.empty(), label)
}

// Returns the best estimate as a plain float, which is halfway between the extreme copies.
pub fn Number.value(self) -> F64 {
  claim if @is_exact { result == @copies[0] }

  Extent.of(@copies).middle()
}

// Estimates how many significant digits are right. That's 17 for an exact number, and from 0 to 15
// for any other.
pub fn Number.digits(self) -> Int {
  claim if @is_exact { result == 17 } else { 0 <= result <= 15 }

  // Copies that don't agree on a sign share no digit.
  claim if result > 0 and not @is_exact { @copies.all(x => x > 0.0) or @copies.all(x => x < 0.0) }
  claim if rules.straddle_zero(@copies) or rules.are_one_infinity_or_nan(@copies) { result == 0 }

  if @is_known_noise { return 0 }
  if @is_exact { digits.exact_digits } else { @extent.agreed_digits() }
}

// Whether rounding has left no digit to trust. A zero that came from rounded numbers is noise, but
// an infinity or a NaN that every copy has isn't.
pub fn Number.is_noise(self) -> Bool {
  claim if @is_exact or rules.are_one_infinity_or_nan(@copies) { not result }
  claim result == (@digits() == 0 and not rules.are_one_infinity_or_nan(@copies))

  @places.count == digits.max_rounded_digits
}

// Lists the trouble in this number's history. A repeat with the same label is listed once.
pub fn Number.warnings(self) -> List<Warning> {
  claim every warning: Warning { result.has(warning) == @history.has(warning) }

  @history.list()
}

// A Number prints only the digits that appear trustworthy, or "noise" if there are none.
pub Number is Shown {
  fn text(self) -> Text {
    if @is_exact { return digits.write_exact(@value()) }
    if @is_noise() { return "noise" }

    count = @digits()
    if count > 0 { digits.write(@value(), count) } else { "{@value()}" }
  }
}

// Returns the number's text with its warnings, as in "7.45 (severe cancellation in discriminant)".
pub fn Number.report(self) -> Text { @history.appended_to("{self}") }

pub fn Number.plus(self, other: Number, label: Str = "") -> Number uses RandomBits {
  claim RandomBits.next.calls.size == 1
  claim result.descends_from(self, other, label)
  claim result.has_source(self, label) or result.has_source(other, label)
  claim result.stays_near(i => @copies[i] + other.copies[i], @is_exact and other.is_exact)
  claim if result.is_exact { @is_exact and other.is_exact }
  claim every i in 0..8 {
    if rules.is_exact_sum(@copies[i], other.copies[i]) {
      identical(result.copies[i], @copies[i] + other.copies[i])
    }
  }

  claim if every i in 0..8 { rules.is_exact_sum(@copies[i], other.copies[i]) } {
    result.is_exact == (@is_exact and other.is_exact)
  }

  var draft = derive(self, other, arithmetic.sum(@copies, other.copies, RandomBits.next()), label)
  draft.set_known_noise(@stays_noise_with(other) or other.stays_noise_with(self))

  var sum = draft.finish(wider(self, other).places, label)
  if is_severe_cancellation(self, other, sum) { sum.history.add(:cancellation, label) }
  sum
}

pub fn Number.minus(self, other: Number, label: Str = "") -> Number uses RandomBits {
  claim RandomBits.next.calls.size == 1
  claim result.descends_from(self, other, label)
  claim result.has_source(self, label) or result.has_source(other, label)
  claim result.stays_near(i => @copies[i] - other.copies[i], @is_exact and other.is_exact)
  claim if result.is_exact { @is_exact and other.is_exact }
  claim every i in 0..8 {
    if rules.is_exact_sum(@copies[i], -other.copies[i]) {
      identical(result.copies[i], @copies[i] - other.copies[i])
    }
  }

  claim if every i in 0..8 { rules.is_exact_sum(@copies[i], -other.copies[i]) } {
    result.is_exact == (@is_exact and other.is_exact)
  }

  prove every i in 0..8 {
    identical(@copies[i] - other.copies[i], @copies[i] + -other.copies[i])
  }

  @plus(other.negated(), label)
}

pub fn Number.times(self, other: Number, label: Str = "") -> Number uses RandomBits {
  claim RandomBits.next.calls.size == 1
  claim result.descends_from(self, other, label)
  claim result.has_source(self, label) or result.has_source(other, label)
  claim result.stays_near(i => @copies[i] * other.copies[i], @is_exact and other.is_exact)
  claim if @is_noise() and other.is_noise() {
    result.history.has(Warning { trouble: :product_of_noise, label })
  }

  claim if every i in 0..8 { rules.is_exact_product(@copies[i], other.copies[i]) } {
    (result.is_exact or not @is_exact or not other.is_exact)
      and every i in 0..8 { identical(result.copies[i], @copies[i] * other.copies[i]) }
  }

  claim result.gains_no_digits(self, other)

  // Only an exact zero can make a product of a rounded number exact.
  claim if result.is_exact {
    (@is_exact and other.is_exact)
      or (@is_exact and @copies[0] == 0.0)
      or (other.is_exact and other.copies[0] == 0.0)
  }

  rounded = arithmetic.product(@copies, other.copies, RandomBits.next())
  var product = derive(self, other, rounded, label)
  if @is_noise() and other.is_noise() { product.history.add(:product_of_noise, label) }

  // Zero times a number is zero, however doubtful that number is.
  if @is_exact_zero() or other.is_exact_zero() { product.is_exact = rounded.is_exact }

  hides_signs = are_signs_hidden(product.copies, self, other)
  product.set_known_noise(@is_known_noise or other.is_known_noise or hides_signs)
  product.finish(poorer(self, other).places, label)
}

pub fn Number.over(self, divisor: Number, label: Str = "") -> Number uses RandomBits {
  claim RandomBits.next.calls.size == 1
  claim result.descends_from(self, divisor, label)
  claim result.has_source(self, label) or result.has_source(divisor, label)
  claim result.stays_near(i => @copies[i] / divisor.copies[i], @is_exact and divisor.is_exact)
  claim if divisor.is_noise() {
    result.history.has(Warning { trouble: :division_by_noise, label })
  }

  claim if every i in 0..8 { rules.is_exact_quotient(@copies[i], divisor.copies[i]) } {
    (result.is_exact or not @is_exact or not divisor.is_exact)
      and every i in 0..8 { identical(result.copies[i], @copies[i] / divisor.copies[i]) }
  }

  claim if result.is_exact {
    @is_exact and (divisor.is_exact or (@copies[0] == 0.0 and not divisor.is_noise()))
  }

  rounded = arithmetic.quotient(@copies, divisor.copies, RandomBits.next())
  var quotient = derive(self, divisor, rounded, label)
  if divisor.is_noise() {
    quotient.history.add(:division_by_noise, label)
  } else if @is_exact_zero() {
    quotient.is_exact = rounded.is_exact
  }

  quotient.set_known_noise(@is_known_noise)
  quotient.finish(poorer(self, divisor).places, label)
}

pub fn Number.negated(self) -> Number {
  claim result.has_source(self, "")
  claim result.has_just(@history, @history) and result.remembers(self)
  claim every i in 0..8 { identical(result.copies[i], -@copies[i]) }
  claim result.is_exact == @is_exact

  negations = copies.map(@copies, x => -x)
  proof digits.negation_fits(@extent, @copies, negations)
  Number { ..self, copies: negations, extent: @extent.negated() }
}

pub fn Number.abs(self) -> Number {
  claim result.has_source(self, "")
  claim result.passes_on(self, self)
  claim every i in 0..8 { identical(result.copies[i], @copies[i].abs()) }
  claim result.is_exact == @is_exact

  // Taking the size of noise can't give it digits.
  claim result.gains_no_digits(self, self)
  claim if @is_noise() { result.is_noise() or result.copies == [F64.infinity(); 8] }

  if @extent.low > 0.0 { return self }
  if @extent.high < 0.0 { return @negated() }

  sizes = copies.map(@copies, x => x.abs())
  var size = Draft {
    copies: sizes,
    is_exact: @is_exact,
    met_known_noise: @is_known_noise,
    history: @history,
  }

  size.set_known_noise(@is_known_noise or are_signs_hidden(sizes, self, self))
  size.finish(@places, "")
}

fn Number.is_exact_zero(self) -> Bool { @is_exact and @copies[0] == 0.0 }

// Each copy is what plain floats give, or next to it, and an exact result's haven't moved. If a
// finite result of exact operands isn't exact, its copies differ.
spec fn Number.stays_near(self, plain: pure fn(Index) -> F64, has_exact_operands: Bool) -> Bool {
  (every i in 0..8 { rules.is_beside(@copies[i], plain(i)) })
    and if @is_exact {
      every i in 0..8 { identical(@copies[i], plain(i)) and plain(i).is_finite() }
    } else if has_exact_operands {
      any i in 0..8 { @copies[i] != @copies[0] or not plain(i).is_finite() }
    } else {
      true
    }
}

// The lowest and highest copies depend only on the text, and not on the bits.
internal spec fn Number.spans_decimal(self, text: Str) -> Bool {
  decimal_text.read(text) is some(ends) and @extent.low == ends.below and @extent.high == ends.above
}

// Numbers that don't even have a sign can't give a result digits.
spec fn Number.gains_no_digits(self, a: Number, b: Number) -> Bool {
  if rules.straddle_zero(a.copies) and rules.straddle_zero(b.copies) { @digits() == 0 }
}

spec fn Number.descends_from(self, a: Number, b: Number, label: Str) -> Bool {
  inherits_warnings(@history, a, b, label) and @remembers(a) and @remembers(b)
}

// A result has all its operands' warnings, and any other has the operation's own label. Only known
// noise can be hidden.
spec fn inherits_warnings(history: Warnings, a: Number, b: Number, label: Str) -> Bool {
  every warning: Warning {
    if a.history.has(warning) or b.history.has(warning) {
      history.has(warning)
    } else {
      not history.has(warning)
        or (warning.label == label
          and (warning.trouble is not :hidden_noise or a.is_known_noise or b.is_known_noise))
    }
  }
}

// An operation that doesn't round has no warning of its own, unless it hides known noise.
spec fn Number.passes_on(self, a: Number, b: Number) -> Bool {
  @descends_from(a, b, "") and every warning: Warning {
    if @history.has(warning) {
      a.history.has(warning) or b.history.has(warning) or warning.trouble is :hidden_noise
    }
  }
}

spec fn Number.has_just(self, first: Warnings, second: Warnings) -> Bool {
  every warning: Warning {
    @history.has(warning) == (first.has(warning) or second.has(warning))
  }
}

// Makes the result of an operation on a and b, with their warnings and those that any operation can
// cause.
inline fn derive(a: Number, b: Number, rounded: Rounded, label: Str) -> Draft {
  proved require if a.is_exact and b.is_exact and rounded.is_exact {
    rules.are_one_finite_value(rounded.copies)
  }

  claim inherits_warnings(result.history, a, b, label)
  claim identical(result.copies, rounded.copies) and not result.is_known_noise
  claim result.met_known_noise == (a.is_known_noise or b.is_known_noise)
  claim result.is_exact == (a.is_exact and b.is_exact and rounded.is_exact)
  claim if warns_of_noise(result.history, label) {
    warns_of_noise(a.history, label) or warns_of_noise(b.history, label)
  }

  claim every warning: Warning {
    if result.history.has(warning) and not a.history.has(warning) and not b.history.has(warning) {
      (warning.trouble is :underflow and rounded.underflowed) or any i in 0..8 {
        range_trouble(a.copies[i], b.copies[i], rounded.copies[i]) == warning.trouble
      }
    }
  }

  var history = a.history.union(b.history)
  if rounded.underflowed { history.add(:underflow, label) }
  if not rounded.is_finite {
    for index, x in rounded.copies {
      if range_trouble(a.copies[index], b.copies[index], x) is some(trouble) {
        history.add(trouble, label)
      }
    }
  }

  Draft {
    copies: rounded.copies,
    is_exact: a.is_exact and b.is_exact and rounded.is_exact,
    met_known_noise: a.is_known_noise or b.is_known_noise,
    history,
  }
}

// Only the operation that makes an infinity or a NaN is blamed, and not those that pass it on.
fn range_trouble(a: F64, b: F64, outcome: F64) -> Trouble? {
  if outcome.is_nan() {
    return if a.is_nan() or b.is_nan() { none } else { :undefined }
  }

  if outcome.is_finite() or not a.is_finite() or not b.is_finite() { return none }
  if a == 0.0 or b == 0.0 { :division_by_zero } else { :overflow }
}

// A cancellation is severe if it takes four leading digits, or the last that could be trusted. The
// first test goes by size and not by `digits`, because the terms' copies may have been rounded
// alike by chance, and then the sum's copies agree however wrong they are.
fn is_severe_cancellation(a: Number, b: Number, sum: Number) -> Bool {
  if sum.is_exact or not arithmetic.shrinks(a.copies, sum.copies, 10.0) { return false }
  if a.is_noise() or b.is_noise() { return false }

  arithmetic.shrinks(a.copies, sum.copies, 1e4) or sum.is_noise()
}
