// Sums, differences, products and quotients, and the two operations that only change signs.

part of doubt

pub fn Number.plus(self, other: Number, label: Str = "") -> Number uses RandomBits {
  claim RandomBits.next.calls.size == 1
  claim adds_only_labeled_warnings(result.history, self, other, label)
  claim result.remembers_noise_of(self) and result.remembers_noise_of(other)
  claim result.has_source(self, label) or result.has_source(other, label)
  claim result.stays_near(i => @copies[i] + other.copies[i], @is_exact and other.is_exact)
  claim if result.is_exact { @is_exact and other.is_exact }
  claim every i in 0..8 {
    if rules.is_exact_sum(@copies[i], other.copies[i]) {
      identical(result.copies[i], @copies[i] + other.copies[i])
    }
  }

  claim if every i in 0..8 { rules.is_exact_sum(@copies[i], other.copies[i]) } {
    result.is_exact == (@is_exact and other.is_exact)
  }

  var draft = derive(self, other, arithmetic.sum(@copies, other.copies, RandomBits.next()), label)
  draft.set_known_noise(is_noisy_sum(self, other))

  // Other operations warn before `finish`, which only warns of hidden noise if nothing else has. A
  // cancellation is judged by the finished sum's digits, so it comes after. That's safe, since it's
  // never severe if a term is noise, and so no sum can call for both warnings.
  var sum = draft.finish(self, other, wider(self, other), label)
  if is_severe_cancellation(self, other, sum) { sum.history.add(:cancellation, label) }
  sum
}

// A cancellation is severe if it takes four leading digits, or the last that could be trusted. The
// first test goes by size and not by `digits`, because the terms' copies may have been rounded
// alike by chance, and then the sum's copies agree however wrong they are.
fn is_severe_cancellation(a: Number, b: Number, sum: Number) -> Bool {
  claim if result { not a.is_known_noise and not b.is_known_noise }

  if sum.is_exact or not arithmetic.shrinks(a.copies, sum.copies, 10.0) { return false }
  if a.is_noise() or b.is_noise() { return false }

  arithmetic.shrinks(a.copies, sum.copies, 1e4) or sum.is_noise()
}

pub fn Number.minus(self, other: Number, label: Str = "") -> Number uses RandomBits {
  claim RandomBits.next.calls.size == 1
  claim adds_only_labeled_warnings(result.history, self, other, label)
  claim result.remembers_noise_of(self) and result.remembers_noise_of(other)
  claim result.has_source(self, label) or result.has_source(other, label)
  claim result.stays_near(i => @copies[i] - other.copies[i], @is_exact and other.is_exact)
  claim if result.is_exact { @is_exact and other.is_exact }
  claim every i in 0..8 {
    if rules.is_exact_sum(@copies[i], -other.copies[i]) {
      identical(result.copies[i], @copies[i] - other.copies[i])
    }
  }

  claim if every i in 0..8 { rules.is_exact_sum(@copies[i], -other.copies[i]) } {
    result.is_exact == (@is_exact and other.is_exact)
  }

  prove every i in 0..8 {
    identical(@copies[i] - other.copies[i], @copies[i] + -other.copies[i])
  }

  @plus(other.negated(), label)
}

pub fn Number.times(self, other: Number, label: Str = "") -> Number uses RandomBits {
  claim RandomBits.next.calls.size == 1
  claim adds_only_labeled_warnings(result.history, self, other, label)
  claim result.remembers_noise_of(self) and result.remembers_noise_of(other)
  claim result.has_source(self, label) or result.has_source(other, label)
  claim result.stays_near(i => @copies[i] * other.copies[i], @is_exact and other.is_exact)
  claim if @is_noise() and other.is_noise() {
    result.history.has(Warning { trouble: :product_of_noise, label })
  }

  claim if every i in 0..8 { rules.is_exact_product(@copies[i], other.copies[i]) } {
    (result.is_exact or not @is_exact or not other.is_exact)
      and every i in 0..8 { identical(result.copies[i], @copies[i] * other.copies[i]) }
  }

  claim result.gains_no_digits(self, other)

  // Only an exact zero can make a product of a rounded number exact.
  claim if result.is_exact {
    (@is_exact and other.is_exact)
      or (@is_exact and @copies[0] == 0.0)
      or (other.is_exact and other.copies[0] == 0.0)
  }

  rounded = arithmetic.product(@copies, other.copies, RandomBits.next())
  var product = derive(self, other, rounded, label)
  if @is_noise() and other.is_noise() { product.history.add(:product_of_noise, label) }

  // Zero times a number is zero, however doubtful that number is.
  if @is_exact_zero() or other.is_exact_zero() { product.is_exact = rounded.is_exact }

  product.set_known_noise(is_noisy_product(product.copies, self, other))
  product.finish(self, other, poorer(self, other), label)
}

pub fn Number.over(self, divisor: Number, label: Str = "") -> Number uses RandomBits {
  claim RandomBits.next.calls.size == 1
  claim adds_only_labeled_warnings(result.history, self, divisor, label)
  claim result.remembers_noise_of(self) and result.remembers_noise_of(divisor)
  claim result.has_source(self, label) or result.has_source(divisor, label)
  claim result.stays_near(i => @copies[i] / divisor.copies[i], @is_exact and divisor.is_exact)
  claim if divisor.is_noise() {
    result.history.has(Warning { trouble: :division_by_noise, label })
  }

  claim if every i in 0..8 { rules.is_exact_quotient(@copies[i], divisor.copies[i]) } {
    (result.is_exact or not @is_exact or not divisor.is_exact)
      and every i in 0..8 { identical(result.copies[i], @copies[i] / divisor.copies[i]) }
  }

  claim if result.is_exact {
    @is_exact and (divisor.is_exact or (@copies[0] == 0.0 and not divisor.is_noise()))
  }

  rounded = arithmetic.quotient(@copies, divisor.copies, RandomBits.next())
  var quotient = derive(self, divisor, rounded, label)
  if divisor.is_noise() {
    quotient.history.add(:division_by_noise, label)
  } else if @is_exact_zero() {
    quotient.is_exact = rounded.is_exact
  }

  quotient.set_known_noise(@is_known_noise)
  quotient.finish(self, divisor, poorer(self, divisor), label)
}

pub fn Number.negated(self) -> Number {
  claim identical(result.places, @places)
  claim adds_no_warnings(result.history, @history, @history)
  claim result.remembers_noise_of(self)
  claim every i in 0..8 { identical(result.copies[i], -@copies[i]) }
  claim result.is_exact == @is_exact

  negations = copies.map(@copies, x => -x)
  proof digits.negation_fits(@extent, @copies, negations)
  Number { ..self, copies: negations, extent: @extent.negated() }
}

pub fn Number.abs(self) -> Number {
  claim result.has_source(self, "")
  claim adds_only_hidden_noise(result.history, self, self)
  claim result.remembers_noise_of(self)
  claim every i in 0..8 { identical(result.copies[i], @copies[i].abs()) }
  claim result.is_exact == @is_exact

  // Taking the size of noise can't give it digits.
  claim result.gains_no_digits(self, self)
  claim if @is_noise() { result.is_noise() or result.copies == [F64.infinity(); 8] }

  if @extent.low > 0.0 { return self }
  if @extent.high < 0.0 { return @negated() }

  sizes = copies.map(@copies, x => x.abs())
  var size = Draft { copies: sizes, is_exact: @is_exact, history: @history }
  size.set_known_noise(@is_known_noise or are_signs_merged(sizes, self, self))
  size.finish_unary(self, "")
}
