// Roots, powers and the other elementary functions. Angles are in radians.

part of doubt

pub fn Number.sqrt(self, label: Str = "") -> Number uses RandomBits {
  claim RandomBits.next.calls.size == 1
  claim adds_only_labeled_warnings(result.history, self, self, label)
  claim result.remembers_noise_of(self)
  claim result.has_source(self, label)
  claim result.stays_near(i => @copies[i].sqrt(), @is_exact)
  claim if result.is_exact { @is_exact }
  claim if @is_noise() {
    result.history.has(Warning { trouble: :function_of_noise, label })
  }

  claim if every i in 0..8 { rules.is_exact_root(@copies[i]) } {
    result.is_exact == @is_exact
      and every i in 0..8 { identical(result.copies[i], @copies[i].sqrt()) }
  }

  var root = derive(self, self, arithmetic.square_root(@copies, RandomBits.next()), label)
  if @is_noise() { root.history.add(:function_of_noise, label) }
  root.set_known_noise(@is_known_noise)
  root.finish_unary(self, label)
}

// Returns the square root of the sum of two numbers' squares. Only the length itself can overflow
// or underflow, and never the squares.
pub fn Number.hypot(self, other: Number, label: Str = "") -> Number uses RandomBits {
  claim RandomBits.next.calls.size == 1
  claim adds_only_labeled_warnings(result.history, self, other, label)
  claim result.remembers_noise_of(self) and result.remembers_noise_of(other)
  claim result.has_source(self, label) or result.has_source(other, label)
  claim if result.is_exact { @is_exact and other.is_exact }
  claim every i in 0..8 {
    if rules.evident_length(@copies[i], other.copies[i]) is some(x) {
      identical(result.copies[i], x)
    }
  }

  // With `arithmetic.same_sides_give_same_copies`, this shows that order and signs change no copy.
  claim RandomBits.next.calls[0].result is some(bits)
    and identical(result.copies, arithmetic.hypotenuse(@copies, other.copies, bits).copies)

  // Any warning of its own is for a copy of the length that has left the range of normal floats.
  claim every warning: Warning {
    if result.history.has(warning)
        and not @history.has(warning)
        and not other.history.has(warning) {
      (warning.trouble is :hidden_noise and rules.are_one_infinity_or_nan(result.copies))
        or any i in 0..8 {
          @copies[i].is_finite() and other.copies[i].is_finite() and match warning.trouble {
            :overflow => not result.copies[i].is_finite()
            :underflow => result.copies[i].abs() < F64.smallest_normal()
            else => false
          }
        }
    }
  }

  // A side that doesn't even have a sign can't give a length digits.
  claim if @is_noise() or @is_exact_zero() { result.gains_no_digits(other, other) }
  claim if other.is_noise() or other.is_exact_zero() { result.gains_no_digits(self, self) }

  rounded = arithmetic.hypotenuse(@copies, other.copies, RandomBits.next())
  var length = derive(self, other, rounded, label)
  length.set_known_noise(is_noisy_length(length.history, self, other))
  length.finish(self, other, wider(self, other), label)
}

pub fn Number.pow(self, exponent: Number, label: Str = "") -> Number uses RandomBits {
  claim RandomBits.next.calls.size == 1
  claim adds_only_labeled_warnings(result.history, self, exponent, label)
  claim result.remembers_noise_of(self) and result.remembers_noise_of(exponent)
  claim result.has_source(self, label) or result.has_source(exponent, label)
  claim if exponent.copies.all(x => x > 0.0) { result.gains_no_digits(self, self) }

  // Zero to a positive power is exactly zero, so long as the exponent has a digit to trust.
  // No other power of a rounded number, or to one, is exact.
  spec is_surely_zero = @is_exact_zero() and exponent.digits() > 0 and exponent.copies[0] > 0.0

  claim if result.is_exact { (@is_exact and exponent.is_exact) or is_surely_zero }

  // The library's answers are finite there, but the prover can't see inside it.
  claim if is_surely_zero and every i in 0..8 { @copies[i].pow(exponent.copies[i]).is_finite() } {
    result.is_exact and result.copies[0] == 0.0
  }

  // Each copy is next to the library's answer for its own arguments, unless that power was found to
  // be exact.
  claim every i in 0..8 {
    ends = elementary.pow(@copies[i], exponent.copies[i])
    if ends.below < ends.above {
      rules.is_beside(result.copies[i], @copies[i].pow(exponent.copies[i]))
    } else {
      identical(result.copies[i], ends.below)
    }
  }

  claim if @is_exact and exponent.is_exact and @copies[0] != 0.0 {
    result.is_exact or result.doubts(@copies[0].pow(exponent.copies[0]))
  }

  claim if @is_noise() {
    result.history.has(Warning { trouble: :function_of_noise, label })
  }

  rounded = round_power(self, exponent, RandomBits.next())
  var power = derive(self, exponent, rounded, label)
  if @is_noise() or is_sign_of_power_lost(self, exponent) {
    power.history.add(:function_of_noise, label)
  }

  if @is_exact_zero() and exponent.is_positive() and exponent.digits() > 0 {
    power.is_exact = rounded.is_exact
  }

  power.set_known_noise(is_noisy_power(power.copies, self, exponent))
  power.finish(self, exponent, poorer(self, exponent), label)
}

inline fn round_power(base: Number, exponent: Number, bits: u64) -> Rounded {
  claim if base.is_exact_zero()
      and exponent.is_positive()
      and exponent.digits() > 0
      and result.is_exact {
    every i in 0..8 { result.copies[i] == 0.0 }
  }

  // Exact operands give every copy the same bracket, which `pow`'s claims rely on.
  proof rules.only_zeros_can_differ(exponent.copies)
  copies.round(bits, index => elementary.pow(base.copies[index], exponent.copies[index]))
}

// A negative number's powers alternate in sign.
inline fn is_sign_of_power_lost(base: Number, exponent: Number) -> Bool {
  exponent.may_skip_periods() and base.copies.any(x => x < 0.0)
}

fn Number.is_positive(self) -> Bool { @copies.all(x => x > 0.0) }

pub fn Number.ln(self, label: Str = "") -> Number uses RandomBits {
  claim RandomBits.next.calls.size == 1
  claim adds_only_labeled_warnings(result.history, self, self, label)
  claim result.remembers_noise_of(self)
  claim result.has_source(self, label)
  claim result.follows(self, x => x.ln(), 1.0, 0.0)
  claim if @is_noise() {
    result.history.has(Warning { trouble: :function_of_noise, label })
  }

  var logarithm = @apply(elementary.ln, label)
  if @is_noise() { logarithm.history.add(:function_of_noise, label) }
  logarithm.finish_unary(self, label)
}

// Unlike those above, the rest are smooth around zero, so noise there does them no harm.

pub fn Number.exp(self, label: Str = "") -> Number uses RandomBits {
  claim RandomBits.next.calls.size == 1
  claim adds_only_labeled_warnings(result.history, self, self, label)
  claim result.remembers_noise_of(self)
  claim result.has_source(self, label)
  claim result.follows(self, x => x.exp().clamp(0.0, F64.infinity()), 0.0, 1.0)

  @apply(elementary.exp, label).finish_unary(self, label)
}

pub fn Number.sin(self, label: Str = "") -> Number uses RandomBits {
  claim RandomBits.next.calls.size == 1
  claim adds_only_labeled_warnings(result.history, self, self, label)
  claim result.remembers_noise_of(self)
  claim result.has_source(self, label)
  claim result.follows(self, x => x.sin_full_range().clamp(-1.0, 1.0), 0.0, 0.0)
  claim if warns_of_noise(result.history, label) and not warns_of_noise(@history, label) {
    result.digits() == 0
  }

  @apply_to_angle(elementary.sin, label)
}

pub fn Number.cos(self, label: Str = "") -> Number uses RandomBits {
  claim RandomBits.next.calls.size == 1
  claim adds_only_labeled_warnings(result.history, self, self, label)
  claim result.remembers_noise_of(self)
  claim result.has_source(self, label)
  claim result.follows(self, x => x.cos_full_range().clamp(-1.0, 1.0), 0.0, 1.0)
  claim if warns_of_noise(result.history, label) and not warns_of_noise(@history, label) {
    result.digits() == 0
  }

  @apply_to_angle(elementary.cos, label)
}

pub fn Number.atan(self, label: Str = "") -> Number uses RandomBits {
  claim RandomBits.next.calls.size == 1
  claim adds_only_labeled_warnings(result.history, self, self, label)
  claim result.remembers_noise_of(self)
  claim result.has_source(self, label)
  claim result.follows(self, x => x.atan(), 0.0, 0.0)

  @apply(elementary.atan, label).finish_unary(self, label)
}

inline fn Number.apply_to_angle(self, function: pure fn(F64) -> Bracket, label: Str) -> Number {
  var draft = @apply(function, label)
  is_angle_lost = @may_skip_periods()
  if is_angle_lost { draft.history.add(:function_of_noise, label) }
  draft.set_known_noise(is_angle_lost)
  draft.finish_unary(self, label)
}

// To a function that repeats, a number is noise once its units are in doubt, however many digits it
// has. The copies of the result may then agree by luck, with the truth nowhere near them.
fn Number.may_skip_periods(self) -> Bool { @extent.high - @extent.low >= 1.0 }

// The function's only exact result is `value`, at the argument `point`. Any other copy is the
// library's answer for its own argument, or next to that.
spec fn Number.follows(
  self,
  argument: Number,
  library: pure fn(F64) -> F64,
  point: F64,
  value: F64,
) -> Bool {
  (every i in 0..8 {
    x = argument.copies[i]
    if x == point {
      @copies[i] == value
    } else {
      not x.is_finite() or rules.is_beside(@copies[i], library(x))
    }
  })
    and @is_exact == (argument.is_exact and argument.copies[0] == point)
    and if argument.is_exact and argument.copies[0] != 0.0 {
      @is_exact or @doubts(library(argument.copies[0]))
    }
}

// If the library's answer is finite, some copy is that answer, and some copy isn't.
spec fn Number.doubts(self, answer: F64) -> Bool {
  if answer.is_finite() { @copies.has(answer) and @copies.any(x => x != answer) }
}

fn Number.apply(self, function: pure fn(F64) -> Bracket, label: Str) -> Draft {
  spec first = function(@copies[0])

  claim adds_only_labeled_warnings(result.history, self, self, label)
  claim if warns_of_noise(result.history, label) { warns_of_noise(@history, label) }
  claim every i in 0..8 {
    ends = function(@copies[i])
    ends.offers(result.copies[i])
      and if identical(ends.below, ends.above) { identical(result.copies[i], ends.below) }
  }

  claim result.is_exact == (@is_exact and first.below == first.above and first.below.is_finite())
  claim if @is_exact and @copies[0] != 0.0 and first.below < first.above {
    first.is_covered_by(result.copies)
  }

  derive(self, self, copies.round(RandomBits.next(), index => function(@copies[index])), label)
}
