// Noise whose copies may agree, such as the size of a number whose copies differ only in sign. The
// copies can't show that it's noise, so the number remembers. NOTES.md gives the rule.
//
// It's called *hidden* only where it ends, in a result or a verdict that isn't known noise itself.

part of doubt

// An exact result is never known noise, and nor is an infinity or a NaN that every copy has.
inline fn Draft.set_known_noise(edit self, has_cause: Bool) {
  @is_known_noise = has_cause and not @is_exact and not are_one_infinity_or_nan(@copies)
}

// Once known noise is hidden, only a warning can show that it had a part. Any warning will do, and
// most noise has one from the step that made it.
inline fn warn_of_hidden_noise(edit history: Warnings, a: Number, b: Number, label: Str) {
  if has_unwarned_noise(history, a, b) { history.add(:hidden_noise, label) }
}

inline fn has_unwarned_noise(history: Warnings, a: Number, b: Number) -> Bool {
  (a.is_known_noise or b.is_known_noise) and history.is_empty()
}

inline fn are_one_infinity_or_nan(values: Copies) -> Bool {
  claim result == rules.are_one_infinity_or_nan(values)

  first = values[0]
  not first.is_finite() and values.all(x => x.bits() == first.bits())
}

// The causes of known noise that have several parts.

inline fn is_noisy_sum(a: Number, b: Number) -> Bool {
  a.stays_noise_with(b) or b.stays_noise_with(a)
}

inline fn is_noisy_product(products: Copies, a: Number, b: Number) -> Bool {
  are_signs_merged(products, a, b) or a.is_known_noise or b.is_known_noise
}

inline fn is_noisy_power(powers: Copies, base: Number, exponent: Number) -> Bool {
  is_sign_of_power_lost(base, exponent)
    or (exponent.is_positive() and (base.is_known_noise or are_signs_merged(powers, base, base)))
}

// A length that's in range may not warn, so it can't end known noise that has no warning yet.
inline fn is_noisy_length(history: Warnings, a: Number, b: Number) -> Bool {
  has_unwarned_noise(history, a, b) or a.spoils_length_with(b) or b.spoils_length_with(a)
}

// This is for `min`, `max` and `choose`. `picks` has what each copy chose, and a number is chosen
// if any copy chose it.
inline fn is_noisy_choice(
  picks: Copies,
  a: Number,
  b: Number,
  is_a_chosen: Bool,
  is_b_chosen: Bool,
) -> Bool {
  are_signs_merged(picks, a, b)
    or (is_a_chosen and a.stays_noise_with(b))
    or (is_b_chosen and b.stays_noise_with(a))
}

// Whether these copies no longer show that the sign of each operand was in doubt.
inline fn are_signs_merged(values: Copies, a: Number, b: Number) -> Bool {
  have_both_signs(a.copies) and have_both_signs(b.copies) and not have_both_signs(values)
}

// This has no branches, since every product and choice asks it.
inline fn have_both_signs(values: Copies) -> Bool {
  claim result == rules.straddle_zero(values)

  var signs: u64 = 0
  for x in values {
    signs |= (if x < 0.0 { 1 } else { 0 }) | (if x > 0.0 { 2 } else { 0 })
  }

  signs == 3
}

// Whether this is known noise, and the other number has no digits to bring to a sum or a choice.
fn Number.stays_noise_with(self, other: Number) -> Bool {
  @is_known_noise and other.brings_no_digits()
}

// The same goes for a hypotenuse, which also merges the signs of a side's copies.
fn Number.spoils_length_with(self, other: Number) -> Bool {
  (@is_known_noise or have_both_signs(@copies)) and other.brings_no_digits()
}

fn Number.brings_no_digits(self) -> Bool { @is_noise() or @is_exact_zero() }

// Known noise is never silently forgotten. Warnings are never lost either, so whatever it had a
// part in is noise or has a warning.
spec fn Number.remembers_noise_of(self, operand: Number) -> Bool {
  if operand.is_known_noise { @is_known_noise or not @history.is_empty() }
}

spec fn Verdict.remembers_noise_of(self, a: Number, b: Number) -> Bool {
  if a.is_known_noise or b.is_known_noise { not @history.is_empty() }
}
