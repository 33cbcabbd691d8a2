// The terms in which several operations' claims describe a result. Those that are only about floats
// are in src/rules.stet.

part of doubt

// Each copy is what plain floats give, or next to it, and an exact result's haven't moved. If a
// finite result of exact operands isn't exact, its copies differ.
spec fn Number.stays_near(self, plain: pure fn(Index) -> F64, has_exact_operands: Bool) -> Bool {
  (every i in 0..8 { rules.is_beside(@copies[i], plain(i)) })
    and if @is_exact {
      every i in 0..8 { identical(@copies[i], plain(i)) and plain(i).is_finite() }
    } else if has_exact_operands {
      any i in 0..8 { @copies[i] != @copies[0] or not plain(i).is_finite() }
    } else {
      true
    }
}

// The lowest and highest copies depend only on the text, and not on the bits.
spec fn Number.spans_decimal(self, text: Str) -> Bool {
  decimal_text.read(text) is some(ends) and @extent.low == ends.below and @extent.high == ends.above
}

// Numbers that don't even have a sign can't give a result digits.
spec fn Number.gains_no_digits(self, a: Number, b: Number) -> Bool {
  if rules.straddle_zero(a.copies) and rules.straddle_zero(b.copies) { @digits() == 0 }
}

// Each of the next three says that a history keeps all that it inherits. They differ in what else
// it may have.

// Any new warning has the operation's label, and is only for hidden noise if there was some to
// hide.
spec fn adds_only_labeled_warnings(history: Warnings, a: Number, b: Number, label: Str) -> Bool {
  every warning: Warning {
    if a.history.has(warning) or b.history.has(warning) {
      history.has(warning)
    } else {
      not history.has(warning)
        or (warning.label == label
          and (warning.trouble is not :hidden_noise or a.is_known_noise or b.is_known_noise))
    }
  }
}

// An operation that doesn't round has no label, and no other trouble of its own.
spec fn adds_only_hidden_noise(history: Warnings, a: Number, b: Number) -> Bool {
  adds_only_labeled_warnings(history, a, b, "") and every warning: Warning {
    if history.has(warning) {
      a.history.has(warning) or b.history.has(warning) or warning.trouble is :hidden_noise
    }
  }
}

spec fn adds_no_warnings(history: Warnings, first: Warnings, second: Warnings) -> Bool {
  every warning: Warning {
    history.has(warning) == (first.has(warning) or second.has(warning))
  }
}

spec fn warns_of_noise(history: Warnings, label: Str) -> Bool {
  history.has(Warning { trouble: :function_of_noise, label })
}
