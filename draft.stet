// A result that its operation is still working on. The operation makes a draft, adds its own
// warnings, says whether it's known noise, and then finishes it.

part of doubt

type Draft { copies: Copies, is_exact: Bool, is_known_noise: Bool = false, history: Warnings }
  claim if @is_exact { rules.are_one_finite_value(@copies) }
  claim if @is_known_noise { not @is_exact and not rules.are_one_infinity_or_nan(@copies) }

// Makes the result of an operation on a and b, with their warnings and those that any operation can
// cause.
inline fn derive(a: Number, b: Number, rounded: Rounded, label: Str) -> Draft {
  proved require if a.is_exact and b.is_exact and rounded.is_exact {
    rules.are_one_finite_value(rounded.copies)
  }

  claim adds_only_labeled_warnings(result.history, a, b, label)
  claim identical(result.copies, rounded.copies) and not result.is_known_noise
  claim result.is_exact == (a.is_exact and b.is_exact and rounded.is_exact)
  claim if warns_of_noise(result.history, label) {
    warns_of_noise(a.history, label) or warns_of_noise(b.history, label)
  }

  claim every warning: Warning {
    if result.history.has(warning) and not a.history.has(warning) and not b.history.has(warning) {
      (warning.trouble is :underflow and rounded.underflowed) or any i in 0..8 {
        range_trouble(a.copies[i], b.copies[i], rounded.copies[i]) == warning.trouble
      }
    }
  }

  var history = a.history.union(b.history)
  if rounded.underflowed { history.add(:underflow, label) }
  if not rounded.is_finite {
    for index, x in rounded.copies {
      if range_trouble(a.copies[index], b.copies[index], x) is some(trouble) {
        history.add(trouble, label)
      }
    }
  }

  Draft {
    copies: rounded.copies,
    is_exact: a.is_exact and b.is_exact and rounded.is_exact,
    history,
  }
}

// Only the operation that makes an infinity or a NaN is blamed, and not those that pass it on.
fn range_trouble(a: F64, b: F64, outcome: F64) -> Trouble? {
  if outcome.is_nan() {
    return if a.is_nan() or b.is_nan() { none } else { :undefined }
  }

  if outcome.is_finite() or not a.is_finite() or not b.is_finite() { return none }
  if a == 0.0 or b == 0.0 { :division_by_zero } else { :overflow }
}

// Finishes a result that a and b both had a part in. `source` is one of them.
inline fn Draft.finish(take self, a: Number, b: Number, source: Number, label: Str) -> Number {
  if not @is_known_noise { warn_of_hidden_noise(edit @history, a, b, label) }
  @into_number(source.places, label)
}

// Finishes a result that only one number had a part in.
inline fn Draft.finish_unary(take self, operand: Number, label: Str) -> Number {
  @finish(operand, operand, operand, label)
}

// Gives each lost digit a place, from the source's places or else the operation's label.
inline fn Draft.into_number(take self, source: Places, label: Str) -> Number {
  extent = if @is_exact { Extent.at(@copies[0]) } else { Extent.of(@copies) }
  prove extent.fits(@copies) by { cases @is_exact }

  lost = count_lost(@copies, extent, @is_exact, @is_known_noise)
  Number {
    copies: @copies,
    is_exact: @is_exact,
    is_known_noise: @is_known_noise,
    history: @history,
    places: source.passed_on(lost, label),
    extent,
  }
}
