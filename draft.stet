// A result that its operation is still working on.

part of doubt

type Draft {
  copies: Copies,
  is_exact: Bool,
  is_known_noise: Bool = false,
  // Whether an operand that had a part in it was known noise.
  met_known_noise: Bool = false,
  history: Warnings,
}
  claim if @is_exact { rules.are_one_finite_value(@copies) }
  claim if @is_known_noise { not @is_exact and not rules.are_one_infinity_or_nan(@copies) }

// Gives each lost digit a place, from the source's places or else the operation's label.
inline fn Draft.finish(take self, source: Places, label: Str) -> Number {
  extent = if @is_exact { Extent.at(@copies[0]) } else { Extent.of(@copies) }
  prove extent.fits(@copies) by { cases @is_exact }

  lost = count_lost(@copies, extent, @is_exact, @is_known_noise)
  Number {
    copies: @copies,
    is_exact: @is_exact,
    is_known_noise: @is_known_noise,
    history: noting_hidden_noise(@history, @met_known_noise and not @is_known_noise, label),
    places: source.passed_on(lost, label),
    extent,
  }
}

// Finishes a minimum, a maximum or a choice. A number is chosen if any copy chose it.
inline fn Draft.finish_choice(
  take self,
  a: Number,
  b: Number,
  is_a_chosen: Bool,
  is_b_chosen: Bool,
  label: Str,
) -> Number {
  if is_a_chosen and is_b_chosen { return @finish(wider(a, b).places, label) }

  // Every copy is the source's, so the digits can only differ if its known noise has ended.
  source = if is_a_chosen { a } else { b }
  if source.is_known_noise {
    @finish(source.places, label)
  } else {
    Number {
      ..source,
      history: noting_hidden_noise(@history, @met_known_noise and not @is_known_noise, label),
    }
  }
}
