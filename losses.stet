// Where a number lost its digits. A result inherits places from just one operand, its source.
// NOTES.md gives the rules.

part of doubt

// Lists the places where this number lost digits, with how many each took, the largest count first.
pub fn Number.losses(self) -> List<Loss> { @places.losses() }

// Returns the number's report with its losses, as in "0.3700000000000; digits lost: 2 in change".
pub fn Number.explanation(self) -> Text {
  notes = @losses().map(loss => "{loss}")
  if notes.is_empty() { @report() } else { "{@report()}; digits lost: {notes.join(", ")}" }
}

// Names a stage of a calculation after the fact. Returns this number with the name as the place of
// each lost digit that had none. Its warnings keep their labels.
pub fn Number.in_stage(self, name: Str) -> Number {
  Number { ..self, places: @places.in_stage(name) }
}

fn count_lost(values: Copies, is_exact: Bool, is_known_noise: Bool) -> places.Count {
  if is_exact or are_one_infinity_or_nan(values) { return 0 }
  if is_known_noise { return digits.max_rounded_digits }

  digits.max_rounded_digits - Extent.of(values).agreed_digits()
}

// The source of a minimum, a maximum or a choice. A number is chosen if any copy chose it.
fn source_of_choice(a: Number, b: Number, is_a_chosen: Bool, is_b_chosen: Bool) -> read Number {
  if not is_b_chosen { a } else if not is_a_chosen { b } else { wider(a, b) }
}

// The source of a sum or a difference, where it's the size of an error that matters.
fn wider(a: Number, b: Number) -> read Number {
  (first, second) = (Extent.of(a.copies), Extent.of(b.copies))
  if first.is_finite() and second.is_finite() {
    if first.is_wider_than(second) { return a }
    if second.is_wider_than(first) { return b }
  }

  poorer(a, b)
}

// The source of any other result, and of those that the rules above leave open.
fn poorer(a: Number, b: Number) -> read Number {
  if b.places.count > a.places.count { b } else { a }
}
