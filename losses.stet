// Where a number lost its digits. A result inherits places from just one operand, its source.
// NOTES.md gives the rules.

part of doubt

// Lists the places where this number lost digits, with how many each took, the largest count first.
pub fn Number.losses(self) -> List<Loss> {
  claim result.sum(loss => loss.count) == @lost_digits()
  claim every loss in result {
    loss.count >= 1 and any digit in 0..@places.count { @places.of(digit) == loss.place }
  }

  claim every j in 0..result.size {
    every i in 0..j {
      result[i].place != result[j].place and result[i].count >= result[j].count
    }
  }

  @places.losses()
}

// Returns the number's report with its losses, as in "0.3700000000000; digits lost: 2 in change".
pub fn Number.explanation(self) -> Text {
  notes = @losses().map(loss => "{loss}")
  if notes.is_empty() { @report() } else { "{@report()}; digits lost: {notes.join(", ")}" }
}

// Names a stage of a calculation after the fact. Returns this number with the name as the place of
// each lost digit that had none. Its warnings keep their labels.
pub fn Number.in_stage(self, name: Str) -> Number {
  claim identical(result.copies, @copies) and identical(result.history, @history)
  claim result.digits() == @digits() and result.is_known_noise == @is_known_noise
  claim every digit in 0..result.places.count {
    result.places.of(digit) == if @places.of(digit) == "" { name } else { @places.of(digit) }
  }

  Number { ..self, places: @places.in_stage(name) }
}

spec fn Number.lost_digits(self) -> Int {
  if @is_exact or rules.are_one_infinity_or_nan(@copies) { 0 } else { 15 - @digits() }
}

// Each digit that the source had lost too keeps its place, and any other has the label.
spec fn Number.has_source(self, source: Number, label: Str) -> Bool {
  every digit in 0..@places.count {
    @places.of(digit) == if digit < source.places.count { source.places.of(digit) } else { label }
  }
}

inline fn count_lost(
  values: Copies,
  extent: Extent,
  is_exact: Bool,
  is_known_noise: Bool,
) -> places.Count {
  if is_exact or are_one_infinity_or_nan(values) { return 0 }
  if is_known_noise { return digits.max_rounded_digits }

  digits.max_rounded_digits - extent.agreed_digits()
}

// The source of a sum, a difference or a split choice, where it's the size of an error that
// matters.
inline fn wider(a: Number, b: Number) -> read Number {
  if a.extent.is_finite() and b.extent.is_finite() {
    if a.extent.is_wider_than(b.extent) { return a }
    if b.extent.is_wider_than(a.extent) { return b }
  }

  poorer(a, b)
}

// The source of any other result, and of one that `wider` leaves open.
fn poorer(a: Number, b: Number) -> read Number {
  if b.places.count > a.places.count { b } else { a }
}
