// The trouble that a value remembers.

must only panic explicitly

pub table Trouble     | description: Str {
  cancellation        | "severe cancellation"
  division_by_noise   | "division by noise"
  product_of_noise    | "noise times noise"
  function_of_noise   | "function of noise"
  unstable_comparison | "unstable comparison"
  division_by_zero    | "division by zero"
  overflow            | "overflow"
  underflow           | "underflow"
  undefined           | "undefined result"
  hidden_noise        | "hidden noise"
}

// `label` is the one that the caller gave the operation, and is empty if it gave none.
pub data Warning { trouble: Trouble, label: Text }

pub Warning is Shown {
  fn text(self) -> Text {
    if @label.is_empty() { @trouble.description } else { "{@trouble.description} in {@label}" }
  }
}

// A set of warnings. Values share it, so passing it on allocates nothing, and nor does repeating a
// warning that it already has.
pub type Warnings { shared_set: Frozen<Set<Warning>>? }

pub fn Warnings.empty() -> Warnings {
  claim every warning: Warning { not result.has(warning) }

  Warnings { shared_set: none }
}

pub fn Warnings.has(self, warning: Warning) -> Bool {
  @shared_set is some(set) and set.has(warning)
}

pub fn Warnings.is_empty(self) -> Bool {
  claim result == every warning: Warning { not @has(warning) }

  set = @shared_set else return true
  set.is_empty()
}

pub fn Warnings.list(self) -> List<Warning> {
  claim every warning: Warning { result.has(warning) == @has(warning) }

  if @shared_set is some(set) { set.keys() } else { [] }
}

pub fn Warnings.union(self, other: Warnings) -> Warnings {
  claim every warning: Warning { result.has(warning) == (@has(warning) or other.has(warning)) }

  ours = @shared_set else return other
  theirs = other.shared_set else return self
  if ours.has_all(theirs.value) { return self }
  if theirs.has_all(ours.value) { return other }
  Warnings { shared_set: Frozen.of((copy ours.value).union(theirs.value)) }
}

pub fn Warnings.add(edit self, trouble: Trouble, label: Str) {
  claim every warning: Warning {
    @has(warning)
      == ((old self).has(warning) or (warning.trouble == trouble and warning.label == label))
  }

  warning = Warning { trouble, label }
  if @has(warning) { return }

  var set = if @shared_set is some(existing) { copy existing.value } else { Set<Warning>() }
  set.add(warning)
  @shared_set = Frozen.of(set)
}

// Returns the text, followed by the warnings in parentheses if there are any.
pub fn Warnings.appended_to(self, text: Str) -> Text {
  notes = @list().map(warning => "{warning}")
  if notes.is_empty() { text } else { "{text} ({notes.join("; ")})" }
}
