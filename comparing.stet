// Comparisons, which each copy makes for itself, and the choices that follow from them.

part of doubt

pub type Answer = yes | no | unstable

// The outcome of a comparison. It isn't a Bool, so that an unstable one can't go unnoticed.
pub type Verdict {
  // What each copy found.
  pub readonly votes: [Bool; 8],
  history: Warnings,
  // The comparison's label if it's unstable, since no other choice can lose digits.
  place: Text = "",
}

pub fn Number.less_than(self, other: Number, label: Str = "") -> Verdict {
  claim result.records(self, other, label) and result.remembers_noise_of(self, other)
  claim every i in 0..8 { result.votes[i] == (@copies[i] < other.copies[i]) }

  compare(self, other, label, (a, b) => a < b)
}

pub fn Number.at_most(self, other: Number, label: Str = "") -> Verdict {
  claim result.records(self, other, label) and result.remembers_noise_of(self, other)
  claim every i in 0..8 { result.votes[i] == (@copies[i] <= other.copies[i]) }

  compare(self, other, label, (a, b) => a <= b)
}

pub fn Number.greater_than(self, other: Number, label: Str = "") -> Verdict {
  claim result.records(self, other, label) and result.remembers_noise_of(self, other)
  claim every i in 0..8 { result.votes[i] == (@copies[i] > other.copies[i]) }

  compare(self, other, label, (a, b) => a > b)
}

pub fn Number.at_least(self, other: Number, label: Str = "") -> Verdict {
  claim result.records(self, other, label) and result.remembers_noise_of(self, other)
  claim every i in 0..8 { result.votes[i] == (@copies[i] >= other.copies[i]) }

  compare(self, other, label, (a, b) => a >= b)
}

pub fn Number.equals(self, other: Number, label: Str = "") -> Verdict {
  claim result.records(self, other, label) and result.remembers_noise_of(self, other)
  claim every i in 0..8 { result.votes[i] == (@copies[i] == other.copies[i]) }

  compare(self, other, label, (a, b) => a == b)
}

pub fn Verdict.answer(self) -> Answer {
  claim (result is :yes) == every i in 0..8 { @votes[i] }
  claim (result is :no) == every i in 0..8 { not @votes[i] }

  answer_of(@votes)
}

// Decides a branch even if the comparison is unstable. The first copy breaks a tie, so that
// opposite questions get opposite answers. Mark what the branch computes with `after`.
pub fn Verdict.majority(self) -> Bool {
  claim if @answer() is not :unstable { result == (@answer() is :yes) }

  count = @votes.count(vote => vote)
  if count * 2 == copy_count { @votes[0] } else { count * 2 > copy_count }
}

// Lists the warnings of both numbers, and the comparison's own if it's unstable.
pub fn Verdict.warnings(self) -> List<Warning> {
  claim every warning: Warning { result.has(warning) == @history.has(warning) }

  @history.list()
}

pub Verdict is Shown {
  fn text(self) -> Text { @answer().name }
}

// Returns the answer with its warnings, as in "yes (severe cancellation in discriminant)".
pub fn Verdict.report(self) -> Text { @history.appended_to("{self}") }

// Lets each copy follow its own vote, so that an unstable choice costs the digits on which the two
// numbers differ. A number that no copy chose doesn't pass on its warnings.
pub fn Verdict.choose(self, if_yes: Number, if_no: Number) -> Number {
  claim (@votes.has(true) and result.has_source(if_yes, @place))
    or (@votes.has(false) and result.has_source(if_no, @place))
  claim result.gains_no_digits(if_yes, if_no)
  claim if @votes.has(true) { result.remembers_noise_of(if_yes) }
  claim if @votes.has(false) { result.remembers_noise_of(if_no) }
  claim every i in 0..8 {
    identical(result.copies[i], if @votes[i] { if_yes.copies[i] } else { if_no.copies[i] })
  }

  claim result.is_exact == match @answer() {
    :yes => if_yes.is_exact
    :no => if_no.is_exact
    :unstable => false
  }

  claim every warning: Warning {
    is_inherited = @history.has(warning)
      or (@votes.has(true) and if_yes.history.has(warning))
      or (@votes.has(false) and if_no.history.has(warning))
    if is_inherited {
      result.history.has(warning)
    } else {
      not result.history.has(warning)
        or (warning.trouble is :hidden_noise
          and warning.label == @place
          and ((@votes.has(true) and if_yes.is_known_noise)
            or (@votes.has(false) and if_no.is_known_noise)))
    }
  }

  (is_yes_chosen, is_no_chosen) = (@votes.has(true), @votes.has(false))

  // A firm verdict hands its number on as it is, unless that's known noise, which may end here.
  if not is_no_chosen and not if_yes.is_known_noise { return if_yes.after(self) }
  if not is_yes_chosen and not if_no.is_known_noise { return if_no.after(self) }

  var chosen = select(@votes, if_yes, if_no)
  chosen.history = chosen.history.union(@history)
  chosen.set_known_noise(is_noisy_choice(chosen.copies, if_yes, if_no, is_yes_chosen, is_no_chosen))
  if is_yes_chosen and is_no_chosen {
    chosen.finish(if_yes, if_no, wider(if_yes, if_no), @place)
  } else {
    chosen.finish_unary(if is_yes_chosen { if_yes } else { if_no }, @place)
  }
}

// Returns this number with the warnings of a comparison that it depends on, such as the one that
// chose a branch or ended a loop.
pub fn Number.after(self, verdict: Verdict) -> Number {
  claim identical(result.places, @places)
  claim adds_no_warnings(result.history, @history, verdict.history)
  claim result.remembers_noise_of(self)
  claim identical(result.copies, @copies) and result.is_exact == @is_exact

  Number { ..self, history: @history.union(verdict.history) }
}

// A verdict has the warnings of both numbers, and one more if its votes differ, or if known noise
// would otherwise leave it with none. If they differ, it keeps its label too.
spec fn Verdict.records(self, a: Number, b: Number, label: Str) -> Bool {
  is_split = any i in 0..8 { @votes[i] != @votes[0] }
  hides_noise =
    (a.is_known_noise or b.is_known_noise) and a.history.is_empty() and b.history.is_empty()
  @place == (if is_split { label } else { "" }) and every warning: Warning {
    is_own = warning.label == label
      and if is_split {
        warning.trouble is :unstable_comparison
      } else {
        hides_noise and warning.trouble is :hidden_noise
      }

    @history.has(warning) == (a.history.has(warning) or b.history.has(warning) or is_own)
  }
}

fn compare(a: Number, b: Number, label: Str, holds: pure fn(F64, F64) -> Bool) -> Verdict {
  votes = vote(a, b, holds)
  if answer_of(votes) is not :unstable {
    return Verdict { votes, history: warnings_of_firm_call(a, b, label) }
  }

  var history = a.history.union(b.history)
  history.add(:unstable_comparison, label)
  Verdict { votes, history, place: label }
}

// Returns the warnings of a comparison on which all the copies agree.
inline fn warnings_of_firm_call(a: Number, b: Number, label: Str) -> Warnings {
  var history = a.history.union(b.history)
  warn_of_hidden_noise(edit history, a, b, label)
  history
}

fn vote(a: Number, b: Number, holds: pure fn(F64, F64) -> Bool) -> [Bool; copy_count] {
  var votes = [false; copy_count]
  for index in 0..copy_count { votes[index] = holds(a.copies[index], b.copies[index]) }
  votes
}

fn answer_of(votes: [Bool; copy_count]) -> Answer {
  if votes.all(vote => vote) { :yes } else if votes.has(true) { :unstable } else { :no }
}

fn select(votes: [Bool; copy_count], if_yes: Number, if_no: Number) -> Draft {
  match answer_of(votes) {
    :yes => Draft { copies: if_yes.copies, is_exact: if_yes.is_exact, history: if_yes.history }
    :no => Draft { copies: if_no.copies, is_exact: if_no.is_exact, history: if_no.history }
    :unstable => {
      var mixed = if_no.copies
      for index in 0..copy_count {
        if votes[index] { mixed[index] = if_yes.copies[index] }
      }

      Draft { copies: mixed, is_exact: false, history: if_yes.history.union(if_no.history) }
    }
  }
}
