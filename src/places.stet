// Where a number lost its digits.

must only panic explicitly

import ./digits { max_rounded_digits }

// A number of lost digits. A lost digit is known by how many were lost before it, so the 15th is 0.
pub type Count = Int where 0 <= it <= max_rounded_digits

// `place` is a label or a stage's name, and is empty if the digits have neither.
pub data Loss { place: Text, count: Int }

pub Loss is Shown {
  fn text(self) -> Text {
    if @place.is_empty() { "{@count} unlabeled" } else { "{@count} in {@place}" }
  }
}

// The place of each of the first `count` lost digits. Numbers share their runs, so only a loss in a
// new place allocates. When digits come back, their runs are ignored until the next loss drops
// them.
pub type Places { pub readonly count: Count, latest: Frozen<Run>? }

// The digits from `start` up to the next run have this place. Those before any run have an empty
// one.
type Run { start: Count, place: Text, earlier: Frozen<Run>? }
  // So a number has at most 15 runs, however long its calculation was.
  claim @start < 15 and if @earlier is some(run) { run.start < @start }

pub spec fn Places.of(self, digit: Int) -> Str { held_by(@latest, digit) }

spec fn held_by(runs: Frozen<Run>?, digit: Int) -> Str {
  run = runs else return ""
  if digit >= run.start { run.place } else { held_by(run.earlier, digit) }
}

pub fn Places.empty() -> Places { Places { count: 0, latest: none } }

// Returns the places of a result that has lost `count` digits, and whose source had these.
pub fn Places.passed_on(self, count: Count, label: Str) -> Places {
  claim result.count == count
  claim every digit in 0..count {
    result.of(digit) == if digit < @count { @of(digit) } else { label }
  }

  Places { count, latest: if count <= @count { @latest } else { with_run(@latest, @count, label) } }
}

// Returns these places with a name for the empty one.
pub fn Places.in_stage(self, name: Str) -> Places {
  claim result.count == @count
  claim every digit in 0..@count {
    result.of(digit) == if @of(digit) == "" { name } else { @of(digit) }
  }

  var staged = Places.empty()
  for digit in 0..@count {
    place = place_in(@latest, digit)
    staged = staged.passed_on(digit + 1, if place.is_empty() { name } else { place })
  }

  staged
}

// Lists each place once, the largest count first. A tie goes to the earliest lost digit.
pub fn Places.losses(self) -> List<Loss> {
  claim result.sum(loss => loss.count) == @count
  claim every loss in result {
    loss.count >= 1 and any digit in 0..@count { @of(digit) == loss.place }
  }

  claim every j in 0..result.size {
    every i in 0..j {
      result[i].place != result[j].place and result[i].count >= result[j].count
    }
  }

  var losses = List<Loss>()
  for digit in 0..@count {
    invariant every loss in losses { 1 <= loss.count <= digit }
    invariant every j in 0..losses.size {
      every i in 0..j { losses[i].place != losses[j].place }
    }

    place = place_in(@latest, digit)
    if losses.find_where(loss => loss.place == place) is some(index) {
      losses[index].count += 1
    } else {
      losses.push(Loss { place, count: 1 })
    }
  }

  losses.sort_by(loss => -loss.count)
  losses
}

fn place_in(runs: Frozen<Run>?, digit: Count) -> Str {
  claim terminates
  claim result == held_by(runs, digit)

  var rest: read Frozen<Run>? = runs
  while rest is some(run) {
    invariant held_by(rest, digit) == held_by(runs, digit)
    decreases if rest is some(next) { next.start + 1 } else { 0 }

    if run.start <= digit { return run.place }
    rest = run.earlier
  }

  ""
}

// Gives this place to every digit from `start` on.
fn with_run(runs: Frozen<Run>?, start: Count, place: Str) -> Frozen<Run>? {
  proved require start < 15

  claim terminates
  claim every digit in 0..15 {
    held_by(result, digit) == if digit < start { held_by(runs, digit) } else { place }
  }

  var kept: read Frozen<Run>? = runs
  while kept is some(run) and run.start >= start {
    invariant every digit in 0..start { held_by(kept, digit) == held_by(runs, digit) }
    decreases if kept is some(next) { next.start + 1 } else { 0 }

    kept = run.earlier
  }

  if place_in(kept, start) == place { kept } else { Frozen.of(Run { start, place, earlier: kept }) }
}
