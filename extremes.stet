// Minimums and maximums. Each copy mostly takes the winner of its own pair. But if it always did, a
// running extreme of close calls would soon have its best value in all eight, and no doubt left. So
// in a close call, some copies are held back.
//
// A better copy is a greater one for a maximum, and a lesser one for a minimum.

part of doubt

type Extreme = least | greatest

// A close call isn't trouble for `min` and `max`, since either choice gives much the same value.
// But an exact number only stays exact if it beats a rounded one in every copy. A copy that ties
// may have been rounded there from the other side.
pub fn Number.min(self, other: Number) -> Number {
  claim Extreme.least.keeps_doubt(result.extent, @extent, other.extent)
  claim result.has_source(self, "") or result.has_source(other, "")
  claim result.gains_no_digits(self, other)
  claim adds_only_hidden_noise(result.history, self, other)
  claim result.remembers_noise_of(self) and result.remembers_noise_of(other)
  claim @is_close_call_with(other) or every i in 0..8 {
    (x, a, b) = (result.copies[i], @copies[i], other.copies[i])
    (identical(x, a) or identical(x, b))
      and if a.is_nan() or b.is_nan() { x.is_nan() } else { x <= a and x <= b }
  }

  claim every i in 0..8 {
    @copies.has(result.copies[i]) or other.copies.has(result.copies[i]) or result.copies[i].is_nan()
  }

  // An exact bound holds for every copy.
  claim if @is_exact { not result.copies.any(x => x > @copies[0]) }
  claim if other.is_exact { not result.copies.any(x => x > other.copies[0]) }

  claim result.is_exact
    == ((@is_exact and other.is_exact)
      or (@is_exact and @is_below(other))
      or (other.is_exact and other.is_below(self)))

  extreme(self, other, :least)
}

pub fn Number.max(self, other: Number) -> Number {
  claim Extreme.greatest.keeps_doubt(result.extent, @extent, other.extent)
  claim result.has_source(self, "") or result.has_source(other, "")
  claim result.gains_no_digits(self, other)
  claim adds_only_hidden_noise(result.history, self, other)
  claim result.remembers_noise_of(self) and result.remembers_noise_of(other)
  claim @is_close_call_with(other) or every i in 0..8 {
    (x, a, b) = (result.copies[i], @copies[i], other.copies[i])
    (identical(x, a) or identical(x, b))
      and if a.is_nan() or b.is_nan() { x.is_nan() } else { x >= a and x >= b }
  }

  claim every i in 0..8 {
    @copies.has(result.copies[i]) or other.copies.has(result.copies[i]) or result.copies[i].is_nan()
  }

  // An exact bound holds for every copy.
  claim if @is_exact { not result.copies.any(x => x < @copies[0]) }
  claim if other.is_exact { not result.copies.any(x => x < other.copies[0]) }

  claim result.is_exact
    == ((@is_exact and other.is_exact)
      or (@is_exact and other.is_below(self))
      or (other.is_exact and @is_below(other)))

  extreme(self, other, :greatest)
}

inline fn extreme(a: Number, b: Number, wanted: Extreme) -> Number {
  is_a_chosen = wanted.chooses(a.copies, b.copies)
  is_b_chosen = wanted.chooses(b.copies, a.copies)

  // A number that wins in every copy is handed on as it is, unless it's known noise, which may end
  // here.
  if not is_b_chosen and not a.is_known_noise {
    return Number { ..a, history: warnings_of_firm_call(a, b, "") }
  }

  if not is_a_chosen and not b.is_known_noise {
    return Number { ..b, history: warnings_of_firm_call(a, b, "") }
  }

  is_split = is_a_chosen and is_b_chosen
  source = if is_split { wider(a, b) } else if is_a_chosen { a } else { b }
  var found = Draft {
    copies: if is_split {
      wanted.settle(a.copies, a.extent, b.copies, b.extent)
    } else {
      source.copies
    },
    is_exact: (a.is_exact or not is_a_chosen) and (b.is_exact or not is_b_chosen),
    history: a.history.union(b.history),
  }

  winners = wanted.winners(a.copies, b.copies)
  found.set_known_noise(is_noisy_choice(winners, a, b, is_a_chosen, is_b_chosen))
  found.finish(a, b, source, "")
}

// Whether a is as good as b, or better. A NaN wins, so that it's passed on.
inline fn Extreme.favors(self, a: F64, b: F64) -> Bool {
  (if self is :least { a <= b } else { a >= b }) or a.is_nan()
}

inline fn Extreme.better_of(self, a: F64, b: F64) -> F64 {
  if @favors(a, b) { a } else { b }
}

// Returns the winner of each pair of copies.
inline fn Extreme.winners(self, a: Copies, b: Copies) -> Copies {
  claim every i in 0..copy_count {
    identical(result[i], if @favors(a[i], b[i]) { a[i] } else { b[i] })
  }

  var winners = a
  for index in 0..copy_count { winners[index] = @better_of(a[index], b[index]) }
  winners
}

// Whether some copy chooses a. One that ties has chosen both, so that their order doesn't matter.
inline fn Extreme.chooses(self, a: Copies, b: Copies) -> Bool {
  claim result == any i in 0..copy_count { @favors(a[i], b[i]) }

  for index in 0..copy_count {
    if @favors(a[index], b[index]) { return true }
  }

  false
}

// Returns the result's copies when some copy chooses each number. That's a close call, unless one
// of them has a NaN, or copies that are all equal.
inline fn Extreme.settle(self, a: Copies, a_extent: Extent, b: Copies, b_extent: Extent) -> Copies {
  proved require a_extent.fits(a), b_extent.fits(b), @chooses(a, b), @chooses(b, a)

  claim every found: Extent {
    if found.fits(result) { @keeps_doubt(found, a_extent, b_extent) }
  }

  claim every i in 0..copy_count { a.has(result[i]) or b.has(result[i]) or result[i].is_nan() }
  claim (a_extent.has_width() and b_extent.has_width()) or identical(result, @winners(a, b))

  // A number whose copies are all equal may be a bound, which every copy has to respect.
  winners = @winners(a, b)
  if not (a_extent.has_width() and b_extent.has_width()) { return winners }

  (low, high) = (@better_of(a_extent.low, b_extent.low), @better_of(a_extent.high, b_extent.high))
  match self {
    :least => {
      leader = if a_extent.high == high { a } else { b }
      hold_back(winners, best: low, leader: leader, worst: high)
    }
    :greatest => {
      leader = if a_extent.low == low { a } else { b }
      hold_back(winners, best: high, leader: leader, worst: low)
    }
  }
}

// Returns a close call's copies, which have to span from `best` to `worst`. `best` is the best copy
// of either number. `leader` is the number whose worst copy is better, and `worst` is that copy, so
// the true extreme is no worse. The winners may all have beaten it, so the leader's worst copies
// are put back in their place.
fn hold_back(winners: Copies, best: F64, leader: Copies, worst: F64) -> Copies {
  proved require winners.has(best), leader.has(worst)

  claim result.has(best) and result.has(worst)
  claim every i in 0..copy_count { identical(result[i], winners[i]) or result[i] == worst }

  // The first of the best copies is spared. After many ties, a maximum then begins with its highest
  // copy and a minimum with its lowest, so their difference can't have copies that all agree.
  var spared: Index = 0
  for index in reverse 0..copy_count {
    if winners[index] == best { spared = index }
  }

  var held = winners
  for index, x in leader {
    if x == worst and index != spared { held[index] = x }
  }

  // If `worst` is still missing, the leader's only such copy was at the spared place, so it goes in
  // the next. Whatever it replaces, the spared copy still has `best`.
  if not held.has(worst) { held[(spared + 1) % copy_count] = leader[spared] }
  held
}

// However many times one decimal is read, the maximum is never firmly greater than the minimum.
// Nothing calls this function, which is here for its claim.
fn compare_running_extremes(text: Str, count: Int) -> Answer uses RandomBits {
  claim if succeeds { result is not :yes }

  var high = parse(text), low = high
  for _ in 1..count {
    invariant high.spans_decimal(text) and low.spans_decimal(text)

    reading = parse(text)
    (high, low) = (high.max(reading), low.min(reading))
  }

  high.greater_than(low).answer()
}

// Each number's truth may be anywhere from its lowest copy to its highest. So an extreme's copies
// should span just the values that its own truth may have.
spec fn Extreme.keeps_doubt(self, found: Extent, a: Extent, b: Extent) -> Bool {
  if not a.low.is_nan() and not b.low.is_nan() {
    match self {
      :least => found.low == min(a.low, b.low) and found.high == min(a.high, b.high)
      :greatest => found.low == max(a.low, b.low) and found.high == max(a.high, b.high)
    }
  }
}

spec fn Number.is_close_call_with(self, other: Number) -> Bool {
  @extent.low < @extent.high
    and other.extent.low < other.extent.high
    and not @is_below(other)
    and not other.is_below(self)
}

spec fn Number.is_below(self, other: Number) -> Bool {
  every i in 0..8 { @copies[i] < other.copies[i] }
}
