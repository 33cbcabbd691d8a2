// The copies of a minimum or a maximum. If every copy took the winner of its own pair, a running
// extreme of close calls would soon have its best value in all eight, and no doubt left.

must only panic explicitly

import ./copies { Copies, Index, copy_count }
import ./digits { Extent }

pub type Extreme = least | greatest

// Whether a is as good as b, or better. A NaN wins, so that it's passed on.
pub inline fn Extreme.favors(self, a: F64, b: F64) -> Bool {
  (if self is :least { a <= b } else { a >= b }) or a.is_nan()
}

inline fn Extreme.of(self, a: F64, b: F64) -> F64 {
  if @favors(a, b) { a } else { b }
}

// Each number's truth may be anywhere from its lowest copy to its highest. So an extreme's copies
// should span just the values that its own truth may have.
pub spec fn Extreme.keeps_doubt(self, found: Extent, a: Extent, b: Extent) -> Bool {
  if not a.low.is_nan() and not b.low.is_nan() {
    match self {
      :least => found.low == min(a.low, b.low) and found.high == min(a.high, b.high)
      :greatest => found.low == max(a.low, b.low) and found.high == max(a.high, b.high)
    }
  }
}

// Returns the winner of each pair of copies.
pub inline fn Extreme.winners(self, a: Copies, b: Copies) -> Copies {
  claim every i in 0..copy_count {
    identical(result[i], if @favors(a[i], b[i]) { a[i] } else { b[i] })
  }

  var winners = a
  for index in 0..copy_count { winners[index] = @of(a[index], b[index]) }
  winners
}

// Whether some copy chooses a. One that ties has chosen both, so that their order doesn't matter.
pub inline fn Extreme.chooses(self, a: Copies, b: Copies) -> Bool {
  claim result == any i in 0..copy_count { @favors(a[i], b[i]) }

  for index in 0..copy_count {
    if @favors(a[index], b[index]) { return true }
  }

  false
}

// Returns the winners, except that in a close call the number whose worst copies are better keeps
// those.
pub inline fn Extreme.settle(
  self,
  a: Copies,
  a_extent: Extent,
  b: Copies,
  b_extent: Extent,
) -> Copies {
  proved require a_extent.fits(a), b_extent.fits(b)

  claim every found: Extent {
    if found.fits(result) { @keeps_doubt(found, a_extent, b_extent) }
  }

  claim every i in 0..copy_count { a.has(result[i]) or b.has(result[i]) or result[i].is_nan() }
  claim (a_extent.has_width() and b_extent.has_width() and @chooses(a, b) and @chooses(b, a))
    or identical(result, @winners(a, b))

  if not @chooses(b, a) { return a }
  if not @chooses(a, b) { return b }

  winners = @winners(a, b)
  if not (a_extent.has_width() and b_extent.has_width()) { return winners }

  (low, high) = (@of(a_extent.low, b_extent.low), @of(a_extent.high, b_extent.high))
  match self {
    :least => hold_back(winners, low, if a_extent.high == high { a } else { b }, high)
    :greatest => hold_back(winners, high, if a_extent.low == low { a } else { b }, low)
  }
}

fn hold_back(winners: Copies, best: F64, leader: Copies, worst: F64) -> Copies {
  proved require winners.has(best), leader.has(worst)

  claim result.has(best) and result.has(worst)
  claim every i in 0..copy_count { identical(result[i], winners[i]) or result[i] == worst }

  // The first of the best copies is spared. After many ties, a maximum then begins with its highest
  // copy and a minimum with its lowest, so their difference can't have copies that all agree.
  var spared: Index = 0
  for index in reverse 0..copy_count {
    if winners[index] == best { spared = index }
  }

  var held = winners
  for index, x in leader {
    if x == worst and index != spared { held[index] = x }
  }

  if not held.has(worst) { held[(spared + 1) % copy_count] = leader[spared] }
  held
}
