// The copies of a value, and how 64 random bits round them.
//
// Six copies go up or down on the toss of a coin, so that even the smallest rounding error shows.
// But coins are biased: if a loop makes the same error each time, those copies all drift the same
// way, and agree on wrong digits. The other two copies are weighted toward the nearer float, so
// that they're right on average. They stay behind when the rest drift.

must not panic

import ./bracket { Bracket }

pub const copy_count = 8
const tossed_count = 6
const weight_bits = 29  // The two weighted copies share the 58 bits that the coins leave.

pub type Copies = [F64; copy_count]
pub type Index = Int where 0 <= it < copy_count

pub data Rounded {
  copies: Copies,
  is_exact: Bool,     // Every copy is finite, and none had to be rounded.
  is_finite: Bool,    // Every copy is finite.
  underflowed: Bool,  // Some copy was rounded where floats are too small to have all their digits.
}

fn rounds_up(bits: u64, index: Index, position: F64) -> Bool {
  if index < tossed_count { return ((bits >> index) & 1) == 1 }

  shift = tossed_count + (index - tossed_count) * weight_bits
  weight = (bits >> shift) & ((1 << weight_bits) - 1)
  (F64(weight) + 0.5) / F64(1 << weight_bits) < position
}

// Rounds each copy to one end of its bracket.
pub fn round(bits: u64, bracket_of: pure fn(Index) -> Bracket) -> Rounded {
  var brackets = [bracket.exactly(0.0); copy_count]
  for index in 0..copy_count { brackets[index] = bracket_of(index) }

  copies = choose_ends(bits, brackets)
  var is_exact = true, is_finite = true, underflowed = false
  for index, ends in brackets {
    is_finite = is_finite and copies[index].is_finite()
    if ends.below < ends.above {
      is_exact = false
      underflowed = underflowed or copies[index].abs() < F64.smallest_normal()
    }
  }

  Rounded { copies, is_exact: is_exact and is_finite, is_finite, underflowed }
}

fn choose_ends(bits: u64, brackets: [Bracket; copy_count]) -> Copies {
  claim every i in 0..copy_count {
    identical(result[i], brackets[i].below) or identical(result[i], brackets[i].above)
  }

  // A rounding always shows.
  claim if brackets.any(ends => ends.below < ends.above) { not are_all_equal(result) }

  var copies = [0.0; copy_count]
  for index, ends in brackets {
    copies[index] = if rounds_up(bits, index, ends.position) { ends.above } else { ends.below }
  }

  // Copies that all land on one float have forgotten their error, and exact steps could then
  // multiply it without their ever parting. So one of them is rounded the other way.
  if are_all_equal(copies) and brackets.find_where(ends => ends.below < ends.above) is some(index) {
    ends = brackets[index]
    copies[index] = if copies[index] == ends.below { ends.above } else { ends.below }
  }

  copies
}

pub fn are_all_equal(copies: Copies) -> Bool { copies.all(x => x == copies[0]) }

pub fn map(copies: Copies, change: pure fn(F64) -> F64) -> Copies {
  var changed = copies
  for index in 0..copy_count { changed[index] = change(copies[index]) }
  changed
}
