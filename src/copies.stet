// The copies of a value, and how 64 random bits round them.
//
// Six copies go up or down on the toss of a coin, so that even the smallest rounding error shows.
// But coins are biased: if a loop makes the same error each time, those copies all drift the same
// way, and agree on wrong digits. The other two copies are weighted toward the nearer float, so
// that they're right on average. They stay behind when the rest drift.

must not panic

import ./bracket { Bracket }

pub const copy_count = 8
const tossed_count = 6
const weight_bits = 29  // The two weighted copies share the 58 bits that the coins leave.

pub type Copies = [F64; copy_count]
pub type Index = Int where 0 <= it < copy_count

pub data Rounded {
  copies: Copies,
  is_exact: Bool,     // Every copy is finite, and none had to be rounded.
  is_finite: Bool,    // Every copy is finite.
  underflowed: Bool,  // Some copy was rounded where floats are too small to have all their digits.
}

// Returns one bit for each tossed copy. They're never all the same, which would hide the rounding.
fn coins(bits: u64) -> u64 {
  claim 0 < result < 0b11_1111

  tossed = bits & 0b11_1111
  if tossed == 0 or tossed == 0b11_1111 { tossed ^ 1 } else { tossed }
}

fn rounds_up(bits: u64, index: Index, position: F64) -> Bool {
  if index < tossed_count { return ((coins(bits) >> index) & 1) == 1 }

  weight =
    (bits >> (tossed_count + (index - tossed_count) * weight_bits)) & ((1 << weight_bits) - 1)
  (F64(weight) + 0.5) / F64(1 << weight_bits) < position
}

// Rounds each copy to one end of its bracket.
pub fn round(bits: u64, bracket_of: pure fn(Index) -> Bracket) -> Rounded {
  var copies = [0.0; copy_count], is_exact = true, is_finite = true, underflowed = false
  for index in 0..copy_count {
    bracket = bracket_of(index)
    copies[index] = if rounds_up(bits, index, bracket.position) {
      bracket.above
    } else {
      bracket.below
    }

    is_finite = is_finite and copies[index].is_finite()
    if bracket.below < bracket.above {
      is_exact = false
      underflowed = underflowed or copies[index].abs() < F64.smallest_normal()
    }
  }

  Rounded { copies, is_exact: is_exact and is_finite, is_finite, underflowed }
}

pub fn map(copies: Copies, change: pure fn(F64) -> F64) -> Copies {
  var changed = copies
  for index in 0..copy_count { changed[index] = change(copies[index]) }
  changed
}
