// The copies of a value, and how 64 random bits round them.
//
// Six copies go up or down on the toss of a coin, so that even the smallest rounding error shows.
// But coins are biased: if a loop makes the same error each time, those copies all drift the same
// way, and agree on wrong digits. The other two copies are weighted toward the nearer float, so
// that they stay behind when the rest drift. For arithmetic, hypotenuses and decimals, whose
// brackets know where the truth is, those two are right on average.
//
// That isn't so for the six functions in elementary.stet. They only know the standard library's
// answer, which is their bracket's *inner float*, between its ends. Such a bracket takes three more
// steps:
// - `load_coins` makes the tossed copies drift apart if a loop repeats the library's error.
// - `aim_apart` does the same for the weighted copies, even if the loop's value moves.
// - `place_inner_float` gives one copy the library's answer.
//
// The bits are used as follows, counting from the lowest. Saved seeds depend on all of this.
//
//    0 to 5   The coins of copies 0 to 5, where 1 rounds up.
//    6 to 34  The weight of copy 6.
//   35 to 63  The weight of copy 7.
//
// An inner float also borrows some that are too low in the first weight to sway it.
//
//    6 to 8   Which copy takes the inner float.
//   16 to 21  Which of the six coins follow their loading.

must not panic

import ./bracket { Bracket }
import ./rules

pub const copy_count = 8
const tossed_count = 6
const weight_bits = 29
const first_weight_bit = 6
const first_inner_bit = 6
const first_follower_bit = 16

pub type Copies = [F64; copy_count]
pub type Index = Int where 0 <= it < copy_count

pub data Rounded {
  copies: Copies,
  is_exact: Bool,     // Every copy is finite, and none had to be rounded.
  is_finite: Bool,    // Every copy is finite.
  underflowed: Bool,  // Some copy was rounded where floats are too small to have all their digits.
}

// Each copy is what plain floats give, or next to it. If the result is called exact, none has
// moved. If it isn't, they differ, unless they're infinite or NaN.
pub spec fn Rounded.stays_near(self, plain: pure fn(Index) -> F64) -> Bool {
  (every i in 0..copy_count { rules.is_beside(@copies[i], plain(i)) })
    and if @is_exact {
      every i in 0..copy_count { identical(@copies[i], plain(i)) and plain(i).is_finite() }
    } else {
      any i in 0..copy_count { @copies[i] != @copies[0] or not plain(i).is_finite() }
    }
}

// A copy is rounded up if its true result's position is past its threshold. A coin's threshold is
// outside the bracket, so the position doesn't matter to it.
pub inline fn thresholds(bits: u64) -> [F64; copy_count] {
  var found = [0.0; copy_count]
  for index in 0..copy_count {
    found[index] = if (bits & coin_masks[index]) == 0 { 2.0 } else { -1.0 }
  }

  for index in tossed_count..copy_count {
    weight =
      (bits >> (first_weight_bit + (index - tossed_count) * weight_bits)) & ((1 << weight_bits) - 1)
    found[index] = (F64(Int(weight)) + 0.5) / F64(1 << weight_bits)
  }

  found
}

const coin_masks: [u64; copy_count] = [1, 2, 4, 8, 16, 32, 0, 0]

// Rounds each copy to a float in its bracket.
pub fn round(bits: u64, bracket_of: pure fn(Index) -> Bracket) -> Rounded {
  claim every i in 0..copy_count { bracket_of(i).offers(result.copies[i]) }

  // The copies depend on nothing but the bits and the brackets.
  claim identical(result.copies, choose_copies(bits, all_brackets(bracket_of)))

  // A copy that needs no rounding is left alone, whatever happens to the others.
  claim every i in 0..copy_count {
    if identical(bracket_of(i).below, bracket_of(i).above) {
      identical(result.copies[i], bracket_of(i).below)
    }
  }

  claim if bracket_of(0).below < bracket_of(0).above
      and every i in 0..copy_count { identical(bracket_of(i), bracket_of(0)) } {
    bracket_of(0).is_covered_by(result.copies)
  }

  spec rounds = any i in 0..copy_count { bracket_of(i).below < bracket_of(i).above }

  claim if rounds {
    any i in 0..copy_count { result.copies[i] != result.copies[0] }
  }

  claim result.is_finite == every i in 0..copy_count { result.copies[i].is_finite() }
  claim result.is_exact == (result.is_finite and not rounds)
  claim result.underflowed == any i in 0..copy_count {
    bracket_of(i).below < bracket_of(i).above and result.copies[i].abs() < F64.smallest_normal()
  }

  brackets = all_brackets(bracket_of)
  copies = choose_copies(bits, brackets)
  var is_exact = true, is_finite = true, underflowed = false
  for index, ends in brackets {
    is_finite = is_finite and copies[index].is_finite()
    if ends.below < ends.above {
      is_exact = false
      underflowed = underflowed or copies[index].abs() < F64.smallest_normal()
    }
  }

  Rounded { copies, is_exact: is_exact and is_finite, is_finite, underflowed }
}

inline fn all_brackets(bracket_of: pure fn(Index) -> Bracket) -> [Bracket; copy_count] {
  claim every i in 0..copy_count { identical(result[i], bracket_of(i)) }

  var brackets = [bracket.exactly(0.0); copy_count]
  for index in 0..copy_count { brackets[index] = bracket_of(index) }
  brackets
}

fn choose_copies(bits: u64, brackets: [Bracket; copy_count]) -> Copies {
  claim every i in 0..copy_count { brackets[i].offers(result[i]) }

  // A rounding always shows.
  claim if brackets.any(ends => ends.below < ends.above) {
    any i in 0..copy_count { result[i] != result[0] }
  }

  // A rounding of one value reaches both ends of its bracket, and the float next to the lower one.
  // If that float lay between the ends and were skipped, every copy would be equally far from it.
  spec first = brackets[0]

  claim if first.below < first.above and brackets.all(ends => identical(ends, first)) {
    first.is_covered_by(result)
  }

  loaded = if brackets[0].has_inner_float() { load_coins(bits, brackets[0].below) } else { bits }
  place_inner_float(choose_ends(loaded, brackets), bits, brackets)
}

fn choose_ends(bits: u64, brackets: [Bracket; copy_count]) -> Copies {
  claim every i in 0..copy_count {
    identical(result[i], brackets[i].below) or identical(result[i], brackets[i].above)
  }

  // A rounding always shows.
  claim if brackets.any(ends => ends.below < ends.above) {
    any i in 0..copy_count { result[i] != result[0] }
  }

  limits = thresholds(bits)
  var copies = [0.0; copy_count]
  for index, ends in brackets {
    aim = if index >= tossed_count and ends.has_inner_float() {
      aim_apart(index, ends)
    } else {
      ends.position
    }

    copies[index] = if limits[index] < aim { ends.above } else { ends.below }
  }

  // Copies that all land on one float have forgotten their error, and exact steps could then
  // multiply it without their ever parting. So one of them is rounded the other way.
  if are_all_equal(copies) and brackets.find_where(ends => ends.below < ends.above) is some(index) {
    ends = brackets[index]
    copies[index] = if copies[index] == ends.below { ends.above } else { ends.below }
  }

  copies
}

// If a loop repeats the library's error, all eight copies would gather it alike. So each coin is
// loaded, to fall its own way three times in four, and the copies drift apart about as fast as that
// error can grow. Which way depends on the value, or else the drifts of two results would cancel in
// their difference or ratio.
fn load_coins(bits: u64, value: F64) -> u64 {
  // This has a bit for each coin, and they're never all alike. A value's last byte is left out,
  // since it may change from pass to pass.
  leanings = 1 + (value.bits() >> 8) % 61

  // About half of the coins follow their leaning.
  followers = (bits >> first_follower_bit) % (1 << tossed_count)
  (bits & ~followers) | (leanings & followers)
}

// Returns the position that a weighted copy averages to.
//
// Loaded coins aren't enough, since their loadings average out in a loop whose value moves. So one
// weighted copy aims two thirds of a step farther from zero than the library's answer, and the
// other as much nearer, which outruns the library's error of about half a step. They go by size so
// that a loop which negates its value doesn't undo their drift.
inline fn aim_apart(index: Index, ends: Bracket) -> F64 {
  is_upward = (index == tossed_count) == (ends.above > 0.0)
  (ends.position + if is_upward { 2.0 } else { 0.0 }) / 3.0
}

// Gives one copy its bracket's inner float, if that has one. The bits pick the copy, since two
// results would more often be rounded alike if it were always the same one.
inline fn place_inner_float(
  take copies: Copies,
  bits: u64,
  brackets: [Bracket; copy_count],
) -> Copies {
  // The copy needs a twin, so that no value is lost. If two copies have none, there are three
  // values already.
  var index = Int((bits >> first_inner_bit) % copy_count)
  if not has_twin(copies, index) {
    index = (index + 1) % copy_count
    if not has_twin(copies, index) { return copies }
  }

  ends = brackets[index]
  if ends.has_inner_float() { copies[index] = ends.below.nextafter(ends.above) }
  copies
}

fn has_twin(copies: Copies, index: Index) -> Bool {
  claim result == any i in 0..copy_count { i != index and copies[i] == copies[index] }

  copies.count(x => x == copies[index]) > 1
}

pub inline fn are_all_equal(copies: Copies) -> Bool {
  var different: u64 = 0
  for k in 0..copy_count {
    different |= if copies[k] == copies[0] { 0 } else { 1 }
  }

  different == 0
}

pub fn map(copies: Copies, change: pure fn(F64) -> F64) -> Copies {
  var changed = copies
  for index in 0..copy_count { changed[index] = change(copies[index]) }
  changed
}
