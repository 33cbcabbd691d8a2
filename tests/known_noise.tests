// Holds every operation to the rule for known noise in NOTES.md, so that noise is neither forgotten
// too soon, nor kept where digits could come back.
import doubt { Number, RandomBits, Seeded, exact, is_known_noise, with_copies }
import random
import ./calculations { Slot, Step, random_step, spans_a_unit }

with RandomBits = Seeded(1)

fn has_both_signs(number: Number) -> Bool {
  number.copies.any(x => x < 0.0) and number.copies.any(x => x > 0.0)
}

fn should_be_known_noise(step: Step, slots: [Number; 6], found: Number) -> Bool {
  if found.is_exact or "{with_copies(found.copies)}" is "Infinity" | "-Infinity" | "NaN" {
    return false
  }

  (a, b) = (slots[step.left], slots[step.right])
  merges_a = has_both_signs(a) and not has_both_signs(found)
  merges_both = merges_a and has_both_signs(b)
  a_lasts = is_known_noise(a) and "{b}" is "noise" | "0"
  b_lasts = is_known_noise(b) and "{a}" is "noise" | "0"
  match step.operation {
    :negated | :sqrt | :over | :after => is_known_noise(a)
    :abs => merges_a or is_known_noise(a)
    :times => merges_both or is_known_noise(a) or is_known_noise(b)
    :pow if a.copies.any(x => x < 0.0) and spans_a_unit(b) => true
    :pow => b.copies.all(x => x > 0.0) and (merges_a or is_known_noise(a))
    :sin | :cos => spans_a_unit(a)
    :plus | :minus => a_lasts or b_lasts
    :hypot if [a, b].any(side => is_known_noise(side)) and found.warnings().is_empty() => true
    :hypot => [a, b].all(side => "{side}" is "noise" | "0")
      and [a, b].any(side => is_known_noise(side) or has_both_signs(side))
    :min | :max => {
      winners = with_copies(step.winners(a, b))
      (has_both_signs(a) and has_both_signs(b) and not has_both_signs(winners))
        or (a_lasts and step.chooses(a, b))
        or (b_lasts and step.chooses(b, a))
    }
    :choose => {
      answer = slots[step.low].less_than(slots[step.high]).answer()
      merges_both or (a_lasts and answer is not :no) or (b_lasts and answer is not :yes)
    }
    :exp | :ln | :atan | :spoil => false
  }
}

// There are few sizes, so that copies often tie or differ only in sign.
fn random_value(edit rng: random.Rng) -> F64 {
  sizes = [0.0, 0.0, 1.0, 1.0, 1.001, 2.0, 2.0, 1e-200, 1e200, F64.infinity(), F64.nan()]
  size = sizes[rng.below(sizes.size)]
  if rng.chance(0.5) { size } else { -size }
}

fn random_number(edit rng: random.Rng) -> Number {
  x = random_value(edit rng)
  if rng.chance(0.25) { return exact(x) }

  var values = [x; 8]
  values[rng.below(3)] = [-x, -x, x * 1.001, random_value(edit rng)][rng.below(4)]
  with_copies(values)
}

test "a result is known noise just when NOTES.md says" (seed: u64) {
  var rng = random.new(seed), slots = [exact(0); 6]
  for _ in 0..300 {
    if rng.chance(0.5) { slots[rng.below(6)] = random_number(edit rng) }

    step = random_step(edit rng)
    (found, _) = step.run(slots, "")
    expect is_known_noise(found) == should_be_known_noise(step, slots, found)
    if is_known_noise(found) {
      expect found.is_noise() and found.digits() == 0 and "{found}" == "noise"
    } else if not found.is_exact {
      expect "{found}" == "{with_copies(found.copies)}"
    }

    slots[step.target] = found
  }
}

// The slots that have a part in a step's result.
fn parts_of(step: Step, slots: [Number; 6]) -> List<Slot> {
  match step.operation {
    :plus | :minus | :times | :over | :hypot | :pow | :min | :max => [step.left, step.right]
    :sqrt | :exp | :ln | :sin | :cos | :atan | :negated | :abs => [step.left]
    :after => [step.left, step.low, step.high]
    :choose => match slots[step.low].less_than(slots[step.high]).answer() {
      :yes => [step.left, step.low, step.high]
      :no => [step.right, step.low, step.high]
      :unstable => [step.left, step.right, step.low, step.high]
    }
    :spoil => []
  }
}

test "whatever known noise had a part in is noise, or has a warning" (seed: u64) {
  var rng = random.new(seed), slots = [exact(0); 6], has_met_noise = [false; 6]
  for _ in 0..300 {
    // The size of a drawn number is often known noise with no warning.
    slot = rng.below(6)
    slots[slot] = random_number(edit rng)
    if rng.chance(0.5) { slots[slot] = slots[slot].abs() }
    has_met_noise[slot] = is_known_noise(slots[slot])

    step = random_step(edit rng)
    (found, _) = step.run(slots, "")
    had_part = parts_of(step, slots).any(index => has_met_noise[index])
    if had_part {
      expect found.is_noise() or not found.warnings().is_empty()
    } else {
      expect found.warnings().all(warning => warning.trouble is not :hidden_noise)
    }

    slots[step.target] = found
    has_met_noise[step.target] = had_part or is_known_noise(found)
  }
}

test "infinities of both signs count as both signs in a hypotenuse" {
  var left = [-F64.infinity(); 8], right = [-F64.infinity(); 8]
  (left[1], right[1]) = (F64.nan(), F64.infinity())
  expect is_known_noise(with_copies(left).hypot(with_copies(right)))
  expect with_copies(right).hypot(exact(0)).report() == "Infinity"
}
