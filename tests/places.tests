// Holds every operation to the rules for places in NOTES.md, with a plain list of labels beside
// each number.
import doubt { Loss, Number, RandomBits, Seeded, exact, with_copies }
import random
import ./calculations { Slot, Step, random_step }

with RandomBits = Seeded(1)

fn lost_count(number: Number) -> Int {
  if number.is_noise() { return 15 }
  if number.is_exact or not number.value().is_finite() { 0 } else { 15 - number.digits() }
}

fn span(number: Number) -> F64 {
  values = number.copies.sorted()
  values[7] - values[0]
}

fn source_of(step: Step, slots: [Number; 6], found: Number) -> Slot {
  (a, b) = (slots[step.left], slots[step.right])
  answer = slots[step.low].less_than(slots[step.high]).answer()
  are_finite = a.copies.all(x => x.is_finite()) and b.copies.all(x => x.is_finite())

  // Each rule gives both operands a score.
  taken = (F64(Int(step.chooses(a, b))), F64(Int(step.chooses(b, a))))
  voted = (F64(Int(answer is not :no)), F64(Int(answer is not :yes)))
  spans = if are_finite { (span(a), span(b)) } else { (0.0, 0.0) }
  lost = (F64(lost_count(a)), F64(lost_count(b)))
  rules: List<(F64, F64)> = match step.operation {
    :min | :max => [taken, spans, lost]
    :choose => [voted, spans, lost]
    :plus | :minus | :hypot => [spans, lost]
    :times | :over | :pow => [lost]
    :sqrt | :exp | :ln | :sin | :cos | :atan | :negated | :abs | :after | :spoil => []
  }

  for (left, right) in rules {
    if left != right {
      return if left > right { step.left } else { step.right }
    }
  }

  step.left
}

fn own_place(step: Step, label: Str) -> Text {
  match step.operation {
    :negated | :abs | :min | :max | :after => ""
    :choose => "comparison before {label}"
    else => label
  }
}

fn tally(stack: [Text]) -> List<Loss> {
  var losses = List<Loss>()
  for count in reverse 1..16 {
    for place in stack {
      if stack.count(other => other == place) == count { losses.push_unique(Loss { place, count }) }
    }
  }

  losses
}

// There are few sizes and widths, so that numbers often cancel, and their spans often tie.
fn random_number(edit rng: random.Rng, label: Str) -> Number {
  sizes = [0.0, 1.0, 1.0, 1.0, 1.001, 1.00001, 2.0, 64.0, 1e-320, 1e200, F64.infinity(), F64.nan()]
  size = sizes[rng.below(sizes.size)]
  x = if rng.chance(0.7) { size } else { -size }
  if rng.chance(0.2) { return exact(x) }

  var values = [x; 8]
  near = x + (1.0).ldexp(-8 * rng.between(1, 6))
  values[rng.below(8)] = [near, near, near, near, -x, sizes[rng.below(sizes.size)]][rng.below(6)]
  with_copies(values, label)
}

fn random_label(edit rng: random.Rng, fresh: Str) -> Text { ["", "common", fresh][rng.below(3)] }

test "each lost digit has the place that NOTES.md says" (seed: u64) {
  var rng = random.new(seed), slots = [exact(0); 6], stacks = List.filled(6, List<Text>())
  for index in 0..300 {
    if rng.chance(0.5) {
      slot = rng.below(6)
      slots[slot] = random_number(edit rng, "input {index}")
      stacks[slot] = List.filled_by(lost_count(slots[slot]), _ => "input {index}")
    }

    if rng.chance(0.3) {
      (slot, name) = (rng.below(6), random_label(edit rng, "stage {index}"))
      slots[slot] = slots[slot].in_stage(name)
      stacks[slot] = stacks[slot].map(place => if place.is_empty() { name } else { place })
      expect slots[slot].losses() == tally(stacks[slot])
    }

    step = random_step(edit rng)
    label = random_label(edit rng, "step {index}")
    (found, _) = step.run(slots, label)

    // `spoil` starts from numbers that have lost nothing.
    var stack = List<Text>()
    if step.operation is not :spoil { stack = stacks[source_of(step, slots, found)] }
    stack.truncate(lost_count(found))
    stack.grow_to(lost_count(found), own_place(step, label))
    expect found.losses() == tally(stack)

    slots[step.target] = found
    stacks[step.target] = stack
  }
}
