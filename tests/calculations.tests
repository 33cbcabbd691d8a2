// A drawn calculation is a list of steps, each of which works on a few slots that hold numbers.
import doubt { Number, Warning, exact }
import random

pub type Slot = Int where 0 <= it < 6

pub type Operation =
  | plus
  | minus
  | times
  | over
  | sqrt
  | hypot
  | pow
  | exp
  | ln
  | sin
  | cos
  | atan
  | negated
  | abs
  | min
  | max
  | choose
  | after
  | spoil

// `choose` and `after` use a comparison of the last two slots.
pub data Step { operation: Operation, left: Slot, right: Slot, target: Slot, low: Slot, high: Slot }

// Returns a step's result, and the warnings that it should have inherited.
pub fn Step.run(self, slots: [Number; 6], label: Str) -> (Number, List<Warning>) {
  (a, b) = (slots[@left], slots[@right])
  (one, both) = (a.warnings(), a.warnings() + b.warnings())
  verdict = slots[@low].less_than(slots[@high], "comparison before {label}")
  match @operation {
    :plus => (a.plus(b, label), both)
    :minus => (a.minus(b, label), both)
    :times => (a.times(b, label), both)
    :over => (a.over(b, label), both)
    :sqrt => (a.sqrt(label), one)
    :hypot => (a.hypot(b, label), both)
    :pow => (a.pow(b, label), both)
    :exp => (a.exp(label), one)
    :ln => (a.ln(label), one)
    :sin => (a.sin(label), one)
    :cos => (a.cos(label), one)
    :atan => (a.atan(label), one)
    :negated => (a.negated(), one)
    :abs => (a.abs(), one)
    :min => (a.min(b), both)
    :max => (a.max(b), both)
    :choose => {
      chosen = match verdict.answer() {
        :yes => one
        :no => b.warnings()
        :unstable => both
      }

      (verdict.choose(a, b), chosen + verdict.warnings())
    }
    :after => (a.after(verdict), one + verdict.warnings())
    :spoil => (exact(1).over(exact(3)).minus(exact(0.3333333), label), List<Warning>())
  }
}

pub fn random_step(edit rng: random.Rng, operations: [Operation] = Operation.all) -> Step {
  Step {
    operation: operations[rng.below(operations.size)],
    left: rng.below(6),
    right: rng.below(6),
    target: rng.below(6),
    low: rng.below(6),
    high: rng.below(6),
  }
}

pub fn spans_a_unit(number: Number) -> Bool {
  values = number.copies
  values.all(x => not x.is_nan()) and values.any(x => values.any(y => x - y >= 1.0))
}

// Returns the lesser of each pair of copies for a minimum, or else the greater.
pub fn Step.winners(self, a: Number, b: Number) -> [F64; 8] {
  var winners = a.copies
  for k, x in b.copies {
    winners[k] = if @operation is :min { min(winners[k], x) } else { max(winners[k], x) }
  }

  winners
}

// Whether some copy of a minimum or a maximum chose this operand over its rival.
pub fn Step.chooses(self, operand: Number, rival: Number) -> Bool {
  winners = @winners(operand, rival)
  for k, x in operand.copies {
    if x == winners[k] or x.is_nan() { return true }
  }

  false
}
