// Five calculations whose plain floats print sixteen digits, whether or not they mean anything.
import doubt { Number, RandomBits, Seeded, exact, parse }

fn show(title: Str, plain: Str, doubted: Str, truth: Str) {
  Console.print("{title}\n  float  {plain}\n  doubt  {doubted}\n  truth  {truth}")
}

fn long_sum() {
  var plain = 0.0, total = exact(0)
  tenth = parse("0.1")
  for _ in 0..100_000 {
    plain += 0.1
    total = total.plus(tenth)
  }

  show("0.1 added 100,000 times", "{plain}", total.report(), "10000")
}

const small_root_truth = "0.00000100000000000100000..."

fn small_root() {
  plain = (1e6 - (1e6 * 1e6 - 4.0).sqrt()) / 2.0
  b = exact(1e6)
  root = b.times(b).minus(exact(4), "discriminant").sqrt()
  textbook = b.minus(root, "numerator").over(exact(2))
  show("The small root of x^2 - 1000000x + 1", "{plain}", textbook.report(), small_root_truth)

  rewritten = exact(2).over(b.plus(root))
  plain_rewritten = 2.0 / (1e6 + (1e6 * 1e6 - 4.0).sqrt())
  show(
    "The same root, with no subtraction",
    "{plain_rewritten}",
    rewritten.report(),
    small_root_truth,
  )
}

fn slope(step: F64) -> Number {
  exact(1).plus(exact(step)).exp().minus(exact(1).exp(), "rise").over(exact(step))
}

fn inverse_slope() {
  plain = 1.0 / (((1.0 + 1e-15).exp() - (1.0).exp()) / 1e-15)
  inverse = exact(1).over(slope(1e-15), "inverse")
  show(
    "1 / the slope of exp at 1, over a step of 1e-15",
    "{plain}",
    inverse.report(),
    "0.36787944117144...",
  )
}

fn comparison() {
  verdict = parse("0.1").plus(parse("0.2")).greater_than(parse("0.3"), "budget")
  show(
    "Is 0.1 + 0.2 more than 0.3?",
    if 0.1 + 0.2 > 0.3 { "yes" } else { "no" },
    verdict.report(),
    "no",
  )
}

fn main() {
  with RandomBits = Seeded(2027) {
    long_sum()
    small_root()
    inverse_slope()
    comparison()
  }
}
