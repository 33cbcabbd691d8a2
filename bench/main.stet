// Times the operations. Each loop feeds its result back in, as a long calculation does.
import doubt { Number, RandomBits, Seeded, exact }

const rounds = 2_000_000

fn measure(name: Str, start: Number, step: fn(Number) -> Number) {
  var x = start
  began = Clock.monotonic()
  for _ in 0..rounds { x = step(x) }
  nanoseconds = (Clock.monotonic() - began).float_seconds() * 1e9 / F64(rounds)
  Console.print("{name.pad_end(20)} {nanoseconds.to_fixed(0).pad_start(5)} ns   {x}")
}

fn main() {
  with RandomBits = Seeded(1) {
    third = exact(1).over(exact(3))
    factor = exact(1).plus(third.over(exact(1e7)))
    troubled = third.minus(exact(0.333333), "gap")
    measure("plus", third, x => x.plus(third))
    measure("times", third, x => x.times(factor))
    measure("over", third, x => x.over(factor))
    measure("plus and sqrt", third, x => x.plus(third).sqrt())
    measure("hypot", third, x => x.hypot(third))
    measure("hypot, written out", third, x => x.times(x).plus(third.times(third)).sqrt())
    measure("cos", third, x => x.cos())
    measure("compare and choose", third, x => x.less_than(factor).choose(x, factor))
    measure("plus, with warnings", troubled, x => x.plus(troubled))
    measure("minus", third, x => x.minus(factor))
    measure("negated", third, x => x.negated())
    measure("abs", third, x => x.abs())
    measure("max", factor, x => x.max(third))
    measure("max, of a tie", third, x => x.max(third))
    measure("plus, exact", exact(0), x => x.plus(exact(1)))
    measure("times, by -1", third, x => x.times(exact(-1)))

    // These lose a few digits on every pass, with no warning.
    near = exact(100).plus(third)
    measure("minus, losing digits", third, _ => near.minus(exact(100), "change"))
    measure("regain and lose", third, x => x.plus(exact(100), "up").minus(exact(100), "down"))

    // This has lost digits in 12 places and regained them, so each new loss has those to drop.
    var worn = third
    for n in 1..=12 {
      worn = worn.minus(exact(F64.from_decimal(3, -n)), "step {n}")
    }

    healed = worn.plus(near)
    measure("minus, after 12", third, _ => healed.minus(exact(100), "change"))
  }
}
