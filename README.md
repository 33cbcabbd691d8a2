# doubt

A float replacement that tells you how many of its digits mean anything. A `Number` is eight copies
of a float, and each operation rounds them up or down by random bits that you provide. It prints
only the digits on which they agree, remembers trouble such as a severe cancellation, and notices
when rounding decided a comparison.

Add it with `stet add DIR lab/doubt`, where DIR is this folder. It needs no permissions.

```
import lab/doubt { RandomBits, Seeded, exact, parse }

fn main() {
  with RandomBits = Seeded(42) {
    third = exact(1).over(exact(3))
    Console.print("{third}")  // 0.333333333333333

    gap = third.minus(parse("0.3333333333"), "gap")
    Console.print(gap.sqrt().report())  // 0.00000577350 (severe cancellation in gap)

    sum = parse("0.1").plus(parse("0.2"))
    match sum.greater_than(parse("0.3")).answer() {
      :yes => Console.print("over")
      :no => Console.print("within")
      :unstable => Console.print("too close to call")  // This one is printed.
    }
  }
}
```

demo/main.stet shows more, beside what plain floats give.

| To | Call |
|-|-|
| Provide the bits | `with RandomBits = Seeded(seed)`, or a provider of your own with `next() -> u64` |
| Make a number | `exact(0.5)` takes a float as it is. `parse("0.1")` reads a decimal, and rounds it at random |
| Calculate | `plus`, `minus`, `times`, `over`, `negated`, `abs`, `min`, `max`, `sqrt`, `pow`, `exp`, `ln`, `sin`, `cos`, `atan` |
| Read a number | `"{x}"`, `report()`, `digits()`, `is_noise()`, `warnings()`, `value()`, `copies`, `is_exact` |
| Compare | `less_than`, `at_most`, `equals`, `at_least` and `greater_than` return a `Verdict` |
| Use a verdict | `answer()` is `yes`, `no` or `unstable`. `choose(a, b)` picks for each copy. To branch anyway, ask `majority()`, and mark what comes of it with `x.after(verdict)` |

An operation that can cause trouble takes a label as its last argument. Use labels for places in your
code, and not for passes of a loop, since an operation slows down with each distinct warning that it
carries. NOTES.md says what raises each warning.

## How far to trust it
The count of digits is an estimate. On the problems in tests/accuracy.tests, run 30,000 times or more
each (300 for the long sum), the printed value was off by more than one unit in its last digit in
fewer than one run in 1,000. The worst case is subtracting two close numbers whose copies happen to
have been rounded alike, which prints 15 digits however many were lost. If that's four or more it
still gets a cancellation warning, so when you see one, try a second seed.
Only rounding is measured, and not errors in your data or method.

Six copies are rounded on the toss of a coin, so that even the smallest error shows. Two are
weighted toward the nearer float, so that an error which repeats in a loop can't carry all eight
away together.

Arithmetic takes about 40 ns an operation on a server with AVX-512 (bench/main.stet).

## What's proved
- Every operation's result has all the warnings of its operands, and `warnings()` lists them. That
  goes for `choose` and `after` too, which also pass on the verdict's, except that `choose` leaves
  out a number that no copy chose.
- A comparison is `yes` exactly when it holds for every copy, and `no` exactly when it holds for
  none. It has the warnings of both numbers, and adds its own exactly when the copies disagree.
- Dividing by a number that `is_noise()` always gives a warning. What counts as noise is only tested.
- No index or sum in the package's own code can panic. It has seven explicit panics, in reading and
  writing decimals, for cases that should be impossible.

The compiler checks that an operation has no input but its arguments and `RandomBits`, so the same
bits give the same copies.

## What's only tested
- That an exact result is never perturbed, and that any other result of arithmetic or `parse` goes to
  the float just below or above it. These are compared with exact fractions, on random floats and at
  the edges of the range. The functions from `pow` on are tested on known values, and `pow` also
  against fractions.
- That every copy is within one unit of the last digit printed.
- That a rounding never leaves all the copies equal. That's proved of the plain code that picks the
  copies, and the vector code is tested to give the same ones.
- When the other warnings are raised, and the text of reports.
