# doubt

A long calculation prints sixteen digits, whether or not they mean anything. This package estimates
how many of them do. Its `Number` replaces a float with eight *copies* of one, which each operation
rounds up or down by random bits that you provide. A number prints only the digits on which its copies
agree, warns of trouble in its history, and says where its other digits were lost. It measures only
rounding, and not errors in your data or your method.

## How to use it
Add the package with `stet add DIR lab/doubt`, where DIR is this folder. It needs no permissions.

```stet
import lab/doubt { RandomBits, Seeded, exact, parse }

fn main() {
  with RandomBits = Seeded(42) {
    third = exact(1).over(exact(3))
    Console.print("{third}")  // 0.333333333333333

    gap = third.minus(parse("0.3333333333"), "gap")
    Console.print(gap.sqrt().report())  // 0.00000577350 (severe cancellation in gap)

    sum = parse("0.1").plus(parse("0.2"))
    match sum.greater_than(parse("0.3")).answer() {
      :yes => Console.print("over")
      :no => Console.print("within")
      :unstable => Console.print("too close to call")  // This one is printed.
    }
  }
}
```

The 42 is the *seed* of the random bits, and the same seed always gives the same results. The text
`"gap"` is a *label*, which any operation that rounds or compares can take as its last argument.

A *warning* names a kind of trouble and the label of the operation that met it, and passes to every
result that follows. This one is for a *severe cancellation*, in which two close numbers lose their
leading digits in a subtraction. Each distinct warning slows later operations, so label the lines of
your code, and not the passes of a loop.

A number is *exact* if it's finite and no rounding has had a part in it. It's *noise*, and prints as
`noise`, if rounding has left it no digits. A comparison is *firm* if all the copies give one answer,
and *unstable* if they don't.

| To | Call |
|-|-|
| Provide the bits | `with RandomBits = Seeded(seed)`, or a provider of your own with `next() -> u64` |
| Make a number | `exact(0.5)` takes a float at its binary value. `parse("0.1")` reads a decimal, and rounds it at random if no float holds it |
| Do arithmetic | `plus`, `minus`, `times`, `over`, `sqrt` |
| Use the six functions | `pow`, `exp`, `ln`, `sin`, `cos`, `atan` |
| Find a hypotenuse | `a.hypot(b)` is the root of a·a + b·b, rounded once. It works for sides such as 1e200 and 1e-200, whose squares are out of range |
| Work without rounding | `negated`, `abs`, `min`, `max` |
| Read a number | `"{x}"` gives its digits, and `report()` adds its warnings. There are also `digits()`, `is_noise()`, `warnings()`, `value()`, `copies` and `is_exact` |
| Compare | `less_than`, `at_most`, `equals`, `at_least` and `greater_than` return a `Verdict`, whose `answer()` is `yes`, `no` or `unstable` |
| Act on a verdict | `choose(a, b)` picks for each copy. To branch, ask `majority()`. The package can't see your `if`, so give the verdict's warnings to what comes of it with `x.after(verdict)` |

demo/main.stet shows more calculations, beside what plain floats give. Arithmetic takes about 65 ns an
operation on a server with AVX-512 (bench/main.stet). `hypot` takes about 540 ns, where its written-out
formula takes 190.

## Finding where digits were lost
A result can have a warning and be right, or lose many digits with none. So a rounded number, which
has up to 15 digits, remembers a *place* for each one that it has lost. That's the label of the
operation that lost it, and it's forgotten if the digit comes back. `explanation()` prints the places,
and `losses()` lists them. Instead of labeling every operation, you can name the unlabeled losses
afterward with `in_stage`.

This program finds the small root of x^2 - 10000x + 1. Both of its stages subtract, but only the
formula loses digits, so that's the one to rewrite.

```stet
import lab/doubt { RandomBits, Seeded, exact }

fn main() {
  with RandomBits = Seeded(42) {
    b = exact(10000)
    root = b.times(b).minus(exact(4)).sqrt().in_stage("discriminant")
    textbook = b.minus(root).over(exact(2)).in_stage("formula")
    Console.print(textbook.explanation())
    // 0.00010000000 (severe cancellation); digits lost: 7 in formula

    repaired = exact(2).over(b.plus(root)).in_stage("formula")
    Console.print(repaired.explanation())  // 0.000100000001000000
  }
}
```

## How far to trust it
The count of digits is an estimate. On the problems in tests/accuracy.tests, run 30,000 times or more
each (300 for the long sum), fewer than one result in 1,000 was off by more than a unit in its last
digit. To guard against the exceptions:

- **Try a second seed** when the last digits or a close comparison matter, or when you see a severe
  cancellation. Believe only what the runs agree on. That catches bad luck, but not the limits below
  that hold on most seeds.
- **Don't trust the digits** of a result that warns of division by noise, noise times noise, a function
  of noise, hidden noise, an unstable comparison, an overflow, division by zero or an undefined result.
- **After a severe cancellation or an underflow, ask if that step's result `is_noise()`.** If it still
  has digits, the later ones are usually right. If it's noise, they can be wrong on every seed.
- **Before you rely on a close comparison,** ask if the difference of its numbers `is_noise()`.

### Wrong answers that may have no warning
**Copies can coincide by chance,** and then 15 digits are printed however many were lost. That happens
when two numbers' roundings offset each other in every copy, whether in a difference, a sum or a
product. These rates are from a million seeds:

| Calculation | Truth | On a rare seed, prints | Rate |
|-|-|-|-|
| `parse("100.37").minus(parse("100.21"))` | 0.16 | `0.159999999999997`, with no warning | 1 in 280 |
| The same, where each is the maximum of ten readings | 0.16 | `0.159999999999997`, with no warning | 1 in 130 |
| `exact(1.002).exp().minus(exact(1).exp())` | 0.00544200384676370 | `0.00544200384676374`, with no warning | 1 in 250 |
| Read the decimal 1.00001 twice, take 1 from each, and multiply | 1e-10 | `9.99999999990898e-11`, with a severe cancellation | 1 in 360 |

For other pairs of exponentials, the rate is from about 1 in 160 to 1 in 2,400. The warning for a
cancellation doesn't cover these, since it mostly goes by size: a copy has to fall under 1/10,000 of the
first term's. So `parse("1000.11")` minus 1000 loses four digits, and doesn't warn.

**A close comparison can be firm by chance,** since copies that tie vote with one side.
`parse("0.1").greater_than(parse("0.09999999999999999999"))` is `no` on 1 seed in 10.

**A running maximum or minimum picks out the luckiest roundings.** Under `max` and `min`, many readings
of one decimal keep the doubt of one. But results of several roundings vary. Of 51 results of
`parse("100.37").times(parse("1.8")).plus(exact(32))`, the maximum is firmly greater than the minimum on
about 1 seed in 4, though their difference is nearly always noise.

**In a close call, `max` and `min` don't follow every copy.** A *close call* is one where neither number
wins in every copy, has a NaN, or has copies that are all equal. To keep its doubt, the result leaves
some copies at the loser's value. So `a.max(b).at_least(b)` can be `unstable`, and `x.max(x.negated())`
can have a negative copy, where `x.abs()` and `x.max(exact(0))` can't. A maximum can even have just the
copies of the number that's truly smaller. If `a` and `b` are the decimals 1000.11 and
1000.110000000000006, each less 1000, then `a.max(b).over(a)` prints `1.00000000000000` for
1.00000000000005, on 2 seeds in 3.

**A cosine can give digits to noise** whose copies differ only in sign, and by less than a radian. Start
from the decimal 0.1, and keep replacing x by 1 - 2|x|. This *tent map* doubles its error on each pass,
with no severe cancellation, and after 55 passes every copy is 1 or -1. The cosine of a quarter of that
prints `0.968912421710645` for 0.999, on every seed.

**A long loop of two functions can print wrong last digits.** The six functions don't know which way the
standard library's answer is off. So they make the copies drift apart, in case a loop repeats that
error. In a difference or a ratio, two results' drifts can cancel, if they happen to be alike or their
values keep moving. From 1, 20,000 passes of `x.times(exact(0.00012).exp()).over(exact(0.00036).exp())`
print `0.00822974704904` or `0.008229747049039`, for 0.00822974704902.

### Wrong answers that have a warning
**Digits that follow a division by noise may all be wrong,** on any seed, since the true divisor may be
far nearer to zero than any copy is.

**A running maximum kept by `choose` loses its doubt,** unlike one kept by `max`, since each copy keeps
its own highest rounding. Read the decimal 100.37 51 times, and let each `reading.greater_than(kept)`
choose between the two. On every seed, the result minus 100 reports
`0.370000000000005 (unstable comparison)`, for 0.37.

**Noise can come back as wrong digits,** on every seed. Add the floats 0.1 and 0.2, and take both away
again. The result `d` has a severe cancellation, and each of its copies is 2.8e-17 or -2.8e-17. The
copies of `size = d.abs()` all agree, so that number has to remember that it's noise. So does the sine
or cosine of an angle whose copies span a radian.

Such *known noise* stays noise when it's scaled, rooted or added to other noise. But it's judged by its
copies again in `exp`, `ln`, `sin`, `cos`, `atan` or a negative power. The same goes for a sum,
hypotenuse, `min`, `max` or choice with a nonzero number that has digits.

| Calculation | Truth | Prints |
|-|-|-|
| `size.plus(exact(1e-40))` | 1e-40 | `2.77555756156289e-17` |
| `size.plus(exact(1e-10))` | 1e-10 | `1.00000027755576e-10` |
| `size.min(exact(1))` | 0 | `2.77555756156289e-17` |
| `d.hypot(exact(1e-40))` | 1e-40 | `2.77555756156289e-17` |
| `parse("1e80").sin().plus(exact(1))` | 0.943 | `1.9` |
| `d.times(exact(9007199254740992)).cos()` | 1 | `0.968912421710645` |
| `size.sin()` or `size.atan()` | 0 | `2.77555756156289e-17` |
| `size.ln()` | -Infinity | `-38.1230949307970` |
| `size.times(exact(1e17)).exp()` | 1 | `16.0475720110567` |
| `d.pow(exact(-2))` | Infinite | `1.29807421463371e33` |

A result or a verdict that stops showing known noise warns of *hidden noise*, if it has no other
warning. So 60 passes of the tent map report `-1.00000000000000 (hidden noise)`, for 0.6.

**Even a firm answer or an exact number can be wrong.** Noise still votes by its copies, which may all
be on one side of the truth, and a number over an overflow counts as zero.

| Calculation | Truth | Gives |
|-|-|-|
| `size.greater_than(exact(1e-20))` | no | `yes` |
| `exact(0).max(exact(40).exp().cos())` | 0.318 | `0`, which `is_exact` |
| `exact(1e308).over(exact(1e308).times(exact(10))).plus(exact(1))` | 1.1 | `1.00000000000000` |

### Good digits that are withheld
**A hypotenuse of known noise stays noise if it has no warning,** however long the other side is, since
`hypot` never warns of a length that's in range.

**A long loop of a function may lose a good digit or two** to the drift of its copies.

### Places that mislead
**Where both operands brought error, only one is blamed.** A result inherits places from one operand,
its *source*. That's mostly the one whose copies span more for a sum or a hypotenuse, and the one with
fewer digits for a product. A number with `5 in left` plus an equal one with `5 in right` has just
`5 in left`, so look again after each repair.

**A place can be charged one digit for a slight loss** that happened to cross a boundary.
`parse("100.15").minus(exact(100), "change").minus(exact(0.01), "fee")` has `2 in change, 1 in fee`,
though the fee made the relative error only 7% larger.

## What's proved, and what's only tested
Each rule in the lists below is proved for any operands and any bits. NOTES.md has the finer rules,
such as just what raises each warning.

**No proof says that a rounded number's digits are the true ones.** That's only tested, as are how many
digits it has and all printed text. Each kind of wrong answer above has a test, on 100,000 seeds for the
table of rates. Other tests check that a seed still gives the results that were recorded for it.

No index or sum in the package's own code can panic. It has seven explicit panics, in reading and
writing decimals, for cases that should be impossible. The compiler checks that an operation has no
input but its arguments and `RandomBits`.

### Exact results
- An exact number's copies are all equal and finite. `value()` returns that value, and it's never noise.
- `plus` and `minus` leave alone each copy whose result a float holds. `times`, `over` and `sqrt` do so
  if that's true of every copy, for operands from 1e-120 to 1e120 in size, and zero except under a root.
  If the operands were exact, so is such a result.
- `exp`, `sin`, `cos` and `atan` give an exact result for just an exact 0, and `ln` for just an exact 1.
- Arithmetic and the six functions give an exact result only for exact operands. The exceptions are an
  exact zero times a number, over one that isn't noise, or to a positive power that has a digit. That
  power is an exact zero, provided that the standard library's answer is finite.
- `min` and `max` are exact just when both numbers are, or an exact one beats every copy of the other.

It's only tested that arithmetic, `parse`, `hypot` and `pow` notice when a result needs rounding, and
that they leave every other exact result alone. The proofs take a float to hold a result if undoing the
operation leaves no remainder (src/rules.stet), which is tested against exact fractions.

### Which copies you get
- Arithmetic, `hypot`, the six functions and a `parse` that succeeds each draw one word of bits, even for
  an exact result. A `parse` that fails draws none.
- Each copy from arithmetic or `parse` is what plain floats give, or a float next to that. If the
  operands are exact and plain floats give a finite result, its copies differ unless it's marked exact.
- For finite arguments, each copy that the six functions round is the standard library's answer, held to
  the function's range, or a float next to that. If they round a finite answer for exact, nonzero
  arguments, some copy is that answer and some copy isn't.
- `exact` gives eight of its float, and `negated` and `abs` change only each copy's sign. `choose`
  follows each copy's vote, and `after` changes no copy.
- `max` gives the greater of each pair of copies, or NaN if either is, except that in a close call a copy
  may be any of either number's. Unless there's a NaN, its lowest copy is the greater of their lowest,
  and its highest the greater of their highest. No copy is below an exact bound. `min` mirrors all this.
- However many times a loop reads one decimal, its running `max` is never firmly greater than its
  running `min`.

It's only tested that rounded copies fall on either side of the truth, and that they don't merge when
the operands were rounded too. Arithmetic, `parse` and `hypot` are compared with exact fractions, on
random floats and at the edges of their range. The six functions are compared with power series, and
have to include the float nearest the truth. They rely on the standard library's being less than one
float off, which it documents for all but `atan`.

It's also only tested that a long sum or a long loop of one function prints true digits, and which
copies keep the loser's value in a close call. src/copies.stet explains the rounding that such loops
depend on.

### Warnings and comparisons
- Every result has all the warnings of its operands, and `warnings()` lists them. `choose` and `after`
  also pass on the verdict's, but `choose` leaves out a number that no copy chose.
- Any other warning has the operation's label. `negated` and `after` add none, and `abs`, `min`, `max` and
  `choose` add none but hidden noise.
- A comparison is `yes` just when it holds for every copy, and `no` just when it holds for none. It has
  the warnings of both numbers, and warns that it's unstable just when it is. Otherwise it adds hidden
  noise just if either number is known noise and neither has a warning.
- Noise always gives a warning as a divisor, as both factors, under `sqrt` or `ln`, or as the base of
  `pow`.

When the other warnings are raised is only tested, and so is that those for noise come only from noise.

### Noise
- A number is noise just if it has no digits, and isn't an infinity or a NaN that every copy has. A
  rounded number has no digits unless its copies are all positive or all negative.
- If every operand has copies of both signs, the result of `abs`, `times`, `min`, `max` or `choose` has no
  digits. Nor has a power of such a number whose exponent is above zero in every copy.
- The absolute value of noise is noise, unless its copies are all infinite.
- A sine or cosine that adds the warning "function of noise" has no digits.
- If an operand is known noise, the result is known noise too, or has a warning. For `choose`, that's an
  operand that some copy chose. Without such an operand, no result adds hidden noise.

Beyond that, which results are noise or known noise is only tested.

### Losses
- A number's losses are each at least 1, and add up to exactly the digits that it has lost. Each is for
  the place of some lost digit, no place is listed twice, and the largest count comes first.
- A lost digit keeps its place if the result's source had lost it too. Any other has the operation's
  label, or an unstable comparison's for `choose`, whose source is a number that some copy chose.
- `in_stage` gives its name to just the lost digits that had no label, and changes no copy, count of
  digits or warning.
- A number keeps at most 15 labels for its places.

Which operand is the source, each place's own count and the order of equal counts are only tested,
against a plain model.

### Hypotenuses
- For the same bits, swapping the sides or changing the sign of either changes no copy. A length is only
  exact if both sides are.
- A copy is NaN just if either side's is. Otherwise it's positive infinity if either side's is infinite,
  and the size of the other side's if one is zero.
- `hypot` adds an overflow only if finite sides gave an infinite copy, an underflow only if a copy of the
  length is under the smallest normal float, hidden noise only if the length is infinite or NaN, and no
  other warning.
- A length has no digits if one side has copies of both signs, and the other is noise or an exact zero.

For finite, nonzero sides, the length's value is only tested. That includes its never being negative,
and its warning just when the length itself is out of range.
