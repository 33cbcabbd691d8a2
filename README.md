# doubt

A float replacement that tells you how many of its digits mean anything. A `Number` is eight copies
of a float, and each operation rounds them up or down by random bits that you provide. It prints
only the digits on which they agree, remembers trouble such as a severe cancellation, notices when
rounding decided a comparison, and says where its digits were lost.

Add it with `stet add DIR lab/doubt`, where DIR is this folder. It needs no permissions.

```
import lab/doubt { RandomBits, Seeded, exact, parse }

fn main() {
  with RandomBits = Seeded(42) {
    third = exact(1).over(exact(3))
    Console.print("{third}")  // 0.333333333333333

    gap = third.minus(parse("0.3333333333"), "gap")
    Console.print(gap.sqrt().report())  // 0.00000577350 (severe cancellation in gap)

    sum = parse("0.1").plus(parse("0.2"))
    match sum.greater_than(parse("0.3")).answer() {
      :yes => Console.print("over")
      :no => Console.print("within")
      :unstable => Console.print("too close to call")  // This one is printed.
    }
  }
}
```

demo/main.stet shows more, beside what plain floats give.

| To | Call |
|-|-|
| Provide the bits | `with RandomBits = Seeded(seed)`, or a provider of your own with `next() -> u64` |
| Make a number | `exact(0.5)` takes a float as it is. `parse("0.1")` reads a decimal, and rounds it at random |
| Calculate | `plus`, `minus`, `times`, `over`, `negated`, `abs`, `min`, `max`, `sqrt`, `hypot`, `pow`, `exp`, `ln`, `sin`, `cos`, `atan` |
| Read a number | `"{x}"`, `report()`, `digits()`, `is_noise()`, `warnings()`, `value()`, `copies`, `is_exact` |
| Find where digits were lost | `explanation()`, or `losses()` for a list of `Loss { place, count }`. `in_stage(name)` names the losses that have no label |
| Compare | `less_than`, `at_most`, `equals`, `at_least` and `greater_than` return a `Verdict` |
| Use a verdict | `answer()` is `yes`, `no` or `unstable`. `choose(a, b)` picks for each copy. To branch anyway, ask `majority()`, and mark what comes of it with `x.after(verdict)` |

An operation that can cause trouble takes a label as its last argument. Use labels for places in your
code, and not for passes of a loop, since an operation slows down with each distinct warning that it
carries. NOTES.md says what raises each warning.

`a.hypot(b)` is the hypotenuse, or the square root of a·a + b·b, rounded once. Written out, that
formula overflows for the sides 1e200 and 2e200, and gives noise for 1e-200 and 2e-200. `hypot` gives
`2.23606797749979e200` and `2.23606797749979e-200`, and adds no warning unless the length itself is out
of range.

## Where the digits were lost
Warnings don't say which line to rewrite: a result can have one and be right, or lose many digits with
none. So a number also remembers a *place* for each of the 15 digits that it has lost, which is the
label of the operation that lost it. Digits that come back forget their places. Instead of labeling
every operation, name a stage afterward with `in_stage`.

Here the textbook formula for the small root of x^2 - 10000x + 1 leaves only eight digits:

```
b = exact(10000)
root = b.times(b).minus(exact(4)).sqrt().in_stage("discriminant")
textbook = b.minus(root).over(exact(2)).in_stage("formula")
Console.print(textbook.explanation())
// 0.00010000000 (severe cancellation); digits lost: 7 in formula
```

Both lines subtract, but the discriminant lost nothing. So rewrite the formula without its subtraction:

```
repaired = exact(2).over(b.plus(root)).in_stage("formula")
Console.print(repaired.explanation())  // 0.000100000001000000
```

Places are a guide, with two limits:
- **Where both operands brought error, only one is blamed.** A result inherits places from one operand,
  its *source*. That's mostly the one whose copies span more for a sum or a hypotenuse, and the one
  with fewer digits for a product (NOTES.md has the rule). A number with `5 in left` plus an equal one
  with `5 in right` has just `5 in left`, so look again after each repair.
- **A place can be charged one digit for a slight loss** that happened to cross a boundary.
  `parse("100.15").minus(exact(100), "change").minus(exact(0.01), "fee")` has `2 in change, 1 in fee`,
  though the fee made the relative error only 7% larger.

## How far to trust it
The count of digits is an estimate. On the problems in tests/accuracy.tests, run 30,000 times or more
each (300 for the long sum), the printed value was off by more than one unit in its last digit in
fewer than one run in 1,000. Only rounding is measured, and not errors in your data or method.

**Copies can coincide by chance,** and then 15 digits are printed however many were lost. It happens
when two close numbers that were rounded alike are subtracted. These rates are from a million seeds:

| Calculation | Truth | On a rare seed, prints | Rate |
|-|-|-|-|
| `parse("100.37").minus(parse("100.21"))` | 0.16 | `0.159999999999997`, with no warning | 1 in 280 |
| The same, where each is the maximum of ten readings | 0.16 | `0.159999999999997`, with no warning | 1 in 130 |
| `exact(1.002).exp().minus(exact(1).exp())` | 0.00544200384676370 | `0.00544200384676374`, with no warning | 1 in 250 |

For other pairs of exponentials, the rate is from about 1 in 160 to 1 in 2,400.

A subtraction gets a cancellation warning if a copy of it is under 1/10,000 of its first term's in size,
unless it's exact or a term was already noise. That isn't a count of digits: `parse("1000.11")` minus
1000 loses four, and doesn't warn. So try a second seed when you see that warning, or when the last
digits matter.

**Known noise plus a far smaller number can still print wrong digits,** on every seed. Add the floats
0.1 and 0.2, take both away again, and every copy of the result `d` is 2.8e-17 or -2.8e-17. Those of
`size = d.abs()` all agree, so that number remembers that it's noise. So does the sine or cosine of an
angle whose copies span a radian. Such *known noise* stays noise when it's scaled, rooted or added to
other noise, by the rule in NOTES.md. But its sum, `min`, `max` or choice with a nonzero number that
has digits is judged by the copies again, so a larger number can get wrong digits too. So can the
cosine of noise that spans less than a radian, and a hypotenuse of noise and a nonzero side that has
digits. Known noise also ends at `exp`, `ln`, `sin`, `cos`, `atan` and a negative power. These keep their
warnings, and print:

| Calculation | Truth | Prints |
|-|-|-|
| `size.plus(exact(1e-40))` | 1e-40 | `2.77555756156289e-17` |
| `size.plus(exact(1e-10))` | 1e-10 | `1.00000027755576e-10` |
| `size.min(exact(1))` | 0 | `2.77555756156289e-17` |
| `d.hypot(exact(1e-40))` | 1e-40 | `2.77555756156289e-17` |
| `parse("1e80").sin().plus(exact(1))` | 0.943 | `1.9` |
| `d.times(exact(9007199254740992)).cos()` | 1 | `0.968912421710645` |
| `size.sin()` or `size.atan()` | 0 | `2.77555756156289e-17` |
| `size.ln()` | -Infinity | `-38.1230949307970` |
| `size.times(exact(1e17)).exp()` | 1 | `16.0475720110567` |
| `d.pow(exact(-2))` | Infinite | `1.29807421463371e33` |

**Beside a warning, even a firm answer or an exact number can be wrong.** Noise still votes by its
copies, which may all be on one side of the truth, and a number over an overflow counts as zero:

| Calculation | Truth | Gives |
|-|-|-|
| `size.greater_than(exact(1e-20))` | no | `yes` |
| `exact(0).max(exact(40).exp().cos())` | 0.318 | `0`, which `is_exact` |
| `exact(1e308).over(exact(1e308).times(exact(10))).plus(exact(1))` | 1.1 | `1.00000000000000` |

**A fold can lose every digit with no severe cancellation.** From the decimal 0.1, replace x by
1 - 2|x|. Each pass doubles the error, and after 55 every copy is 1 or -1, so |x| is known noise. Any
result or verdict that stops showing known noise gets the warning `hidden_noise`, if it has no other. So
60 passes report `-1.00000000000000 (hidden noise)`, for 0.6: the warning doesn't mend the digits. Noise
that never becomes known can still vanish unseen. The cosine of a quarter of that 55th x prints
`0.968912421710645` for 0.999, with no warning, on every seed. And since `hypot` may not warn, its
length stays noise if a side is known noise and neither has a warning, however long the other is.

**A close comparison can be firm by chance,** and far more often than copies coincide, since copies
that tie vote with one side. `parse("0.1").greater_than(parse("0.09999999999999999999"))` is `no`,
with no warning, on 1 seed in 10. Where a close call matters, also ask if the difference `is_noise()`.

**A running extreme picks out the luckiest roundings.** A maximum's copies span from the greater of
its numbers' lowest copies to the greater of their highest, so any number of readings of one decimal
keep the doubt of one. But results of several roundings vary. Of 51 results of
`parse("100.37").times(parse("1.8")).plus(exact(32))`, the maximum is firmly greater than the minimum on
about 1 seed in 4. Their difference is nearly always noise, so ask that.

**In a close call, a maximum or minimum doesn't follow every copy.** To keep its doubt, it leaves some
copies at the loser's value. So `a.max(b).at_least(b)` can be `unstable`, and `d.max(d.negated())` has
a negative copy, where `d.abs()` and `d.max(exact(0))` have none. It can also have just the copies of
the number that's truly the smaller. If `a` and `b` are the decimals 1000.11 and 1000.110000000000006,
each less 1000, then `a.max(b).over(a)` prints `1.00000000000000` for 1.00000000000005, with no warning,
on 2 seeds in 3.

**Digits that follow a division by noise may all be wrong,** on any seed, since the true divisor may
be far nearer to zero than any copy is. Don't trust a number that has that warning.

Six copies are rounded on the toss of a coin, so that even the smallest error shows. Two are
weighted toward the nearer float, so that an error which repeats in a loop can't carry all eight
away together. `pow`, `exp`, `ln`, `sin`, `cos` and `atan` don't know which float is nearer, so they
toss for seven copies, and leave one at the standard library's answer. Their coins are loaded, some up
and some down, so that the copies drift apart if a loop repeats the library's error. For six, the
loading is one of 61, which the answer picks. The other two always lean away from zero and toward it,
so they part even if a function is fed its own result. A long loop may lose a good digit or two to that.

**The drifts of two functions' results can cancel** in a difference or a ratio, if they get the same
loading or their values keep moving. A long loop of those may print wrong last digits, with no warning.
From 1, 20,000 passes of `x.times(exact(0.00012).exp()).over(exact(0.00036).exp())` print
`0.00822974704904` or `0.008229747049039`, for 0.00822974704902.

Arithmetic takes about 65 ns an operation on a server with AVX-512 (bench/main.stet). About a third of
that is for places, however long the calculation has run. `hypot` isn't vector code, and takes about
540 ns, where the written-out formula takes 190.

## What's proved
These hold for any operands and any bits. "Arithmetic" is `plus`, `minus`, `times`, `over` and
`sqrt`, and "the six functions" are `pow`, `exp`, `ln`, `sin`, `cos` and `atan`. An "exact number" is one
whose `is_exact` is true.

Two gaps run through these rules:
- **Noticing that a result needs rounding is only tested,** for arithmetic, `parse`, `hypot` and `pow`.
  The proofs would allow such a result to be marked `is_exact`.
- **What's printed is only tested.** The proofs are about `copies`, `digits()`, `warnings()` and the
  like, and none says that a rounded number's digits are the true ones.

**Exact results**
- An exact number's copies are all equal and finite, however it was made. `value()` returns that
  value, and it's never noise.
- `plus` and `minus` leave each copy alone whose result is exact, even while they round the others.
- `times`, `over` and `sqrt` leave a result alone if it's exact in every copy. That proof covers
  operands from 1e-120 to 1e120 in size, and zero except under a root.
- In both cases, if the operands were exact numbers then so is the result.
- `exp`, `sin`, `cos` and `atan` give an exact result for an exact 0, and `ln` does for an exact 1.
  They give one for nothing else.
- If an operand of arithmetic or the six functions isn't exact, nor is the result. The exceptions are
  an exact zero times a number, over one that isn't noise, or to a power as in the next rule.
- An exact zero to a positive power that has a digit is an exact zero. That proof takes the standard
  library's answer to be finite, which is only tested.
- `min` and `max` are exact just when both numbers are, or an exact one beats every copy of the other.

For arithmetic, these claims call a result exact if it's finite and undoing the operation leaves no
remainder (src/rules.stet). That this means what it should is tested against fractions.

**Which copies you get**
- Each copy from arithmetic or `parse` is what plain floats give, or a float next to that. If the
  operands are exact and plain floats give a finite result, its copies differ unless it's marked
  `is_exact`.
- For finite arguments, each copy from the six functions is the standard library's answer for that
  copy's own arguments, or a float next to it. The answer is first held to the function's range, such
  as -1 to 1. This leaves out the exact results above, and any power that `pow` takes for exact.
- When one of the six functions rounds a finite answer for exact, nonzero arguments, at least one copy
  is the library's answer, and at least one isn't.
- `exact` gives eight of its float, and `negated` and `abs` change only each copy's sign. `choose`
  follows each copy's vote, and `after` changes no copy.
- `max` gives the greater of each pair of copies, or NaN if either is, except in a close call: where
  neither number wins in every copy, has a NaN, or has copies that are all equal. There each copy is
  still one of either number's. Unless there's a NaN, its lowest copy is the greater of their lowest,
  and its highest the greater of their highest. No copy is below an exact bound. `min` mirrors all this.
- However many times a loop reads one decimal, its running maximum is never firmly greater than its
  running minimum.
- Arithmetic, the six functions and a `parse` that succeeds each draw one word of bits, and a `parse`
  that fails draws none.

**Warnings and comparisons**
- Every operation's result has all the warnings of its operands, and `warnings()` lists them. That
  goes for `choose` and `after` too, which also pass on the verdict's, except that `choose` leaves
  out a number that no copy chose. Any other warning has the operation's label. `negated` and `after`
  add none, and `abs`, `min`, `max` and `choose` add none but `hidden_noise`.
- If an operand is known noise, the result is known noise too, or has a warning. For `choose`, that's an
  operand that some copy chose. Without such an operand, no result adds `hidden_noise`.
- A comparison is `yes` exactly when it holds for every copy, and `no` exactly when it holds for
  none. It has the warnings of both numbers, and adds `unstable_comparison` exactly when the copies
  disagree. Otherwise it adds `hidden_noise` just if either is known noise and neither has a warning.
- A number that `is_noise()` always gives a warning as a divisor, as both factors, under `sqrt` or
  `ln`, or as the base of `pow`. Which rounded numbers are noise is only tested.
- A rounded number has no digits unless its copies are all positive or all negative.

**Noise**
- If every operand has copies of both signs, the result of `abs`, `times`, `min`, `max` or `choose`
  has no digits. Nor has a power of such a number whose exponent is above zero in every copy.
- The size of noise is noise, unless its copies are all infinite.
- A sine or cosine that adds the warning "function of noise" has no digits. That an angle whose copies
  span a radian gets that warning is only tested.
- Noise has no digits, and an infinity or a NaN that every copy has is never noise.

**Losses**
- A number's losses are each at least 1, and add up to exactly the digits that it has lost, however it
  was made. Each is for the place of some lost digit, no place is listed twice, and the largest count
  comes first.
- A result takes places from just one of its operands. A lost digit which that operand had lost too
  keeps its place, and any other has the operation's label, or an unstable comparison's for `choose`.
  For `choose`, some copy chose that operand. The rest of the rule that picks it is only tested.
- `in_stage` gives its name to just the lost digits that had no place, and changes no copy, count of
  digits or warning.
- A number keeps at most 15 labels for its places.

**Hypotenuses**
- For the same bits, swapping the sides of `hypot` or changing the sign of either changes no copy. It
  draws one word of bits, and is only exact if both sides are.
- A copy is NaN just if either side's is. Otherwise it's positive infinity if either side's is
  infinite, and the size of the other side's if one is zero.
- It adds `overflow` only if finite sides gave an infinite copy, `underflow` only if a copy of the length
  is under the smallest normal float, `hidden_noise` only if the length is infinite or NaN, and no
  other warning. That it warns of its range when it should is only tested.
- It has no digits if one side has copies of both signs, and the other is noise or an exact zero.

For finite, nonzero sides, the length's value is only tested. That includes its never being negative,
and its not overflowing or underflowing just because the squares would.

No index or sum in the package's own code can panic. It has seven explicit panics, in reading and
writing decimals, for cases that should be impossible. The compiler checks that an operation has no
input but its arguments and `RandomBits`, so the same bits give the same copies.

## What's only tested
- The rest of the rule on exact results: a product, quotient or root outside that range or with only
  some copies exact, which powers and decimals are exact, and the value of an exact power.
- That an inexact result of arithmetic or `parse` is seen to be inexact, that its copies go to the
  floats on either side of the truth, and that they don't merge when the operands were rounded too.
  Arithmetic is compared with exact fractions copy by copy, on random floats and at the edges of the
  range, with copies that are equal and copies that differ. The vector code is also tested to give
  the same copies as the plain code.
- That `hypot` leaves an exact length alone, and rounds any other to the floats on either side of it,
  so that its copies differ. So it's only tested that no copy is negative, and that a true length from
  1e-307 to 1.79e308 adds no warning. It's compared with exact fractions copy by copy, on random sides,
  Pythagorean triples and near misses, and at the edges of the range.
- That the six functions' copies enclose the truth and include the float nearest to it, so that the
  size of their error is noise. That rests on the standard library's being less than one float from
  the truth, which it documents for all but `atan`. All six are compared with power series on big
  integers, which don't use the library's versions.
- That a loop which repeats one of the six functions on one argument prints only true digits, as does
  one that feeds `sin`, `atan` or `pow` its own result. With two results it may not, as
  "How far to trust it" says.
- Just which results are known noise, on drawn calculations.
- Which operand is the source, each place's own count and the order of equal counts, against a plain
  model on drawn calculations. And the text of explanations, and the examples of places above.
- Which copies keep the loser's value in a close call, and that the range of a long run is right.
- That drawn calculations give the copies, digits and reports that were recorded for them.
- How many digits a number has, and that every copy is within one unit of the last digit printed.
- That arithmetic's weighted copies are right on average, the table of rates above (on 100,000 seeds),
  and an example of each limit in bold that follows it.
- When the other warnings are raised, that those for noise are raised only for noise, and the text of
  reports.
