# Reviews

## 2027-01-08, of 16c0582
One bug was found, and none in how `hypot` rounds or warns.

### Bug: the tent map prints 15 wrong digits, with no warning, on every seed
```
var x = parse("0.1")
for _ in 0..60 { x = exact(1).minus(exact(2).times(x.abs()), "fold") }
Console.print(x.explanation())
```
- **The right answer** is `noise`, or at least a warning. The true values are 0.8, -0.6, and then -0.2
  and 0.6 in turn, so the last is 0.6. Each pass doubles the error, so no digit can survive 60.
- **It printed** `-1.00000000000000`, with no warning and no losses, on all of 10,000 seeds. Even the sign
  is wrong, and `x.greater_than(exact(0))` is a firm `no`. On seed 1, it rightly prints noise after 49
  to 55 passes, and has all 15 digits again after 56.
- Likewise, 60 passes of `x.times(exact(2)).minus(exact(1)).abs()` print `1.00000000000000` from 1/3,
  which that step should leave at 1/3. So they do from 0.1, 0.3, 0.123 and the root of 0.5.

This obeys the rule for known noise in NOTES.md, so a mend needs a change of rule. It's listed as a bug
because nothing tells the user. In README.md's table of that limit, every example has a warning.

### Named gaps, for the owner to decide
Each was tried, and each could mislead a user. As in README.md, `d` is the floats 0.1 + 0.2 - 0.1 - 0.2,
whose truth is 0, and `size` is `d.abs()`.

**With no warning**

| Calculation | Truth | Gives | Seeds |
|-|-|-|-|
| From 1, 20,000 passes of `x.times(exact(0.00012).exp()).over(exact(0.00036).exp())`, whose two results get one loading | 0.00822974704902 | `0.00822974704904` or `0.008229747049039` | All of 100 |
| `parse("0.1").greater_than(parse("0.09999999999999999999"))` | yes | `no` | 1 in 10 |
| `exact(100).hypot(exact(3)).minus(exact(100).hypot(exact(9)))` | -0.359193300232202 | `-0.359193300232207` | 1 in 190 |
| `parse("100.37").minus(parse("100.21"))` | 0.16 | `0.159999999999997` | 1 in 290 |

**With a warning, on all of 2,000 seeds or more.** README.md's limits don't mention the first five,
though NOTES.md allows them.

| Calculation | Truth | Gives |
|-|-|-|
| `size.sin()` or `size.atan()` | 0 | `2.77555756156289e-17` |
| `size.times(exact(1e17)).exp()` | 1 | `16.0475720110567` |
| `size.ln()` | -Infinity | `-38.1230949307970` |
| `size.greater_than(exact(1e-20))` | no | `yes` |
| `exact(1e308).over(exact(1e308).times(exact(10))).plus(exact(1))` | 1.1 | `1.00000000000000` |
| `exact(40).exp().cos().max(exact(0))` | 0.318 | `0`, and `is_exact` |
| `d.hypot(exact(1e-12))`, so the other side needn't be tiny | 1e-12 | `1.00000000038519e-12` |
| `size.plus(exact(1e-10))` | 1e-10 | `1.00000027755576e-10` |
| 40 steps of Muller's recurrence from 2 and -4, which divides by noise | About 6 | `100.000000000000` |

Distinct labels cost quadratic time, as README.md warns: a sum of 16,000 terms, each with its own
warning, took 1.8 s.

### What else was tried
All of it went through a caller that isn't committed, and was compared with mpmath or exact fractions.
- About 400,000 single operations (arithmetic, `hypot` and the six functions) on ordinary, subnormal and
  huge floats, powers of two, Pythagorean triples, and lengths at the ends of the range. Exactness, the
  copies' enclosing the truth, overflow, underflow and the printed digits were all right.
- 24,000 drawn calculations, on 12 seeds each. Of 3.5 million values, 80 were wrong: off by over two
  units in the last digit, or called exact and not true. The three calculations that were wrong on
  three seeds or more all took the sine or cosine of a lost angle, and warned.
- The hypotenuse ticket's seven cases on 20,000 seeds, and norms of 100,000 equal terms.
- The logistic map, x·x - 2, and 60 roots followed by 60 squarings. None printed a wrong digit.
- Odd decimals: five million digits, a million zeros, huge and padded exponents, and the range's ends.

## 2027-01-08, a second review, of 3014587
This looked where the first didn't: at many ties, running extremes, and loops that feed a function its
own result. Two bugs were found.

### Bug 1: the largest of equal readings is firmly greater than the smallest
```
var high = parse("100.37"), low = parse("100.37")
for _ in 0..50 {
  reading = parse("100.37")
  (high, low) = (high.max(reading), low.min(reading))
}
```
Both are truly 100.37. On all of 10,000 seeds:

| Call | The right answer | It gave |
|-|-|-|
| `high.greater_than(low)` | `unstable`, or `no` | `yes`, with no warning |
| `high.equals(low)` | `unstable`, or `yes` | `no`, with no warning |
| `high.minus(exact(100))` | `0.3700000000000`, with 2 digits lost, as for one reading | `0.370000000000005`, with no warning or losses |
| `high.minus(low)` | `noise` | `1.42108547152020e-14 (severe cancellation)`, with no losses |

Rounding alone decided those comparisons, which SPEC.md says the package notices. README.md says that
copies coincide, or a close call is firm, *by chance*, and advises a second seed or asking if the
difference `is_noise()`. Neither helps here. Ten readings are enough on 95% of seeds.

Other running extremes go wrong too, each on all of 10,000 seeds and with no losses:
- **The range of ordinary data.** Parse 1,000 readings drawn from 100.21, 100.22, ... 100.37. Their
  maximum less their minimum is 0.16, and prints `0.160000000000011` with no warning.
- **The worst error of plain floats.** From `exact(0)`, for the floats x from 1 to 1,000, take
  `worst = worst.max(exact(x).sqrt().minus(exact(x.sqrt())).abs())`. The truth is 1.776e-15, so it should
  print that or `noise`. It prints `3.55271367880050e-15 (severe cancellation)`.
- **The largest residual.** Likewise, the maximum of x / 3 · 3 - x is truly 0, and prints
  `1.13686837721616e-13 (severe cancellation)`.

### Bug 2: iterating one function prints a wrong last digit, with no warning
```
var x = exact(1e-7)
for _ in 0..100_000 { x = x.sin() }
```
The right answer is the truth (from mpmath) to within a unit in the last digit printed, or fewer digits.

| Loop | Truth | It printed | Units off | Seeds |
|-|-|-|-|-|
| The one above | 9.99999999833e-8 | `9.99999999828e-8` | 5 | All of 1,000 |
| The same with `atan`, from 9.8e-7 | 9.79999968627e-7 | `9.79999968617e-7` | 10 | 197 of 200 |
| 20,000 of `x.pow(exact(1.000000000001))`, from 0.1 | 0.09999999539442 | `0.09999999539452` | 10 | 153 of 200 |

After the first, `x.less_than(parse("9.99999999831e-8"))` is a firm and wrong `yes`. Of 360 such loops of
`sin` or `atan` from 1e-8 to 1e-6, 114 were over two units off on all of 10 seeds. Those from 1, 0.01,
0.001 and 0.0001 were right.

This is much milder than bug 1, and near a named gap, since README.md doesn't vouch for loops with two
arguments. It's listed because README.md says that the copies drift apart if a loop repeats the library's
error, and the only failure that it describes needs a difference or a ratio. These loops have neither.

### Named gaps, for the owner to decide
`d` and `size` are as above. Each of these held on all of 10,000 seeds.

| Calculation | Truth | Gives |
|-|-|-|
| `d.pow(exact(-2))` | Infinite | `1.29807421463371e33`, with warnings |
| `size.min(exact(1))`, or a firm `yes` that chooses `size` over 1 | 0 | `2.77555756156289e-17`, with a warning |
| `parse("1e80").sin().plus(exact(1))` | 0.943 | `1.9`, with a warning |
| `d.times(exact(9007199254740992)).cos()` | 1 | `0.968912421710645`, with a warning |

README.md says that a subtraction which loses four digits gets a warning. But
`parse("1000.11").minus(exact(1000), "change")` has `digits lost: 4 in change` and no warning. Its digits
are right, and it obeys NOTES.md, whose rule goes by size.

### What else was tried
Nothing more was found, through a caller that imports the package by `stet add` and isn't committed.
- Every text of up to six of the characters `019.eE+-`, about 300,000, and some that aren't ASCII.
- `pow`, `over`, `times` and `min` on each pair of ten values, among them both zeros, infinities and NaN.
- Rump's polynomial, Kahan's sum, an unstable recurrence, the series for exp(-15), and a Hilbert system.
- Loops of a function and its inverse. Sums of the sizes or squares of 10,000 residuals were nearly
  always noise. Sums over finite differences were right, until steps under 1e-13 put some two units off.
- 3,000 drawn calculations gave the same copies and explanations in a development and an optimized build.
