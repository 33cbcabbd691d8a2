# Reviews

## 2027-01-08, of 16c0582
One bug was found, and none in how `hypot` rounds or warns.

### Bug: the tent map prints 15 wrong digits, with no warning, on every seed
```
var x = parse("0.1")
for _ in 0..60 { x = exact(1).minus(exact(2).times(x.abs()), "fold") }
Console.print(x.explanation())
```
- **The right answer** is `noise`, or at least a warning. The true values are 0.8, -0.6, and then -0.2
  and 0.6 in turn, so the last is 0.6. Each pass doubles the error, so no digit can survive 60.
- **It printed** `-1.00000000000000`, with no warning and no losses, on all of 10,000 seeds. Even the sign
  is wrong, and `x.greater_than(exact(0))` is a firm `no`. On seed 1, it rightly prints noise after 49
  to 55 passes, and has all 15 digits again after 56.
- Likewise, 60 passes of `x.times(exact(2)).minus(exact(1)).abs()` print `1.00000000000000` from 1/3,
  which that step should leave at 1/3. So they do from 0.1, 0.3, 0.123 and the root of 0.5.

This obeys the rule for known noise in NOTES.md, so a mend needs a change of rule. It's listed as a bug
because nothing tells the user. In README.md's table of that limit, every example has a warning.

### Named gaps, for the owner to decide
Each was tried, and each could mislead a user. As in README.md, `d` is the floats 0.1 + 0.2 - 0.1 - 0.2,
whose truth is 0, and `size` is `d.abs()`.

**With no warning**

| Calculation | Truth | Gives | Seeds |
|-|-|-|-|
| From 1, 20,000 passes of `x.times(exact(0.00012).exp()).over(exact(0.00036).exp())`, whose two results get one loading | 0.00822974704902 | `0.00822974704904` or `0.008229747049039` | All of 100 |
| `parse("0.1").greater_than(parse("0.09999999999999999999"))` | yes | `no` | 1 in 10 |
| `exact(100).hypot(exact(3)).minus(exact(100).hypot(exact(9)))` | -0.359193300232202 | `-0.359193300232207` | 1 in 190 |
| `parse("100.37").minus(parse("100.21"))` | 0.16 | `0.159999999999997` | 1 in 290 |

**With a warning, on all of 2,000 seeds or more.** README.md's limits don't mention the first five,
though NOTES.md allows them.

| Calculation | Truth | Gives |
|-|-|-|
| `size.sin()` or `size.atan()` | 0 | `2.77555756156289e-17` |
| `size.times(exact(1e17)).exp()` | 1 | `16.0475720110567` |
| `size.ln()` | -Infinity | `-38.1230949307970` |
| `size.greater_than(exact(1e-20))` | no | `yes` |
| `exact(1e308).over(exact(1e308).times(exact(10))).plus(exact(1))` | 1.1 | `1.00000000000000` |
| `exact(40).exp().cos().max(exact(0))` | 0.318 | `0`, and `is_exact` |
| `d.hypot(exact(1e-12))`, so the other side needn't be tiny | 1e-12 | `1.00000000038519e-12` |
| `size.plus(exact(1e-10))` | 1e-10 | `1.00000027755576e-10` |
| 40 steps of Muller's recurrence from 2 and -4, which divides by noise | About 6 | `100.000000000000` |

Distinct labels cost quadratic time, as README.md warns: a sum of 16,000 terms, each with its own
warning, took 1.8 s.

### What else was tried
All of it went through a caller that isn't committed, and was compared with mpmath or exact fractions.
- About 400,000 single operations (arithmetic, `hypot` and the six functions) on ordinary, subnormal and
  huge floats, powers of two, Pythagorean triples, and lengths at the ends of the range. Exactness, the
  copies' enclosing the truth, overflow, underflow and the printed digits were all right.
- 24,000 drawn calculations, on 12 seeds each. Of 3.5 million values, 80 were wrong: off by over two
  units in the last digit, or called exact and not true. The three calculations that were wrong on
  three seeds or more all took the sine or cosine of a lost angle, and warned.
- The hypotenuse ticket's seven cases on 20,000 seeds, and norms of 100,000 equal terms.
- The logistic map, x·x - 2, and 60 roots followed by 60 squarings. None printed a wrong digit.
- Odd decimals: five million digits, a million zeros, huge and padded exponents, and the range's ends.
