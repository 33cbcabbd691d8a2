# Notes

## Rules that must always hold
1. A result that a float can hold exactly is never perturbed, and an exact number's copies are all
   equal and finite.
2. Any other result of arithmetic or `hypot` is rounded to the float just below it or the one just
   above, and never so that all the copies come out equal. Overflow is the exception (see below).
3. The same random bits always give the same copies.
4. A comparison is reported as unstable exactly when its copies disagree, ties or not.
5. A result has all the warnings of the values and comparisons that it's derived from, and no others
   but those of its own operation.
6. No digit is printed that the copies don't agree on, to within one unit in the last place.
7. When `pow`, `exp`, `ln`, `sin`, `cos` or `atan` rounds a result of exact numbers, its distance from
   the float nearest the truth is noise, on every seed.
8. The absolute value of noise is noise, on every seed, unless its copies are all infinite.
9. A finite number in which known noise had a part is exact, is noise or has a warning.
10. A number's losses are each at least 1, and add up to exactly the digits that it has lost, however
    it was made. No place is blamed that had no part in it: each is its source's, its own operation's,
    or a stage name that it was given.
11. Places never change a copy, a count of digits, a warning or a report. However long a calculation
    runs, remembering them doesn't make it ever slower or larger.
12. No copy of a hypotenuse is negative. For the same bits, swapping its sides or changing the sign of
    either changes no copy.
13. Where every copy's true length is between 1e-307 and 1.79e308, a hypotenuse adds no warning.
14. However many times one decimal is read, the `max` of those readings is never firmly greater than
    their `min`.
15. No copy of a maximum with an exact bound is below that bound, and likewise for a minimum.

## Other rules
README.md explains the terms, and gives the rules that aren't here.

### Rounding
- `exact`, `negated`, `abs`, `min`, `max`, `in_stage`, comparisons, `choose` and `after` draw no bits.
- A copy whose nearest float is infinite stays infinite. One that's only just above the largest float
  may be rounded up to infinity. `parse` refuses text of the first kind.
- An exact zero times a finite number, or over one that isn't noise, is exact. Each of its copies has
  the sign that plain floats give, so 1 over an exact zero times noise may be noise, and not an infinity.
- `pow` and `exp` never round a copy across zero.
- When the six functions round a result of exact arguments, the standard library's answer and each
  float next to it in the function's range go to at least one copy. So a result less its nearest float
  has a copy that's zero, and dividing by it warns of `division_by_zero` as well as of noise.
- When they round to a float on one side of the library's answer, the seventh copy takes the one
  farther from zero about five times in six, and the eighth takes the nearer one as often.

### Digits and printing
- Unless it's known noise, a rounded number has n digits if its copies span less than one part in 10^n
  of their size, up to 15. The value that's printed is halfway between the lowest copy and the highest.
- An exact number has 17 digits, and prints in the fewest that read back as it.
- A zero that came from rounded numbers or infinities is noise, even `x.minus(x)`. An infinity or a NaN
  that every copy has prints as itself.
- A number has an exponent if it would otherwise end in zeros that may not be its digits, or if it's
  under 1e-6.

### Known noise
- Known noise is noise in every other rule. Its copies, its `value()` and its votes are those of any
  other number.
- It comes of `abs`, `times`, `min`, `max` or `choose` when every operand has copies of both signs and
  the result doesn't, and of a positive power of such a base likewise. A zero has neither sign. A power
  is positive if every copy of its exponent is above zero. For `min` and `max`, the result here is the
  winner of each pair of copies.
- It also comes of a sine, a cosine or a negative number's power that warns because its argument's
  copies span 1 or more.
- It lasts through `negated`, `abs`, `sqrt`, `after` and a positive power, as either factor, and as a
  dividend.
- It lasts through `plus`, `minus`, `min`, `max` and `choose` if the other number is noise or an exact
  zero, unless no copy chose it.
- It comes of `hypot` when one side is known noise or has copies of both signs, and the other is noise
  or an exact zero. It also lasts through any `hypot` whose result has no warning.
- No other result is known noise, and nor is one that's exact, or one infinity or NaN in every copy.

### Comparisons, minimums and maximums
- `majority()` gives a tie to the first copy.
- `choose` has its comparison's label if that's unstable, and otherwise has none.
- A copy that ties in `min` or `max` has chosen both numbers.
- In a close call of `max`, the number whose lowest copy is greater (or else the first) keeps every copy
  that's so low, and the rest take the winner of their pair. But the first of the highest winners always
  stands, and if that leaves no low copy, the next copy (after the last, the first) becomes one. `min`
  mirrors this.

### Warnings
A warning is listed once for each kind and label. Besides `unstable_comparison` (rule 4), the kinds are:
- `cancellation`: an inexact sum or difference of two numbers that aren't noise has a copy under
  1/10,000 of its first term's, or has one under a tenth of it and is noise.
- `division_by_noise`, `product_of_noise`: the divisor is noise, or both factors are.
- `function_of_noise`: noise is the argument of `sqrt` or `ln`, or the base of `pow`. Or the copies of
  an angle for `sin` or `cos` span 1 or more, or those of a negative number's exponent do.
- `overflow`, `division_by_zero`: finite operands give an infinite copy. It's the second if an operand
  is zero, so that includes `ln` of zero.
- `underflow`: a copy is rounded to less than the smallest normal float.
- `undefined`: a copy is NaN, and its operands weren't.
- `hidden_noise`: an operand is known noise, the result isn't, and it would otherwise have no warning at
  all. That goes for a verdict too, and for an exact result, but not for a number that `choose` passed
  over in every copy.

### Places
- A rounded number with n digits has lost 15 - n, from the 15th backward. Noise has lost all 15. An
  exact number has lost none, and nor has an infinity or a NaN that every copy has.
- The source is the only operand, if there's one. `parse` has none, and a verdict is never one. Of two
  operands, the first of these rules that separates them decides:
  1. In `min`, `max` or `choose`, a number that no copy chose isn't the source.
  2. In those, `plus`, `minus` and `hypot`, it's the one whose copies span more, unless a copy of either
     isn't finite. A span is rounded to a float's precision, but never overflows.
  3. It's the one that has lost more digits.
  4. It's the first, which for `choose` is the number for yes.
- A digit that's lost in an operation with no label has the empty place.
- Of equal counts in `losses()`, the place that holds the digit nearest the 15th comes first.
- `explanation()` is the report. If there are losses, `; digits lost: ` follows, and then the losses,
  joined by `, `. Each reads like `5 in gap`, or `5 unlabeled` for the empty place.
