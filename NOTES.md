# Notes

## Open questions about the spec
- **May a hypotenuse warn of hidden noise?** Take known noise that has no warning, and a longer side
  that has digits. Their length used to have digits and no warning, which rule 19 now forbids, while
  rule 16 forbids it to warn. So it stays known noise, which keeps both rules, but can withhold good
  digits that a sum would print beside a warning.

## Rules that must always hold
1. A result that a float can hold exactly is never perturbed.
2. Any other result of arithmetic is rounded to the float just below it or the one just above, and
   never so that all the copies come out equal. Overflow is the exception (see below).
3. The same random bits always give the same copies.
4. A comparison is reported as unstable exactly when its copies disagree, ties or not.
5. A warning is never lost: every value that's derived from a value or a comparison has its warnings.
6. No digit is printed that the copies don't agree on, to within one unit in the last place.
7. When `pow`, `exp`, `ln`, `sin`, `cos` or `atan` rounds a result of exact numbers, its distance from
   the float nearest the truth is noise, on every seed.
8. An exact number's copies are all equal and finite.
9. A result has no warnings but those that it inherits and those of its own operation.
10. The absolute value of noise is noise, on every seed. Copies that are all infinite are the
    exception: their size is one infinity, which is never known noise.
11. A number's losses are each at least 1, and add up to exactly the digits that it has lost, however
    it was made.
12. No place is blamed that had no part in the number: each is its source's, its own operation's, or a
    stage name that it was given.
13. Places never change a copy, a count of digits, a warning or a report.
14. However long a calculation runs, remembering places doesn't make it ever slower or larger.
15. No copy of a hypotenuse is negative. For the same bits, swapping its sides or changing the sign of
    either changes no copy.
16. Where every copy's true length is between 1e-307 and 1.79e308, a hypotenuse adds no warning.
17. However many times one decimal is read, the maximum of those readings is never firmly greater than
    their minimum.
18. No copy of a maximum with an exact bound is below that bound, and likewise for a minimum.
19. A finite number in which known noise had a part is exact, is noise or has a warning.

## Other rules
- A warning has a kind, and the label that the caller gave the operation, if any.
- A float is taken at its binary value. A decimal that no float holds, such as 0.1, has to come in as
  text, which rounds it at random like any other result.
- A package can't see its caller's `if`. So a comparison's warnings reach a value only through
  `choose` or `after`.
- Each operation that may round draws one word of bits, even if its result is exact. `negated`,
  `abs`, `min`, `max`, `in_stage`, comparisons and a `parse` that fails draw none.
- Unless it's known noise, a number has n digits if its copies span less than one part in 10^n of
  their size, up to 15. The value that's printed is halfway between the lowest copy and the highest.
- A finite number that no rounding has touched is exact. It has 17 digits, and prints in the fewest
  that read back as it. An exact zero times a finite number, or over one that isn't noise, is exact.
  Each of its copies has the sign that plain floats give, so 1 over an exact zero times noise may be
  noise, and not an infinity.
- An exact zero to a power that's finite, positive and not noise is an exact zero, with the warnings
  of both numbers.
- A number with no digits is noise, and prints as `noise`. That includes a zero that came from rounded
  numbers or infinities, even `x.minus(x)`. An infinity or a NaN that every copy has prints as itself.
- *Known noise* has no digits, whatever its copies show, and is noise in every other rule. Its copies,
  its `value()` and its votes are those of any other number.
  - It comes of `abs`, `times`, `min`, `max` or `choose` when every operand has copies of both signs
    and the result doesn't, and of a positive power of such a base likewise. A zero has neither sign.
    A power is positive if every copy of its exponent is above zero. For `min` and `max`, the result
    here is the winner of each pair of copies.
  - It also comes of a sine, a cosine or a negative number's power that warns because its argument's
    copies span 1 or more.
  - It lasts through `negated`, `abs`, `sqrt`, `after` and a positive power, as either factor, and as
    a dividend.
  - It lasts through `plus`, `minus`, `min`, `max` and `choose` if the other number is noise or an
    exact zero, unless no copy chose it. A copy that ties in `min` or `max` has chosen both.
  - It comes of `hypot` when one side is known noise or has copies of both signs, and the other is
    noise or an exact zero. It also lasts through any `hypot` whose result has no warning.
  - No other result is known noise, and nor is one that's exact, or one infinity or NaN in every copy.
- A number has an exponent if it would otherwise end in zeros that may not be its digits, or if it's
  under 1e-6.
- `pow`, `exp`, `ln`, `sin`, `cos` and `atan` round an inexact result to the standard library's answer
  or a float next to it, but never across zero for `pow` and `exp`, or past 1 for `sin` and `cos`. With
  exact arguments, each of those floats goes to at least one copy. So a result less its nearest float
  has a copy that's zero, and dividing by it warns of `division_by_zero` as well as of noise.
- When those six functions round to a float on one side of the library's answer, the seventh copy takes
  the one farther from zero about five times in six, and the eighth takes the nearer one as often.
- `hypot` is one operation, which rounds the true length as arithmetic is rounded (rules 1 and 2). A
  copy is NaN if either side's is, and otherwise positive infinity if either side's is infinite. Its
  `overflow` and `underflow` go by the length and not the squares. Its only other warning is
  `hidden_noise`, for a length that's one infinity or NaN in every copy.
- A copy whose nearest float is infinite stays infinite. One that's only just above the largest float
  may be rounded up to infinity. `parse` refuses text of the first kind.
- `majority()` gives a tie to the first copy.
- `min` and `max` only warn of hidden noise, and give NaN if either number is NaN. Of an exact number
  and a rounded one, the result is exact only if the exact one wins in every copy, with no tie.
- In `max`, each copy chooses the greater of its pair, and takes it, except in a *close call*. That's
  where some copy chooses each number, and neither has a NaN or copies that are all equal. There the
  number whose lowest copy is greater (or else the first) keeps every copy that's so low. But the first
  of the highest winners always stands, and if that leaves no low copy, the next copy (after the last,
  the first) becomes one. `min` mirrors this.
- A warning is listed once for each kind and label. The kinds are:
  - `cancellation`: an inexact sum or difference of two numbers that aren't noise has a copy under
    1/10,000 of its first term's, or has one under a tenth of it and is noise.
  - `division_by_noise`, `product_of_noise`: the divisor is noise, or both factors are.
  - `function_of_noise`: noise is the argument of `sqrt` or `ln`, or the base of `pow`. Or the copies
    of an angle for `sin` or `cos` span 1 or more, or those of a negative number's exponent do.
  - `unstable_comparison`: the copies disagree.
  - `overflow`, `division_by_zero`: finite operands give an infinite copy. It's the second if an
    operand is zero, so that includes `ln` of zero.
  - `underflow`: a copy is rounded to less than the smallest normal float.
  - `undefined`: a copy is NaN, and its operands weren't.
  - `hidden_noise`: an operand is known noise, the result isn't, and it would otherwise have no warning
    at all. That goes for a verdict too, and for an exact result, but not for a number that `choose`
    passed over in every copy.
- A rounded number with n digits has *lost* 15 - n, from the 15th backward. Noise has lost all 15. An
  exact number has lost none, and nor has an infinity or a NaN that every copy has.
- Each lost digit has a *place*, which is a label and may be empty. A digit that the result's source
  had lost too keeps its place. Any other gets the operation's label: for `choose` that's the
  comparison's, and for an operation that takes none it's empty. A digit that comes back forgets its
  place.
- The *source* is the only operand, if there's one. `parse` has none, and a verdict is never one. Of two
  operands, the first of these rules that separates them decides:
  1. In `min`, `max` or `choose`, a number that no copy chose isn't the source. A copy that ties in
     `min` or `max` has chosen both.
  2. In those, `plus`, `minus` and `hypot`, it's the one whose copies span more, unless a copy of either
     isn't finite. A span is rounded to a float's precision, but never overflows.
  3. It's the one that has lost more digits.
  4. It's the first, which for `choose` is the number for yes.
- `in_stage` makes a name the place of each lost digit whose place was empty, and changes nothing else.
- `losses()` lists each place once with its count, the largest first. Of equal counts, the place that
  holds the digit nearest the 15th comes first.
- `explanation()` is the report. If there are losses, `; digits lost: ` follows, and then the losses,
  joined by `, `. Each reads like `5 in gap`, or `5 unlabeled` for the empty place.
