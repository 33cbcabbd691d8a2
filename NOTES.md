# Notes

## Open questions about the spec
- **Who labels trouble?** The spec says "labeled trouble". It's read both ways: a warning has a kind,
  and the label that the caller gave the operation, if any.
- **Is 0.1 exact?** An F64 is taken at its binary value. A decimal that no F64 holds has to come in
  as text, which rounds it at random like any other result.

## Rules that must always hold
1. A result that a float can hold exactly is never perturbed.
2. Any other result of arithmetic is rounded to the float just below it or the one just above.
3. The same random bits always give the same copies.
4. A comparison is reported as unstable exactly when its copies disagree.
5. A warning is never lost: every value that's derived from a value or a comparison has its warnings.
6. No digit is printed that the copies don't agree on.
