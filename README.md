# doubt

A float replacement that carries several randomly rounded copies of each value, to estimate how many
of its digits mean anything. SPEC.md has the brief, and NOTES.md the rules.
