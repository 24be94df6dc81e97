# Notes

## Open questions
- **What does the size limit count?** SPEC.md doesn't say. Some systems cap the clauses and others the leaves, so a `Limit` has both, and a form has to meet both.
- **Does the limit apply to a form with helpers?** Here it does, so no call returns more than its caller allowed. A caller who wants helpers well before that limit gives a second, smaller one.
- **What is an or of ands with helpers?** No short one can force its helpers' values, as an and of ors can. So it comes with a definition for each helper, and the extension that's meant is the one that meets those definitions.
- **Should a limit bound the work too?** Here it doesn't, so a formula of 58 conditions can take a minute (README.md, Limits). Even with an `expand_within` of nothing, 4,000 ands and ors in turn take 20 seconds to get their helpers, since rule 6 has the plain form tried first, with the default limit's room. The alternative is a budget of work in `Limit`, past which a call fails or turns to helpers. That would refuse some formulas that are expanded today, and so change rules 4 and 6.

## Rules that must always hold
1. A form without helpers is true exactly when my formula is, under every assignment.
2. With helpers, an assignment that satisfies my formula extends in exactly one way, and any other in none.
3. I never get a form that's over my limit, or one that's cut short. I'm told why, and I'm told that the form would pass my limit only when it really would. From a `_with_helpers` call, that's the form with helpers.
4. The prediction is never too low, and if it's within my limit then the expansion succeeds. Allowing helpers never gets a formula refused that `to_cnf` or `to_dnf` would accept, whatever `expand_within` is.
5. No clause that I get is absorbed by another, repeats a condition, or has one both ways.
6. I only get helpers when `to_cnf` or `to_dnf` would refuse my formula, under the tighter of my limit and `expand_within`. That takes a form that passes that limit, or a step on the way that passes both it and the default one. So it never happens if the prediction is within that limit.
7. A form with helpers grows in proportion to my formula: at most 12 literals for each condition that I wrote, or 4 for a DNF with its definitions.

## Other rules
- Constants are folded away first, so a form contains one only if that's the whole form.
- NNF keeps the formula's order. Without helpers, a flat form's literals and clauses are sorted by where each condition first appears.
- A repeated subformula shares its helper wherever the definition would be written the same way.
- With helpers, a part of a CNF's outermost and (or a DNF's outermost or) is still expanded if that at most doubles its literals. So a form can pass `expand_within` and have no helpers.
- Whether a step is too large can depend on the order of the parts. The or of every pair from two lists of 14 has a CNF of 2 clauses, which is returned if the pairs come row by row, and given up if the diagonal comes first.
