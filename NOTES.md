# Notes

## Open questions
- **May a bound on work change a form with helpers?** Naming isn't charged, and yet time has to stay in proportion to the bound and the formula. Those clash where the usual form with helpers is itself slow to make, as when thousands of clauses nearly absorb each other. Here, if the limit has a bound, that form gets the whole bound afresh, or 500 units for each condition if that's more, and past that every subformula is named. That form is larger, so it may be refused where the usual one would have fitted. The alternative is to let such a call take quadratic time.

## Rules that must always hold
1. A form without helpers is true exactly when my formula is, under every assignment.
2. With helpers, an assignment that satisfies my formula extends in exactly one way, and any other in none.
3. I never get a form that's over my limit, or one that's cut short. I'm told why, and I'm told that the form would pass my limit only when it really would. From a `_with_helpers` call, that's the form with helpers.
4. The prediction is never too low, and if it's within my limit then the expansion succeeds, unless it would pass a bound on work that I set. Allowing helpers never gets a formula refused that `to_cnf` or `to_dnf` would accept, whatever `expand_within` is.
5. No clause that I get is absorbed by another, repeats a condition, or has one both ways.
6. I only get helpers when `to_cnf` or `to_dnf` would refuse my formula, under the tighter of my limit and `expand_within`. That takes a form that passes that limit, a step on the way that passes both it and the default one, or more work than a bound that I set. So with no bound, it never happens if the prediction is within that limit.
7. A form with helpers grows in proportion to my formula: at most 12 literals for each condition that I wrote, or 4 for a DNF with its definitions.
8. A bound on work never changes a form from `to_cnf` or `to_dnf`. I get the whole of the same form, or a failure, and raising the bound never loses me that form.
9. Work is counted, so every machine gives the same answer. Under a bound, time and memory stay roughly in proportion to the bound plus my formula's length.
10. A `_with_helpers` call never fails for work, and `predict` and `to_nnf` ignore the bound.

## Other rules
- Constants are folded away first, so a form contains one only if that's the whole form.
- NNF keeps the formula's order. Without helpers, a flat form's literals and clauses are sorted by where each condition first appears.
- A repeated subformula shares its helper wherever the definition would be written the same way.
- With helpers, a part of a CNF's outermost and (or a DNF's outermost or) is still expanded if that at most doubles its literals. So a form can pass `expand_within` and have no helpers.
- Whether a step is too large can depend on the order of the parts. The or of every pair from two lists of 14 has a CNF of 2 clauses, which is returned if the pairs come row by row, and given up if the diagonal comes first.
