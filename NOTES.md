# Notes

## Open questions
None.

## Rules that must always hold
An assignment is *possible* if it keeps every fact that I passed. With no facts, all of them are.

1. A form without helpers is true exactly when my formula is, under every possible assignment.
2. With helpers, a possible assignment that satisfies my formula extends in exactly one way, and any other possible one in none. A helper's number only means something within its own result.
3. I never get a form that's over my limit, or one that's cut short. I'm told why, and I'm told that the form would pass my limit only when it really would. From a `_with_helpers` call, that's the form with helpers, and not the last resort of rule 19. With facts, my limit counts the reduced form, and the room for a step counts what's left of that step.
4. The prediction is never too low, and if it's within my limit then the expansion succeeds, unless it would pass a bound on work that I set. Allowing helpers never gets a formula refused that `to_cnf` or `to_dnf` would accept, whatever `expand_within` is.
5. No clause that I get is absorbed by another, repeats a condition, or has one both ways.
6. I only get helpers when `to_cnf` or `to_dnf` would refuse my formula, under the tighter of my limit and `expand_within`. That takes a form that passes that limit, a step on the way that passes both it and the default one, or more work than a bound that I set. So with no bound, it never happens if the prediction is within that limit.
7. A form with helpers grows in proportion to my formula: at most 12 literals for each condition that I wrote, or 4 for a DNF with its definitions.
8. A bound on work never changes a form from `to_cnf` or `to_dnf`. I get the whole of the same form, or a failure, and raising the bound never loses me that form.
9. Work is counted, so every machine gives the same answer. Under a bound, time and memory stay roughly in proportion to the bound plus the lengths of my formula and my facts. A form, even an NNF, also costs one copy of a condition for each literal, and the `_with_helpers` calls don't double that. Reasoning from facts counts as work.
10. A `_with_helpers` call never fails for work, and `predict` and `to_nnf` ignore the bound.
11. A bound on work may change a form with helpers. If the limit has a bound, that form gets the whole of it afresh, or 500 units for each condition if that's more, and past that every subformula is named. That form is usually larger, so it may be refused where the usual one would have fitted.
12. A plain form that's made with facts is the usual one, reduced until none of these is left: a term that never holds or a clause that always does, a literal that its term or clause means the same without, a term that implies another or a clause that another implies, and a condition that means the same as one that appears earlier. It only mentions my formula's conditions.
13. With no bound on work, facts never get a formula refused that's accepted without them.
14. The order of my facts doesn't matter, and nor do repeats, of a fact or within a list.
15. With no facts, or an empty set of them, nothing is reduced and no work is added.
16. The `_with_helpers` calls use the facts in every attempt at a plain form, and ignore them once they name subformulas.
17. An assignment of my formula's conditions satisfies the CNF from `facts_to_cnf` exactly when some possible assignment agrees with it. That CNF is a form of my facts, and not of my formula, so rules 1, 4, 12 and 13 aren't about it. Rules 3, 5, 8, 9, 14 and 15 hold of it as they do of `to_cnf`.
18. For each of my formula's conditions a, that CNF has "not a" if a can never hold, and then a is in no other clause. For any two that can hold, it has "not a or b" if a implies b, and "not a or not b" if they can't both hold. It has no other clauses, and no helpers. Making them counts as work.
19. A `_with_helpers` call never refuses a formula that would fit my limit with every subformula named, even if a step on the way to that form is large. That's a last resort, after all else, including going back to the plain form.

## Other rules
- Constants are folded away first, so a form contains one only if that's the whole form. A condition that they fold away isn't one of my formula's, for `facts_to_cnf` or in deciding which appears first. So if couch and sofa imply each other, "(couch and false) or sofa" becomes "sofa".
- NNF keeps the formula's order. Without helpers, a flat form's literals and clauses are sorted by where each condition first appears.
- A repeated subformula shares its helper wherever the definition would be written the same way.
- With helpers, except where every subformula is named, a part of a CNF's outermost and (or a DNF's outermost or) is still expanded if that at most doubles its literals. So a form can pass `expand_within` and have no helpers.
- Whether a step is too large can depend on the order of the parts. The or of every pair from two lists of 14 has a CNF of 2 clauses, which is returned if the pairs come row by row, and given up if the diagonal comes first.
- A `_with_helpers` call that gives up on the plain form ignores the facts even if it then needs no helper. So a form with no definitions isn't always reduced.
- If a step is too large with facts, the expansion is tried once more without them, and reduced at the end. Both attempts count towards one bound on work.
- `facts_to_cnf` stops once the clauses that it has found pass my limit. So if the whole CNF would pass both its clauses and its literals, I may be told of either.
