# Notes

## Open questions
None.

## Rules that must always hold
An assignment is *possible* if it keeps every fact that I passed. With no facts, all of them are. A *plain* form is one from `to_cnf` or `to_dnf`.

1. **Meaning.** A form without helpers is true exactly when my formula is, under every possible assignment. With helpers, a possible assignment that satisfies my formula extends in exactly one way, and any other possible one in none. A helper's number only means something within its own result.
2. **Tidiness.** No clause that I get is absorbed by another, repeats a condition, or has one both ways.
3. **Limits.** I never get a form that's over my limit, or one that's cut short. I'm told why, and I'm told that the form would pass my limit only when it really would. With facts, my limit counts the reduced form, and the room for a step counts what's left of that step.
4. **Sizes.** The prediction is never too low, and if it's within my limit then the expansion succeeds, unless it would pass a bound on work that I set. A form with helpers has at most 12 literals for each condition that I wrote, or 4 for a DNF with its definitions.
5. **Helpers or a refusal.** A `_with_helpers` call gives me the first of these that it can. The plain forms use my facts, and the others ignore them.
   1. The plain form, under the tighter of my limit and `expand_within`. So I only get helpers if the form passes that limit, a step on the way passes both it and the default one, or the work passes a bound that I set. With no bound, that never happens if the prediction is within that limit.
   2. The usual form with helpers. If my limit has a bound, this gets the whole of it afresh, or 500 units for each condition if that's more. Past that, the form with every subformula named takes its place. That's usually larger, so it may be refused where the usual one would have fitted.
   3. The plain form, under my limit. So allowing helpers never gets a formula refused that a plain call would accept, whatever `expand_within` is.
   4. The form with every subformula named, if it fits my limit, even if a step on the way to it is large.

   Otherwise I'm told why the second was refused, and that's never for work.
6. **Work.** It's counted, so every machine gives the same answer, and that includes reasoning from facts and making their clauses. A bound never changes a plain form: I get the whole of the same form or a failure, and raising the bound never loses me that form. It may change a form with helpers, by rule 5, and `predict` and `to_nnf` ignore it. Under a bound, time and memory stay roughly in proportion to the bound plus the lengths of my formula and my facts. A form, even an NNF, also costs one copy of a condition for each literal, and the `_with_helpers` calls don't double that.
7. **Reducing by facts.** A plain form that's made with facts is the usual one, reduced until none of these is left: a term that never holds or a clause that always does, a literal that its term or clause means the same without, a term that implies another or a clause that another implies, and a condition that means the same as one that appears earlier. It only mentions my formula's conditions. With no bound on work, facts never get a formula refused that's accepted without them.
8. **Stating facts.** The order of my facts doesn't matter, and nor do repeats, of a fact or within a list.
9. **The facts' CNF.** An assignment of my formula's conditions satisfies the CNF from `facts_to_cnf` exactly when some possible assignment agrees with it. For each of those conditions a, it has "not a" if a can never hold, and then a is in no other clause. For any two that can hold, it has "not a or b" if a implies b, and "not a or not b" if they can't both hold. It has no other clauses, and no helpers. It's a form of my facts and not of my formula, so of the rules above, just 2, 3, 6 and 8 hold of it, as they do of `to_cnf`.

## Other rules
- Constants are folded away first, so a form contains one only if that's the whole form.
- NNF keeps the formula's order. Without helpers, a flat form's literals and clauses are sorted by where each condition first appears.
- A repeated subformula shares its helper wherever the definition would be written the same way.
- With helpers, except where every subformula is named, a part of a CNF's outermost and (or a DNF's outermost or) is still expanded if that at most doubles its literals. So a form can pass `expand_within` and have no helpers. It still ignores the facts, so a form with no definitions isn't always reduced.
- Whether a step is too large can depend on the order of the parts. The or of every pair from two lists of 14 has a CNF of 2 clauses, which is returned if the pairs come row by row, and given up if the diagonal comes first.
- If a step is too large with facts, the expansion is tried once more without them, and reduced at the end. Both attempts count towards one bound on work.
- If the whole CNF from `facts_to_cnf` would pass both my clauses and my literals, I may be told of either.
