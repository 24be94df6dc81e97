# Reviews

## 2027-01-06, at a078759
I found no wrong form, and two bugs in what a call costs. W is the recommended `Limit { work: 50_000_000 }`. Times and peak memory are from callers made with `stet build`.

### Bugs
**1. Under the bound for strangers, one long condition takes gigabytes.**
- Input: `to_cnf(formula, W)`, with Text conditions and no facts. The formula is "L or (a0 and b0) or … or (a12 and b12)", where L is `"x".repeat(100_000)`. That's 27 conditions and about 100 KB, which a stranger could paste into a search filter.
- Right answer: the form or a refusal, in modest memory. README.md recommends W for a stranger's formula, and rule 9 in NOTES.md says that memory then stays roughly in proportion to the bound *plus* the formula's length.
- What it did: it returned the right 8,192 clauses, in about 8,000 times the formula's length. `to_cnf_with_helpers` took twice that.

| Length of L | Call | Memory | Time |
|-|-|-|-|
| 1 byte | `to_cnf` | Under 15 MB | 0.01 s |
| 100 KB | `to_cnf` | 790 MB | 0.3 s |
| 100 KB | `to_cnf_with_helpers` | 1,580 MB | 0.6 s |
| 1 MB | `to_cnf` | 7,830 MB | 2.8 s |

`to_nnf` ignores the bound by design, but its default limit is no guard either. "((L xor a0) xor a1) … xor a17" took 2,590 MB with an L of 10 KB, and 7,580 MB with one of 30 KB.

**2. A calendar's facts make an already flat filter take minutes.**
- Input: `to_dnf(formula, facts: facts)`, with the default limit, over n days. For each d below n, before{d} implies before{d+1}, and from{d+1} implies from{d}. For each d up to n, at most one of before{d} and from{d} holds. The formula is the or of 10,000 terms, for i from 0, with d = (i / 2) % (n - 6). For an even i, the term is "room{i} and from{d} and before{d+7}". For an odd one, it's "room{i} and not before{d} and not from{d+7}".
- Right answer: those same 10,000 terms, in seconds. Nothing is multiplied out or dropped. README.md says that chains cost the square of their length, and that 5,000 conditions of one take 3 s. Five years here are two chains of 1,827.
- What it did: it returned the right terms after 6 s for n = 365, 28 s for 730, and **218 s for 1,826**. That last formula takes 0.02 s with no facts, and 9 s with just the two chains. Under W it fails for work at once, even for n = 365.

### Gaps for the owner to decide
README.md or NOTES.md names all but the last. I tried each of the first four, and they behave as written.
- **Deep nesting panics, even under W.** 70,000 ands and ors nested in turn fail for work, and 100,000 end the program with a stack overflow. Should a stranger's formula get a failure instead?
- **Facts can get a plain filter refused under W.** With at most one of 10,000 brands, "any of the first 5,000 and none of the rest" fails for work as a CNF. With no bound, that's one clause, in 0.8 s.
- **The order of the parts can decide a refusal.** The or of every pair from two lists of 14, diagonal first, is given up although its CNF has 2 clauses.
- **A model counter can count records that break the facts.** README.md says to give a counter the full list of conditions, but `facts_to_cnf` only covers those left after folding. With at most one of red and blue, "(blue and false) or red" gives "red" and no clauses of facts. That has 2 models over red and blue, of which 1 is possible.
- **Nothing shows how to send the facts beside a CNF from `to_cnf_with_helpers`.** Its literals are of `Variable<T>`, and those from `facts_to_cnf` are of T, so the caller has to convert them. No claim or test puts the two together.

### What I tried
- 200,000 drawn formulas of up to 8 conditions, with up to 8 facts, against truth tables of my own. They had constants, empty lists, circles, repeats and conditions that only the facts mention. I checked that plain forms are fully reduced, the exact clauses and order from `facts_to_cnf`, limits of exactly a form's size, and the `_with_helpers` calls under small limits and bounds. For a tenth, I checked that shuffled and repeated facts need the same least bound. Nothing differed.
- Large facts: a category tree of 100,000, brands used both ways, calendars, and 2,000 small calls with helpers beside a list of 200,000. With short conditions, no call under W took over 0.6 s.
- Five shapes nested 50,000 deep, through `predict`, `to_nnf`, `to_cnf`, `facts_to_cnf` and both calls with helpers.
- README.md's examples from a new project, by `stet add`. Also the largest limits, and conditions that hold Decimals, lists and empty text.
- Each thing that README.md calls proved, against its claims.

## 2027-01-06, at 27bdabe
A second look at the same code, where the review above didn't look. Its two bugs are still open. I found no wrong form either, and one more bug in what a call costs.

### Bug
**3. Ranges along one chain take minutes, though the form is small.**
- Input: `to_dnf(formula, facts: facts)`, with the default limit. The facts are one chain of 2n price thresholds: p0 implies p1, which implies p2, and so on. The formula says that the price is in none of n bands: "not ((not p0 and p1) or (not p2 and p3) or …)". For n = 1,000, that's 2,000 conditions, each written once.
- Right answer: the n + 1 gaps, "p0 or (not p1 and p2) or … or not p1999", in seconds. That has just the 2n literals that the formula has. README.md says that conditions of one chain take time that grows with the square of their number, that about 1,200 fit W, and that 5,000 take 3 s.
- What it did: it returned the right form after **204 s**. Each doubling takes about ten times as long. Under W it fails for work with just 110 bands, which is 220 conditions.

| Bands | Conditions | Terms | Time |
|-|-|-|-|
| 250 | 500 | 251 | 1.5 s |
| 500 | 1,000 | 501 | 15 s |
| 1,000 | 2,000 | 1,001 | 204 s |

`to_cnf` of "in any of the bands" is alike. The DNF of "in one of these 1,000 bands, and in one of those 1,000", which overlap in pairs along one chain, took 70 s for 1,000 terms. Unlike bug 2, this needs no `:at_most_one`, and the form that's already flat is quick: the CNF of the formula above takes 0.7 s.

### Gaps for the owner to decide
I saw each of these. None breaks a rule in NOTES.md.
- **A call with helpers can refuse a rule that one helper would make small.** Let L be "any of 1,000 ids". `to_dnf_with_helpers` of "(role0 and L) or … or (role10 and L)" says that the form would pass 10,000 clauses, even with `expand_within: Limit { work: 0 }`. Naming L gives 11 terms and a definition of 1,000. Add "and active" to each part, and that larger rule gets just such a form. NOTES.md allows this, since each part at most doubles. Should parts be named before a refusal?
- **Two CNFs with helpers can't go to one solver, and nothing warns of it.** Each call numbers its helpers from 0. With `expand_within: Limit { work: 0 }`, join the clauses of "(a and b) xor c" and "(d and e) xor not c" by `+`, as README.md does for facts. Nothing satisfies the result, though both rules hold when just a and b do.
- **A step can be too large when nothing is multiplied.** "id7 and any of id0 to id10000" is just "id7". `to_dnf` gives it up, and so does `to_dnf_with_helpers`, which is the case that README.md calls rare. The fact that at most one id holds doesn't rescue it.
- **Conditions that share a parent each pay for all of its facts.** Each of 10,000 dishes implies vegan, and vegan excludes each of m ingredients that the formula doesn't mention. "Any of the dishes" takes 5 s and 3.1 GB as a DNF for m = 5,000, against 0.002 s and 15 MB with no facts. Under W it fails for work with m = 200, and so does `facts_to_cnf`, whose answer has no clauses. README.md only warns of chains.
- **"About 1,200 fit the recommended bound" depends on the rest of the chain.** Under W, "any of the first 250" of a chain of 10,000 fails for work, and so does "any of the first 21" of 100,000.
- **A small limit saves no time.** Bug 3's 500 bands take the same 15 s to be refused under `Limit { clauses: 30 }`, or to get helpers with that as `expand_within`. README.md offers that as the way "to turn to helpers sooner".
- **Printed forms can mislead, since conditions aren't quoted.** The negation of the tag "black and white" prints as "not black and white", just as "(not black) and white" does. A tag "#0" prints as helper 0 does, so a form came out as "(not #0 and #0) or (#0 and not #0)". The values themselves are right.

### What I tried
- 600 drawn formulas that are larger than the review above used: 25 to 70 leaves over 13 to 18 conditions, with up to 4 facts. Of their 1,200 plain forms, 167 had over 1,000 clauses or terms, and 6 were only had because of the facts. Each matched my truth tables, and my own reduction by rule 12, in order. W changed no CNF.
- The same formulas with helpers, given the values of their definitions. That CNF and the one from `facts_to_cnf` together held for just the right assignments.
- Known answers: a CNF of 8,192 clauses back to its 13 pairs, grids of up to 10,000 terms back to their lists, "at least two of 140", allow and deny lists, and a switch of 1,000 cases. I compared their sizes.
- The same large part 1,000 times, and ors of up to 100,000 that share a condition, with helpers. No call under W took over a second.
- Conditions that are optionals, tuples, trees, empty records, or the package's own `Formula`, `Literal` and `Variable`. Also up to 500,000 keys that a weak hash would confuse.
- Seven shapes nested 32,000 deep inside a task, 50 tasks that share one `Facts`, and an or nested 50,000 deep in a library that Python calls. I didn't try a JavaScript build.
