# Reviews

## 2027-01-06, at a078759
I found no wrong form, and two bugs in what a call costs. W is the recommended `Limit { work: 50_000_000 }`. Times and peak memory are from callers made with `stet build`.

### Bugs
**1. Under the bound for strangers, one long condition takes gigabytes.**
- Input: `to_cnf(formula, W)`, with Text conditions and no facts. The formula is "L or (a0 and b0) or … or (a12 and b12)", where L is `"x".repeat(100_000)`. That's 27 conditions and about 100 KB, which a stranger could paste into a search filter.
- Right answer: the form or a refusal, in modest memory. README.md recommends W for a stranger's formula, and rule 9 in NOTES.md says that memory then stays roughly in proportion to the bound *plus* the formula's length.
- What it did: it returned the right 8,192 clauses, in about 8,000 times the formula's length. `to_cnf_with_helpers` took twice that.

| Length of L | Call | Memory | Time |
|-|-|-|-|
| 1 byte | `to_cnf` | Under 15 MB | 0.01 s |
| 100 KB | `to_cnf` | 790 MB | 0.3 s |
| 100 KB | `to_cnf_with_helpers` | 1,580 MB | 0.6 s |
| 1 MB | `to_cnf` | 7,830 MB | 2.8 s |

`to_nnf` ignores the bound by design, but its default limit is no guard either. "((L xor a0) xor a1) … xor a17" took 2,590 MB with an L of 10 KB, and 7,580 MB with one of 30 KB.

**2. A calendar's facts make an already flat filter take minutes.**
- Input: `to_dnf(formula, facts: facts)`, with the default limit, over n days. For each d below n, before{d} implies before{d+1}, and from{d+1} implies from{d}. For each d up to n, at most one of before{d} and from{d} holds. The formula is the or of 10,000 terms, for i from 0, with d = (i / 2) % (n - 6). For an even i, the term is "room{i} and from{d} and before{d+7}". For an odd one, it's "room{i} and not before{d} and not from{d+7}".
- Right answer: those same 10,000 terms, in seconds. Nothing is multiplied out or dropped. README.md says that chains cost the square of their length, and that 5,000 conditions of one take 3 s. Five years here are two chains of 1,827.
- What it did: it returned the right terms after 6 s for n = 365, 28 s for 730, and **218 s for 1,826**. That last formula takes 0.02 s with no facts, and 9 s with just the two chains. Under W it fails for work at once, even for n = 365.

### Gaps for the owner to decide
README.md or NOTES.md names all but the last. I tried each of the first four, and they behave as written.
- **Deep nesting panics, even under W.** 70,000 ands and ors nested in turn fail for work, and 100,000 end the program with a stack overflow. Should a stranger's formula get a failure instead?
- **Facts can get a plain filter refused under W.** With at most one of 10,000 brands, "any of the first 5,000 and none of the rest" fails for work as a CNF. With no bound, that's one clause, in 0.8 s.
- **The order of the parts can decide a refusal.** The or of every pair from two lists of 14, diagonal first, is given up although its CNF has 2 clauses.
- **A model counter can count records that break the facts.** README.md says to give a counter the full list of conditions, but `facts_to_cnf` only covers those left after folding. With at most one of red and blue, "(blue and false) or red" gives "red" and no clauses of facts. That has 2 models over red and blue, of which 1 is possible.
- **Nothing shows how to send the facts beside a CNF from `to_cnf_with_helpers`.** Its literals are of `Variable<T>`, and those from `facts_to_cnf` are of T, so the caller has to convert them. No claim or test puts the two together.

### What I tried
- 200,000 drawn formulas of up to 8 conditions, with up to 8 facts, against truth tables of my own. They had constants, empty lists, circles, repeats and conditions that only the facts mention. I checked that plain forms are fully reduced, the exact clauses and order from `facts_to_cnf`, limits of exactly a form's size, and the `_with_helpers` calls under small limits and bounds. For a tenth, I checked that shuffled and repeated facts need the same least bound. Nothing differed.
- Large facts: a category tree of 100,000, brands used both ways, calendars, and 2,000 small calls with helpers beside a list of 200,000. With short conditions, no call under W took over 0.6 s.
- Five shapes nested 50,000 deep, through `predict`, `to_nnf`, `to_cnf`, `facts_to_cnf` and both calls with helpers.
- README.md's examples from a new project, by `stet add`. Also the largest limits, and conditions that hold Decimals, lists and empty text.
- Each thing that README.md calls proved, against its claims.
