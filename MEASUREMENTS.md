# Measurements
This page says what the slow shapes of formula cost, and what fits the bound on work. "The bound" is the one that [README.md](README.md#a-strangers-formula) recommends, `Limit { work: 50_000_000 }`. The times and the memory were measured on one machine, and the scripts that are named here check the answers.

## Expanding
Most expansions take milliseconds, and 260,000 clauses take about half a second. But each operator goes through all that's been expanded so far, and may merge every pair of clauses from two lists.

test/bounded.stet runs these under the bound, where the plain call fails for work on each. All but the first are CNFs.

| Formula | With no bound | Under the bound | With helpers, under it | Memory under it |
|-|-|-|-|-|
| An if/else of 2,000 branches, as a DNF | 2 minutes | 0.3 s | 0.3 s | Under 15 MB |
| 4,000 ands and ors nested in turn | 45 s | 0.2 s | 0.3 s | Under 15 MB |
| An or of 1,000 pairs that start with one of 10 conditions | 8 s | 0.3 s | 0.3 s | Under 15 MB |
| An or of two parts that each expand to 8,000 similar clauses, from 56 conditions | 3 minutes | 0.5 s | 0.5 s | Under 15 MB |
| A chain of 14 exclusive-ors against its own negation, whose merges all cancel | 2 s | 0.05 s | 0.05 s | Under 15 MB |
| 1,000 levels that each hold 8,192 clauses, from 27,000 conditions | 4 s and 1.2 GB | 0.3 s | 0.3 s | 70 MB |
| 4,000 flat clauses that nearly absorb each other, from 76,000 conditions | 1 s, growing with the square | 0.6 s | 1.1 s | 25 MB |

The bound leaves room for ordinary large forms, such as the 8,192 clauses of 13 pairs, or the DNF of an if/else of 200 branches.

## Facts
Reasoning from facts counts as work, and `Facts.new` doesn't: it takes time roughly in proportion to their length. A rewrite only reads the facts that its own conditions lead to, and the length of a list doesn't matter. But each condition follows its chain to the end, so a formula that mentions n conditions of one chain takes time and memory that grow with the square of n. About 1,300 fit the bound if the chain has no others, and with no bound 5,000 take 3 s and 900 MB. test/catalog.stet runs these and more under the bound:

| Formula | Facts | Result | Time |
|-|-|-|-|
| A filter of 7 conditions, 1,000 times | 10,000 brands and a chain of 1,000 weights | 1 term | 0.06 s in all |
| Any of 10,000 brands | The same | 10,000 terms | 0.02 s |
| Any of 1,000 weights | The same | 1 term | 0.13 s |
| Any of 100,000 weights | A chain of those | Fails for work | 0.3 s |
| Any of 1,000 conditions | Each leads to one chain of a million | Fails for work | 0.7 s |

**Ranges along a chain take about the square of their number,** so twice as many take four or five times as long. Beyond following the chain, each term that's multiplied out is reduced, and each new one is compared with those that the chain relates it to. So bookings also cost their number times the days of the calendar. It can take longer if a formula changes most of its terms at each of many steps, as a deep if/else does, or if the facts aren't plain chains. A band here is "not p(i) and p(j)", and a calendar has a chain for "before", one for "from" and a list for each day. test/ranges.stet runs these:

| Formula | Result | With no bound | What fits the bound |
|-|-|-|-|
| In none of 1,000 bands as a DNF, or in any as a CNF | 1,001 terms or clauses | 1.3 s and 135 MB | 320 bands |
| In any of 1,000 bands, and in any of 1,000 that overlap them | 1,000 terms | 2.3 s and 550 MB | 260 in each list |
| Any of 10,000 bookings of a week, over five years | 10,000 terms | 2.3 s and 470 MB | 6,000 bookings over one year |

`facts_to_cnf` does the same reasoning before it makes any clause, so only a bound on work cuts a long chain short. Making the clauses counts too. Under the bound:

| Formula | Facts | Result | Time |
|-|-|-|-|
| The filter under [Facts](README.md#facts), 1,000 times | 10,000 brands and a chain of 1,000 weights | 4 clauses | 0.003 s in all |
| Any of 141 brands | The same | 9,870 clauses | 0.001 s |
| Any of 10,000 brands | The same | Too many clauses | 0.005 s |
| Any of 1,000 weights | The same | Too many clauses | 0.12 s |
| Any of 2,300 brands, with only the work limited | The same | 2,643,850 clauses, in 470 MB | 0.4 s |
| Any of 1,000 conditions | Each leads to one chain of a million | Fails for work | 0.7 s |

## What the bound doesn't count
Reading a formula and naming its subformulas mostly take under a millisecond for each 1,000 conditions, and took 10 in the worst case that was found. A call with helpers names the subformulas once more before it refuses, and with an `expand_within` it may try the plain form twice.

A form holds a copy of a condition for each literal. With a `Frozen` text of 1 MB, a CNF that has it in 8,192 clauses takes under 15 MB, and an NNF of 786,000 literals takes 55 MB. test/long_text.stet runs those.

A native program has the stack for 50,000 levels of nesting with small conditions, and fewer with large ones: about 30,000 with a record of 300 bytes.
