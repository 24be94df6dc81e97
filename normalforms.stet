// Rewrites Boolean formulas over your own conditions into negation, conjunctive or disjunctive
// normal form.

pub module

import ./src/formula as formulas

pub type Formula<T: Owned> = formulas.Formula<T>
