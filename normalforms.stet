// Rewrites Boolean formulas over your own conditions into negation, conjunctive or disjunctive
// normal form.

pub module

import ./src/circuit { Circuit }
import ./src/formula as formulas
import ./src/growth

pub type Formula<T: Owned> = formulas.Formula<T>
pub type Extent = growth.Extent
pub type Prediction = growth.Prediction

// Says how large each normal form can get, without building any of them.
pub fn predict<T: Owned + Copy>(formula: Formula<T>) -> Prediction {
  growth.predict(Circuit.of(formula))
}
