// Rewrites Boolean formulas over your own conditions into negation, conjunctive or disjunctive
// normal form.

pub module

import ./src/attempts { first_that_fits }
import ./src/bulk { bulk_of, full_bulk }
import ./src/circuit { Circuit, negated }
import ./src/fact_clauses { can_occur, cnf_of_facts }
import ./src/facts as stated
import ./src/flat { cnf_of, dnf_of }
import ./src/forms
import ./src/formula as formulas
import ./src/growth
import ./src/helpers { negated_draft }
import ./src/limit as limits
import ./src/naming
import ./src/nnf { push_negations }
import ./src/numbering { come_from }

pub type Formula<T: Owned> = formulas.Formula<T>
pub type Fact<T: Owned> = stated.Fact<T>
pub type Facts<T: Owned + Copy + Key> = stated.Facts<T>
pub type Literal<T: Owned> = forms.Literal<T>
pub type Nnf<T: Owned> = forms.Nnf<T>
pub type Cnf<T: Owned> = forms.Cnf<T>
pub type Dnf<T: Owned> = forms.Dnf<T>
pub type Variable<T: Owned> = naming.Variable<T>
pub type CnfWithHelpers<T: Owned> = helpers.WithHelpers<Cnf<Variable<T>>, T>
pub type DnfWithHelpers<T: Owned> = helpers.WithHelpers<Dnf<Variable<T>>, T>
pub type Limit = limits.Limit
pub type TooLarge = limits.TooLarge
pub type Extent = growth.Extent
pub type Prediction = growth.Prediction

// Only claims use this.
pub type Assignment<T> = formulas.Assignment<T>

// Says how large each normal form can get, without building any of them.
pub fn predict<T: Owned + Copy>(formula: Formula<T>) -> Prediction {
  claim terminates

  // A size is only none if it really doesn't fit an Int.
  spec circuit = Circuit.of(formula)
  claim growth.says_count(result.nnf_literals, growth.nnf_size(circuit))
  claim growth.says_bulk(result.cnf, full_bulk(circuit, false), is_folded: true)
  claim growth.says_bulk(result.dnf, full_bulk(circuit, true), is_folded: true)

  growth.predict(Circuit.of(formula))
}

// Pushes the negations to the leaves. An exclusive-or writes both of its sides twice, so nested
// ones can pass the limit on literals. The limits on clauses and work don't apply.
pub fn to_nnf<T: Owned + Copy>(formula: Formula<T>, limit: Limit = Limit {}) -> Nnf<T>
    fails TooLarge {
  claim terminates
  claim if succeeds {
    every under: Assignment<T> { result.holds(under) == formula.holds(under) }
  }

  claim if succeeds { result.literal_count() <= limit.literals }
  claim if succeeds {
    predict(formula).nnf_literals is some(size) and size == result.literal_count()
  }

  claim succeeds == (predict(formula).nnf_literals is some(size) and size <= limit.literals)

  circuit = Circuit.of(formula)
  fits = growth.predict(circuit).nnf_literals is some(literals) and literals <= limit.literals
  if not fits { fail :too_many_literals(limit.literals) }
  push_negations(circuit, is_negated: false)
}

// Expands to an and of ors, and drops the clauses that are always true or that others absorb.
//
// It fails if the result would pass the limit. It's given up, with a failure of its own, if a step
// on the way passes both that and the default limit, even though the rest of the formula might have
// absorbed the excess. Neither can happen if the prediction is within the limit.
//
// If the limit has a bound on work, it also fails when it would pass that, whatever was predicted.
//
// With facts, it also drops each clause and literal that they make needless, and the limit counts
// what's left. The form may then be wrong for an assignment that breaks them.
pub fn to_cnf<T: Owned + Copy + Key>(
  formula: Formula<T>,
  limit: Limit = Limit {},
  facts: Facts<T> = Facts.new([]),
) -> Cnf<T> fails TooLarge {
  claim terminates
  claim if succeeds {
    every under: Assignment<T> {
      if facts.allow(under) { result.holds(under) == formula.holds(under) }
    }
  }

  claim if succeeds { bulk_of(result.clauses).fits(limit) }
  claim if succeeds { forms.is_tidy(result.clauses) }
  claim if succeeds { come_from(result.clauses, Circuit.of(formula), []) }
  claim if succeeds { growth.covers(predict(formula).cnf, result.clauses) }
  claim if growth.is_within(predict(formula).cnf, limit) and limit.work is none { succeeds }
  claim if growth.is_within(predict(formula).cnf, limit) { succeeds or fails :too_much_work(_) }
  claim if fails TooLarge(failure) { limits.has_right_number(failure, limit) }

  cnf_of(Circuit.of(formula), limit, facts)
}

// Expands to an or of ands, and drops the terms that are always false or that others absorb. It
// fails in the same cases as to_cnf.
pub fn to_dnf<T: Owned + Copy + Key>(
  formula: Formula<T>,
  limit: Limit = Limit {},
  facts: Facts<T> = Facts.new([]),
) -> Dnf<T> fails TooLarge {
  claim terminates
  claim if succeeds {
    every under: Assignment<T> {
      if facts.allow(under) { result.holds(under) == formula.holds(under) }
    }
  }

  claim if succeeds { bulk_of(result.terms).fits(limit) }
  claim if succeeds { forms.is_tidy(result.terms) }
  claim if succeeds { growth.covers(predict(formula).dnf, result.terms) }
  claim if growth.is_within(predict(formula).dnf, limit) and limit.work is none { succeeds }
  claim if growth.is_within(predict(formula).dnf, limit) { succeeds or fails :too_much_work(_) }
  claim if fails TooLarge(failure) { limits.has_right_number(failure, limit) }

  dnf_of(Circuit.of(formula), limit, facts)
}

// Expands as to_cnf does if that fits, and otherwise names subformulas with helper variables. The
// form includes the clauses that force each helper's value, so it can go to a solver as it is.
// But a helper's number only means something within its own result, so never join two such forms.
// To send several rules, rewrite their all_of.
//
// It fails if to_cnf would, and the form with helpers would pass the limit too, even with every
// subformula named as a last resort. That form has at most 4 clauses and 12 literals for each
// condition in the formula. To turn to helpers sooner than the limit demands, give expand_within a
// smaller one. You still get the plain form if only that fits.
//
// Running out of work brings helpers, and is never the failure. The plain attempt has the tighter
// of the two bounds, and going back to the plain form has the limit's.
//
// Both of those attempts use the facts. Naming subformulas ignores them.
pub fn to_cnf_with_helpers<T: Owned + Copy + Key>(
  formula: Formula<T>,
  limit: Limit = Limit {},
  expand_within: Limit? = none,
  facts: Facts<T> = Facts.new([]),
) -> CnfWithHelpers<T> fails TooLarge {
  claim terminates
  claim if succeeds { helpers.is_met_once(result.definitions) }
  claim if succeeds { helpers.are_in_order(result.definitions) }
  claim if succeeds {
    helpers.have_helpers_below(result.form.clauses, result.definitions.size)
  }

  claim if succeeds {
    every under: Assignment<T> {
      every extended: Assignment<Variable<T>> {
        if facts.allow(under) and naming.extends(extended, under) {
          result.form.holds(extended)
            == (formula.holds(under) and helpers.meets(extended, result.definitions))
        }
      }
    }
  }

  claim if succeeds { bulk_of(result.form.clauses).fits(limit) }
  claim if succeeds {
    forms.is_tidy(result.form.clauses) and helpers.are_tidy(result.definitions)
  }

  claim if fails TooLarge(failure) { limits.has_right_number(failure, limit) }
  claim never fails :too_much_work(_)
  claim if growth.is_within(predict(formula).cnf, limit) and limit.work is none { succeeds }
  claim if growth.is_within(predict(formula).cnf, limit)
      and growth.is_within(predict(formula).cnf, expand_within else limit)
      and limit.work is none
      and (expand_within else limit).work is none {
    succeeds and result.definitions.is_empty()
  }

  spec most = helpers.cnf_allowance(formula.condition_count())
  claim if most.fits(limit) { succeeds }
  claim if succeeds and not result.definitions.is_empty() {
    bulk_of(result.form.clauses).at_most(most)
  }

  first_that_fits(:cnf, Circuit.of(formula), limit, expand_within else limit, facts)
}

// The same for an or of ands. No short one can force its helpers' values, so the form only agrees
// with the formula once each helper has the value of its definition. With those definitions, it has
// at most 2 terms and 4 literals for each condition.
pub fn to_dnf_with_helpers<T: Owned + Copy + Key>(
  formula: Formula<T>,
  limit: Limit = Limit {},
  expand_within: Limit? = none,
  facts: Facts<T> = Facts.new([]),
) -> DnfWithHelpers<T> fails TooLarge {
  claim terminates
  claim if succeeds { helpers.is_met_once(result.definitions) }
  claim if succeeds { helpers.are_in_order(result.definitions) }
  claim if succeeds {
    helpers.have_helpers_below(result.form.terms, result.definitions.size)
  }

  claim if succeeds {
    every under: Assignment<T> {
      every extended: Assignment<Variable<T>> {
        if facts.allow(under)
            and naming.extends(extended, under)
            and helpers.meets(extended, result.definitions) {
          result.form.holds(extended) == formula.holds(under)
        }
      }
    }
  }

  claim if succeeds {
    helpers.total_bulk(result.form.terms, result.definitions).fits(limit)
  }

  claim if succeeds {
    forms.is_tidy(result.form.terms) and helpers.are_tidy(result.definitions)
  }

  claim if fails TooLarge(failure) { limits.has_right_number(failure, limit) }
  claim never fails :too_much_work(_)
  claim if growth.is_within(predict(formula).dnf, limit) and limit.work is none { succeeds }
  claim if growth.is_within(predict(formula).dnf, limit)
      and growth.is_within(predict(formula).dnf, expand_within else limit)
      and limit.work is none
      and (expand_within else limit).work is none {
    succeeds and result.definitions.is_empty()
  }

  spec most = helpers.dnf_allowance(formula.condition_count())
  claim if most.fits(limit) { succeeds }
  claim if succeeds and not result.definitions.is_empty() {
    helpers.total_bulk(result.form.terms, result.definitions).at_most(most)
  }

  opposite = negated(Circuit.of(formula))
  negated_draft(first_that_fits(:dnf, opposite, limit, expand_within else limit, facts))
}

// Writes what the facts say of the formula's conditions, to send to a solver beside its own form.
// That's "not a" if a never holds. Of two that can hold, it's "not a or b" if a implies b, and
// "not a or not b" if they never hold together. A condition that constants fold away is left out.
//
// It fails if the result would pass the limit, or if finding it would pass a bound on work.
pub fn facts_to_cnf<T: Owned + Copy + Key>(
  formula: Formula<T>,
  facts: Facts<T>,
  limit: Limit = Limit {},
) -> Cnf<T> fails TooLarge {
  claim terminates
  claim if succeeds {
    every under: Assignment<T> {
      if facts.allow(under) { result.holds(under) }
    }
  }

  claim if succeeds {
    every under: Assignment<T> {
      result.holds(under) == can_occur(under, Circuit.of(formula), facts)
    }
  }

  claim if succeeds { bulk_of(result.clauses).fits(limit) }
  claim if succeeds { forms.is_tidy(result.clauses) }
  claim if succeeds { come_from(result.clauses, Circuit.of(formula), []) }
  claim if fails TooLarge(failure) { limits.has_right_number(failure, limit) }

  cnf_of_facts(Circuit.of(formula), facts, limit)
}
