// This file is only here for its proofs. The package's claims speak of `holds` and `meets`, which
// nobody can call, so these laws say the same with the calls that a user makes.

import ./normalforms {
  Cnf, Facts, Formula, Limit, Variable, facts_to_cnf, to_cnf, to_cnf_with_helpers, to_dnf,
  to_dnf_with_helpers, to_nnf,
}
import ./src/circuit { Circuit }
import ./src/fact_clauses { can_occur }
import ./src/formula { Assignment }
import ./src/helpers { has_helper_values, is_met_by }
import ./src/numbering { come_from }

// In each law, the conditions in `true_ones` are true and all others are false.
fn value_of(formula: Formula<Text>, true_ones: List<Text>) -> Bool {
  claim result == formula.holds(Assignment { true_conditions: true_ones })

  formula.evaluate(condition => true_ones.has(condition))
}

fn is_possible(facts: Facts<Text>, true_ones: List<Text>) -> Bool {
  claim result == facts.allow(Assignment { true_conditions: true_ones })

  facts.is_possible(condition => true_ones.has(condition))
}

fn satisfies(cnf: Cnf<Text>, true_ones: List<Text>) -> Bool {
  claim result == cnf.holds(Assignment { true_conditions: true_ones })

  cnf.evaluate(condition => true_ones.has(condition))
}

// So with no facts, the laws below hold under every assignment.
pub fn no_facts_allow_all(true_ones: List<Text>) -> Bool {
  claim result

  is_possible(Facts.new([]), true_ones)
}

// Facts can't clash with each other, which would leave those laws saying nothing.
pub fn some_assignment_is_possible(facts: Facts<Text>) -> Bool {
  claim result

  is_possible(facts, [])
}

pub fn nnf_agrees(formula: Formula<Text>, limit: Limit, true_ones: List<Text>) -> Bool {
  claim if succeeds { result }

  value_of(to_nnf(formula, limit).to_formula(), true_ones) == value_of(formula, true_ones)
}

pub fn cnf_agrees(
  formula: Formula<Text>,
  limit: Limit,
  facts: Facts<Text>,
  true_ones: List<Text>,
) -> Bool {
  claim if succeeds and is_possible(facts, true_ones) { result }

  (cnf, expected) = (to_cnf(formula, limit, facts), value_of(formula, true_ones))
  cnf.evaluate(condition => true_ones.has(condition)) == expected
    and value_of(cnf.to_formula(), true_ones) == expected
}

pub fn dnf_agrees(
  formula: Formula<Text>,
  limit: Limit,
  facts: Facts<Text>,
  true_ones: List<Text>,
) -> Bool {
  claim if succeeds and is_possible(facts, true_ones) { result }

  (dnf, expected) = (to_dnf(formula, limit, facts), value_of(formula, true_ones))
  dnf.evaluate(condition => true_ones.has(condition)) == expected
    and value_of(dnf.to_formula(), true_ones) == expected
}

pub fn cnf_with_helpers_agrees(
  formula: Formula<Text>,
  limit: Limit,
  within: Limit?,
  facts: Facts<Text>,
  true_ones: List<Text>,
) -> Bool {
  claim if succeeds and is_possible(facts, true_ones) { result }

  named = to_cnf_with_helpers(formula, limit, within, facts)
  values = named.helper_values(condition => true_ones.has(condition))
  value = named.form.evaluate(variable => is_true(variable, true_ones, values))
  prove every extended: Assignment<Variable<Text>> {
    if is_met_by(extended, named.definitions, condition => true_ones.has(condition)) {
      has_helper_values(extended, values) and value == named.form.holds(extended)
    }
  }

  value == value_of(formula, true_ones)
}

pub fn dnf_with_helpers_agrees(
  formula: Formula<Text>,
  limit: Limit,
  within: Limit?,
  facts: Facts<Text>,
  true_ones: List<Text>,
) -> Bool {
  claim if succeeds and is_possible(facts, true_ones) { result }

  named = to_dnf_with_helpers(formula, limit, within, facts)
  values = named.helper_values(condition => true_ones.has(condition))
  value = named.form.evaluate(variable => is_true(variable, true_ones, values))
  prove every extended: Assignment<Variable<Text>> {
    if is_met_by(extended, named.definitions, condition => true_ones.has(condition)) {
      has_helper_values(extended, values) and value == named.form.holds(extended)
    }
  }

  value == value_of(formula, true_ones)
}

// Whether a solver that's sent a formula's CNF and its facts' could answer with `true_ones`.
pub fn solver_accepts(
  formula: Formula<Text>,
  limit: Limit,
  facts: Facts<Text>,
  true_ones: List<Text>,
) -> Bool {
  // It never finds an answer for a formula that nothing possible matches, and never loses a match.
  claim if succeeds and result { can_match(formula, facts) }
  claim if succeeds and is_possible(facts, true_ones) and value_of(formula, true_ones) { result }

  (own, told) = (to_cnf(formula, limit, facts), facts_to_cnf(formula, facts, limit))
  proof answers_are_real(formula, facts, Circuit.of(formula), own)
  satisfies(own, true_ones) and satisfies(told, true_ones)
}

pub spec fn can_match<T: Owned + Copy + Key>(formula: Formula<T>, facts: Facts<T>) -> Bool {
  any under: Assignment<T> { facts.allow(under) and formula.holds(under) }
}

proof fn answers_are_real<T: Owned + Copy + Key>(
  formula: Formula<T>,
  facts: Facts<T>,
  circuit: Circuit<T>,
  own: Cnf<T>,
) {
  require come_from(own.clauses, circuit, [])
  require every under: Assignment<T> {
    if facts.allow(under) { own.holds(under) == formula.holds(under) }
  }

  claim every under: Assignment<T> {
    if own.holds(under) and can_occur(under, circuit, facts) { can_match(formula, facts) }
  }
}

fn is_true(variable: Variable<Text>, true_ones: List<Text>, helper_values: [Bool]) -> Bool {
  match variable {
    :condition(condition) => true_ones.has(condition)
    :helper(number) => helper_values[number]
  }
}
