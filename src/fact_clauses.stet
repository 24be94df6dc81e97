// Writes out what the facts say of a formula's conditions, as clauses for a solver.

import ./budget { Budget }
import ./circuit { Circuit }
import ./clause { all_hold }
import ./facts { Facts, values_of }
import ./forms { Cnf, is_tidy }
import ./formula { Assignment }
import ./limit { Limit, TooLarge, has_right_number, is_within }
import ./numbering { come_from, conditions_of, spelled_out }
import ./relations { Relations }

// What the facts say of the circuit's conditions.
pub fn cnf_of_facts<T: Owned + Copy + Key>(
  circuit: Circuit<T>,
  facts: Facts<T>,
  limit: Limit,
) -> Cnf<T> fails TooLarge {
  claim if succeeds {
    every under: Assignment<T> {
      if facts.allow(under) { result.holds(under) }
    }
  }

  claim if succeeds { is_within(result.clauses, limit) }
  claim if succeeds { is_tidy(result.clauses) }
  claim if succeeds { come_from(result.clauses, circuit, []) }
  claim if fails TooLarge(failure) { has_right_number(failure, limit) }

  claim if succeeds {
    every under: Assignment<T> {
      if result.holds(under) { can_occur(under, circuit, facts) }
    }
  }

  var budget = Budget.new(limit.work)
  conditions = conditions_of(circuit)
  clauses = Relations.among(conditions, facts, edit budget).to_clauses(limit, edit budget)
  prove every under: Assignment<T> {
    if all_hold(clauses, values_of(conditions, under)) { can_occur(under, circuit, facts) }
  }

  spelled_out(clauses, conditions)
}

// Whether some possible assignment agrees with this one on the circuit's conditions.
pub spec fn can_occur<T: Owned + Copy + Key>(
  under: Assignment<T>,
  circuit: Circuit<T>,
  facts: Facts<T>,
) -> Bool {
  any possible: Assignment<T> {
    facts.allow(possible) and every condition: T {
      if circuit.mentions(condition) { possible.has(condition) == under.has(condition) }
    }
  }
}
