// Writes out what the facts say of a formula's conditions, as clauses for a solver.

part proofs/fact_clauses

import ./answers { Index, are_consistent, clash }
import ./budget { Budget, clause_cost }
import ./bulk { bulk_of }
import ./circuit { Circuit }
import ./clause {
  Clause, Code, Values, all_hold, are_rising, code_holds, none_absorbed, number_of, opposite,
  opposite_of,
}
import ./facts { Facts, values_of }
import ./forms { Cnf, is_tidy }
import ./formula { Assignment }
import ./limit { Limit, TooLarge, has_right_number, is_for_work }
import ./numbering { come_from, conditions_of, spelled_out }
import ./relations { Relations }

// What the facts say of the circuit's conditions.
pub fn cnf_of_facts<T: Owned + Copy + Key>(
  circuit: Circuit<T>,
  facts: Facts<T>,
  limit: Limit,
) -> Cnf<T> fails TooLarge {
  claim if succeeds {
    every under: Assignment<T> {
      if facts.allow(under) { result.holds(under) }
    }
  }

  claim if succeeds { bulk_of(result.clauses).fits(limit) }
  claim if succeeds { is_tidy(result.clauses) }
  claim if succeeds { come_from(result.clauses, circuit, []) }
  claim if fails TooLarge(failure) { has_right_number(failure, limit) }

  claim if succeeds {
    every under: Assignment<T> {
      if result.holds(under) { can_occur(under, circuit, facts) }
    }
  }

  var budget = Budget.new(limit.work)
  conditions = conditions_of(circuit)
  relations = Relations.among(conditions, facts, edit budget)
  clauses = clauses_against_clashes(relations, limit, edit budget)
  prove every under: Assignment<T> {
    if all_hold(clauses, values_of(conditions, under)) { can_occur(under, circuit, facts) }
  }

  spelled_out(clauses, conditions)
}

// Makes a clause against each literal that never holds, and against each two others that clash.
// They come out sorted, and none is dropped later, so this can stop as soon as they pass the limit.
fn clauses_against_clashes(relations: Relations, limit: Limit, edit budget: Budget) -> List<Clause>
    fails TooLarge {
  claim if budget.bound == limit.work and fails TooLarge(failure) {
    has_right_number(failure, limit)
  }

  claim budget.bound == (old budget).bound
  claim if succeeds { bulk_of(result).fits(limit) }
  claim if succeeds { are_rising(result) and none_absorbed(result) }
  claim if succeeds {
    every values: Values {
      if relations.allow(values) { all_hold(result, values) }
    }
  }

  claim if succeeds and relations.is_complete() {
    every values: Values {
      if all_hold(result, values) { are_consistent(relations.answers, values) }
    }
  }

  codes = List.filled_by(relations.answers.size, code => Code(code))
  index = Index.new(codes.filter(code => relations.can_hold(code)), relations.answers, edit budget)

  var clauses = List<Clause>(), literals = 0
  for first in 0..relations.answers.size {
    invariant literals == clauses.sum(clause => clause.size) and bulk_of(clauses).fits(limit)
    invariant every clause in clauses { is_tidy_clause(relations, clause) and clause[0] < first }
    invariant none_absorbed(clauses)

    // The clauses so far rule out nothing that's possible, and every clash of the earlier literals.
    invariant every values: Values {
      if relations.allow(values) { all_hold(clauses, values) }
    }

    invariant every values: Values {
      every done in 0..first {
        if all_hold(clauses, values) { is_settled(relations, opposite_of(done), values) }
      }
    }

    found = clauses_starting_with(relations, first, index, edit budget)
    literals += found.sum(clause => clause.size)
    clauses.append(found)
    limit.check(clauses: clauses.size, literals)
  }

  prove every values: Values {
    if relations.is_complete() and all_hold(clauses, values) {
      are_consistent(relations.answers, values)
    }
  } by {
    settled_literals_agree(relations, values)
  }

  clauses
}

// The index only has literals that can hold, since a clause against any other would be absorbed.
fn clauses_starting_with(
  relations: Relations,
  first: Code,
  index: Index,
  edit budget: Budget,
) -> List<Clause> fails TooLarge {
  claim budget.bound == (old budget).bound
  claim if fails TooLarge(failure) { is_for_work(failure, budget.bound) }
  claim if succeeds and can_all_hold(relations, index) {
    every clause in result { is_tidy_clause(relations, clause) and clause[0] == first }
  }

  claim if succeeds { none_absorbed(result) }
  claim if succeeds and index.is_from(relations.answers) {
    every values: Values {
      if relations.allow(values) { all_hold(result, values) }
    }
  }

  claim if succeeds and are_all_in(relations, index) {
    every values: Values {
      if all_hold(result, values) { is_settled(relations, opposite_of(first), values) }
    }
  }

  if not relations.can_hold(opposite(first)) {
    budget.spend(clause_cost + 1)
    return [[first]]
  }

  var seconds = index.clashing(relations.answers[opposite(first)], edit budget).map(opposite)
  prove every values: Values {
    every second in seconds {
      if index.is_from(relations.answers) and relations.allow(values) {
        code_holds(first, values) or code_holds(second, values)
      }
    }
  }

  prove every other in 0..relations.answers.size {
    if are_all_in(relations, index)
        and is_live(relations, other)
        and clash(relations.answers[opposite_of(first)], relations.answers[other]) {
      any second in seconds { second == opposite_of(other) }
    }
  }

  seconds.retain(second => number_of(second) > number_of(first))
  seconds.sort()
  seconds.dedup()
  prove every later in 0..relations.answers.size {
    if are_all_in(relations, index)
        and later / 2 > first / 2
        and is_live(relations, later)
        and clash(relations.answers[opposite_of(first)], relations.answers[later]) {
      any second in seconds { second == opposite_of(later) }
    }
  }

  budget.spend((clause_cost + 2) * seconds.size)
  paired(first, seconds)
}

fn paired(first: Code, seconds: [Code]) -> List<Clause> {
  claim every values: Values {
    all_hold(result, values)
      == (code_holds(first, values) or every second in seconds { code_holds(second, values) })
  }

  seconds.map(second => [first, second])
}

// Whether some possible assignment agrees with this one on the circuit's conditions.
pub spec fn can_occur<T: Owned + Copy + Key>(
  under: Assignment<T>,
  circuit: Circuit<T>,
  facts: Facts<T>,
) -> Bool {
  any possible: Assignment<T> {
    facts.allow(possible) and every condition: T {
      if circuit.mentions(condition) { possible.has(condition) == under.has(condition) }
    }
  }
}
