// Rewrites a circuit as an and of ors, or an or of ands, within a limit.

import ./budget { Budget }
import ./bulk { bulk_of, full_bulk }
import ./circuit { Circuit, is_folded, negated }
import ./expand { clauses_of }
import ./facts { Facts, answers_for }
import ./forms { Cnf, Dnf, Literal, is_tidy }
import ./formula { Assignment }
import ./growth { Extent, no_clauses }
import ./limit { Limit, TooLarge, has_right_number, is_for_work, may_stop_step }
import ./numbering { come_from, gather_conditions, spelled_out }
import ./relations { Relations, unrelated }

// The conditions in `leading` sort before all others. What's `beside` the form counts towards its
// limit too.
pub fn cnf_of<T: Owned + Copy + Key>(
  circuit: Circuit<T>,
  limit: Limit,
  leading: [T] = [],
  facts: Facts<T> = Facts.new([]),
  beside: Extent = no_clauses,
) -> Cnf<T> fails TooLarge {
  claim if succeeds {
    every under: Assignment<T> {
      if facts.allow(under) { result.holds(under) == circuit.holds(under) }
    }
  }

  claim if succeeds { bulk_of(result.clauses).fits_beside(beside, limit) }
  claim if succeeds { is_tidy(result.clauses) }
  claim if succeeds { come_from(result.clauses, circuit, leading) }
  claim if succeeds { bulk_of(result.clauses).at_most(full_bulk(circuit, false)) }
  claim if fails TooLarge(failure) { has_right_number(failure, limit) }
  claim if is_folded(circuit)
      and full_bulk(circuit, false).fits_beside(beside, limit)
      and fails TooLarge(failure) {
    is_for_work(failure, limit.work)
  }

  var conditions = Set.of(leading)
  gather_conditions(circuit, edit conditions)

  // A part can be larger than the whole, so a small limit still gets the default one's room to
  // work.
  usual = Limit {}
  room = Limit {
    clauses: max(limit.clauses, usual.clauses),
    literals: max(limit.literals, usual.literals),
  }

  var budget = Budget.new(limit.work)
  relations = Relations.new(answers_for(conditions, facts, edit budget), edit budget)
  clauses = clauses_of(circuit, conditions, room, relations, edit budget)
  literals = clauses.sum(clause => clause.size)
  limit.check(clauses: clauses.size, literals)
  limit.check(clauses: clauses.size + beside.clauses, literals: literals + beside.literals)
  spelled_out(clauses, conditions)
}

// The size of a circuit's and of ors, with the limit as the room for each step.
pub fn extent_of_cnf<T: Owned + Copy + Key>(
  circuit: Circuit<T>,
  limit: Limit,
  leading: [T],
) -> Extent fails TooLarge {
  claim if fails TooLarge(failure) { may_stop_step(failure, false, limit, limit.work) }

  var conditions = Set.of(leading), budget = Budget.new(limit.work)
  gather_conditions(circuit, edit conditions)
  clauses = clauses_of(circuit, conditions, limit, unrelated, edit budget)
  Extent { clauses: clauses.size, literals: clauses.sum(clause => clause.size) }
}

// By De Morgan's laws, the terms of a circuit are the negated clauses of its negation.
pub fn dnf_of<T: Owned + Copy + Key>(
  take circuit: Circuit<T>,
  limit: Limit,
  facts: Facts<T> = Facts.new([]),
  beside: Extent = no_clauses,
) -> Dnf<T> fails TooLarge {
  claim if succeeds {
    every under: Assignment<T> {
      if facts.allow(under) { result.holds(under) == (old circuit).holds(under) }
    }
  }

  claim if succeeds { bulk_of(result.terms).fits_beside(beside, limit) }
  claim if succeeds { is_tidy(result.terms) }
  claim if succeeds { come_from(result.terms, old circuit, []) }
  claim if succeeds { bulk_of(result.terms).at_most(full_bulk(old circuit, true)) }
  claim if fails TooLarge(failure) { has_right_number(failure, limit) }
  claim if is_folded(old circuit)
      and full_bulk(old circuit, true).fits_beside(beside, limit)
      and fails TooLarge(failure) {
    is_for_work(failure, limit.work)
  }

  Cnf { clauses } = cnf_of(negated(circuit), limit, facts: facts, beside: beside)
  spec before = clauses
  var terms = take clauses
  for edit term in terms { negate_each(edit term) }

  proof negating_keeps_tidy(before, terms)
  Dnf { terms }
}

fn negate_each<T: Owned>(edit literals: List<Literal<T>>) {
  claim literals.size == (old literals).size
  claim are_opposite(old literals, literals)
  claim every under: Assignment<T> {
    (every literal in literals { literal.holds(under) })
      != any literal in old literals { literal.holds(under) }
  }

  for edit literal in literals { literal.is_negated = not literal.is_negated }
}

spec fn are_opposite<T: Owned>(a: [Literal<T>], b: [Literal<T>]) -> Bool {
  a.size == b.size and every at in 0..a.size {
    identical(a[at].condition, b[at].condition) and a[at].is_negated != b[at].is_negated
  }
}

proof fn negating_keeps_tidy<T: Owned + Equal>(
  before: [List<Literal<T>>],
  after: [List<Literal<T>>],
) {
  require is_tidy(before), before.size == after.size
  require every at in 0..before.size { are_opposite(before[at], after[at]) }
  claim is_tidy(after)
}
