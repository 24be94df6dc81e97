// Rewrites a circuit as an and of ors, or an or of ands, within a limit.

import ./bulk { bulk_of, full_bulk }
import ./circuit { Circuit, is_folded, negated }
import ./clause { literal_count }
import ./expand { clauses_of }
import ./facts { Facts }
import ./forms { Cnf, Dnf, Literal, is_tidy }
import ./formula { Assignment }
import ./limit { Limit, TooLarge, has_right_number, is_for_work, room_under }
import ./numbering { come_from, conditions_of, spelled_out }

pub fn cnf_of<T: Owned + Copy + Key>(
  circuit: Circuit<T>,
  limit: Limit,
  facts: Facts<T> = Facts.new([]),
) -> Cnf<T> fails TooLarge {
  claim if succeeds {
    every under: Assignment<T> {
      if facts.allow(under) { result.holds(under) == circuit.holds(under) }
    }
  }

  claim if succeeds { bulk_of(result.clauses).fits(limit) }
  claim if succeeds { is_tidy(result.clauses) }
  claim if succeeds { come_from(result.clauses, circuit, []) }
  claim if succeeds { bulk_of(result.clauses).at_most(full_bulk(circuit, false)) }
  claim if fails TooLarge(failure) { has_right_number(failure, limit) }
  claim if is_folded(circuit)
      and full_bulk(circuit, false).fits(limit)
      and fails TooLarge(failure) {
    is_for_work(failure, limit.work)
  }

  conditions = conditions_of(circuit)
  clauses = clauses_of(circuit, conditions, room_under(limit), limit.work, facts)
  limit.check(clauses: clauses.size, literals: literal_count(clauses))
  spelled_out(clauses, conditions)
}

// By De Morgan's laws, the terms of a circuit are the negated clauses of its negation.
pub fn dnf_of<T: Owned + Copy + Key>(
  take circuit: Circuit<T>,
  limit: Limit,
  facts: Facts<T> = Facts.new([]),
) -> Dnf<T> fails TooLarge {
  claim if succeeds {
    every under: Assignment<T> {
      if facts.allow(under) { result.holds(under) == (old circuit).holds(under) }
    }
  }

  claim if succeeds { bulk_of(result.terms).fits(limit) }
  claim if succeeds { is_tidy(result.terms) }
  claim if succeeds { come_from(result.terms, old circuit, []) }
  claim if succeeds { bulk_of(result.terms).at_most(full_bulk(old circuit, true)) }
  claim if fails TooLarge(failure) { has_right_number(failure, limit) }
  claim if is_folded(old circuit)
      and full_bulk(old circuit, true).fits(limit)
      and fails TooLarge(failure) {
    is_for_work(failure, limit.work)
  }

  negation_of(cnf_of(negated(circuit), limit, facts))
}

pub fn negation_of<T: Owned + Copy + Key>(take cnf: Cnf<T>) -> Dnf<T> {
  claim every under: Assignment<T> { result.holds(under) != (old cnf).holds(under) }
  claim bulk_of(result.terms) == bulk_of((old cnf).clauses)
  claim if is_tidy((old cnf).clauses) { is_tidy(result.terms) }
  claim result.terms.size == (old cnf).clauses.size
    and every at, term in result.terms { are_opposite((old cnf).clauses[at], term) }

  Cnf { clauses } = take cnf
  spec before = clauses
  var terms = take clauses
  for edit term in terms { negate_each(edit term) }

  proof if is_tidy(before) { negating_keeps_tidy(before, terms) }
  Dnf { terms }
}

fn negate_each<T: Owned>(edit literals: List<Literal<T>>) {
  claim literals.size == (old literals).size
  claim are_opposite(old literals, literals)
  claim every under: Assignment<T> {
    (every literal in literals { literal.holds(under) })
      != any literal in old literals { literal.holds(under) }
  }

  for edit literal in literals { literal.is_negated = not literal.is_negated }
}

spec fn are_opposite<T: Owned>(a: [Literal<T>], b: [Literal<T>]) -> Bool {
  a.size == b.size and every at in 0..a.size {
    identical(a[at].condition, b[at].condition) and a[at].is_negated != b[at].is_negated
  }
}

proof fn negating_keeps_tidy<T: Owned + Equal>(
  before: [List<Literal<T>>],
  after: [List<Literal<T>>],
) {
  require is_tidy(before), before.size == after.size
  require every at in 0..before.size { are_opposite(before[at], after[at]) }
  claim is_tidy(after)
}
