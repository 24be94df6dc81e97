// Numbers a circuit's conditions, so that clauses can be lists of codes, and turns those back into
// the literals that users get.

import ./bulk { bulk_of }
import ./circuit { Circuit }
import ./clause {
  Clause, absorbs, all_hold, any_holds, are_rising, is_negated, none_absorbed, number_of,
}
import ./facts { values_of }
import ./forms { Cnf, Literal, is_part_of, is_tidy }
import ./formula { Assignment }

// A condition's number is its position in the set, so literals sort in order of first appearance.
pub fn conditions_of<T: Owned + Copy + Key>(circuit: Circuit<T>) -> Set<T> {
  var conditions = Set<T>()
  gather_conditions(circuit, edit conditions)
  conditions
}

// Adds those that are new, after any that have their numbers already.
pub fn gather_conditions<T: Owned + Copy + Key>(circuit: Circuit<T>, edit conditions: Set<T>) {
  claim every condition in conditions.keys() {
    circuit.mentions(condition)
      or any known in (old conditions).keys() { identical(known, condition) }
  }

  claim every condition: T {
    if circuit.mentions(condition) or (old conditions).has(condition) { conditions.has(condition) }
  }

  match circuit {
    :input(condition) => conditions.add(condition)
    :negation(inner) => gather_conditions(inner, edit conditions)
    :all_of(parts) => for part in parts { gather_conditions(part, edit conditions) }
    :xor(left, right) => {
      gather_conditions(left, edit conditions)
      gather_conditions(right, edit conditions)
    }
  }
}

// Each literal gets its own copy of a condition, which may be long. So only call this once the form
// is known to fit its limit.
pub fn spelled_out<T: Owned + Copy + Key>(clauses: [Clause], conditions: Set<T>) -> Cnf<T> {
  claim if are_rising(clauses) and none_absorbed(clauses) { is_tidy(result.clauses) }
  claim bulk_of(result.clauses) == bulk_of(clauses)
  claim every under: Assignment<T> {
    result.holds(under) == all_hold(clauses, values_of(conditions, under))
  }

  claim every list in result.clauses {
    every literal in list {
      any known in conditions.keys() { identical(known, literal.condition) }
    }
  }

  lists = clauses.map(clause => literals_of(clause, conditions))
  proof if are_rising(clauses) and none_absorbed(clauses) {
    spelling_keeps_tidy(clauses, lists, conditions)
  }

  Cnf { clauses: lists }
}

fn literals_of<T: Owned + Copy + Key>(clause: Clause, conditions: Set<T>) -> List<Literal<T>> {
  claim spells(result, clause, conditions)
  claim every under: Assignment<T> {
    (any literal in result { literal.holds(under) })
      == any_holds(clause, values_of(conditions, under))
  }

  clause.map(code => Literal {
    condition: conditions.key_at(number_of(code)),
    is_negated: is_negated(code),
  })
}

// Whether the lists only have conditions that the circuit has, or that are among the others.
pub spec fn come_from<T: Owned>(
  lists: [List<Literal<T>>],
  circuit: Circuit<T>,
  others: [T],
) -> Bool {
  every list in lists {
    every literal in list {
      circuit.mentions(literal.condition)
        or any other in others { identical(other, literal.condition) }
    }
  }
}

// Whether the literals are those that the codes stand for.
spec fn spells<T: Owned + Copy + Key>(
  literals: [Literal<T>],
  clause: Clause,
  conditions: Set<T>,
) -> Bool {
  literals.size == clause.size and every at, code in clause {
    code / 2 < conditions.size
      and identical(literals[at].condition, conditions.keys()[code / 2])
      and literals[at].is_negated == (code % 2 == 1)
  }
}

proof fn spelling_keeps_tidy<T: Owned + Copy + Key>(
  clauses: [Clause],
  lists: [List<Literal<T>>],
  conditions: Set<T>,
) {
  require are_rising(clauses), none_absorbed(clauses), lists.size == clauses.size
  require every at in 0..lists.size { spells(lists[at], clauses[at], conditions) }
  claim is_tidy(lists)

  prove every i in 0..lists.size {
    every j in 0..lists.size {
      if is_part_of(lists[i], lists[j]) { absorbs(clauses[i], clauses[j]) }
    }
  }
}
