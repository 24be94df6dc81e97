// Pushes negations down to the leaves.

import ./circuit { Circuit }
import ./forms { Literal, Nnf }
import ./formula { Assignment }
import ./growth { nnf_size }

pub fn push_negations<T: Owned + Copy>(circuit: Circuit<T>, is_negated: Bool) -> Nnf<T> {
  claim every under: Assignment<T> { result.holds(under) == (circuit.holds(under) != is_negated) }
  claim result.literal_count() == nnf_size(circuit)

  match circuit {
    :input(condition) => :literal(Literal { condition, is_negated })
    :negation(inner) => push_negations(inner, not is_negated)
    :all_of(parts) => {
      pushed = parts.map(part => push_negations(part, is_negated))
      if is_negated { :any_of(pushed) } else { :all_of(pushed) }
    }

    // Negating one side of an exclusive-or negates all of it.
    :xor(left, right) => :any_of([
      :all_of([push_negations(left, is_negated), push_negations(right, true)]),
      :all_of([push_negations(left, not is_negated), push_negations(right, false)]),
    ])
  }
}
