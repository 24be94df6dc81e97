// Carries what naming proves of its circuits over to the definitions that users get.

part of helpers

proof fn met_once<T: Owned>(
  circuits: List<Circuit<Variable<T>>>,
  definitions: List<Dnf<Variable<T>>>,
) {
  require is_ordered(circuits), circuits.size == definitions.size
  require every extended: Assignment<Variable<T>> {
    meets(extended, definitions) == obeys(extended, circuits)
  }

  require circuits.size <= 1 << 48
  claim is_met_once(definitions)

  count = Size(circuits.size)
  prove every under: Assignment<T> {
    any extended: Assignment<Variable<T>> {
      extends(extended, under) and meets(extended, definitions)
    }
  } by {
    extension_obeys(under, circuits, count)
  }

  prove every a: Assignment<Variable<T>> {
    every b: Assignment<Variable<T>> {
      if agree(a, b, 0) and meets(a, definitions) and meets(b, definitions) { agree(a, b, count) }
    }
  } by {
    obedient_agree(a, b, circuits, count)
  }
}

spec fn is_tie<T: Owned>(part: Circuit<T>, gate: Circuit<T>) -> Bool {
  part is :negation(:xor(:input(_), tied)) and identical(tied, gate)
}

// The root and the first `count` ties take at most 4 clauses and 12 literals for each leaf that was
// saved.
proof fn ties_are_small<T: Owned>(
  parts: [Circuit<Variable<T>>],
  gates: [Circuit<Variable<T>>],
  count: Int,
) {
  require are_gates(gates), 0 <= count <= gates.size, parts.size == gates.size + 1
  require every i in 0..gates.size { is_tie(parts[i + 1], gates[i]) }
  decreases count

  spec saved = leaves_saved(gates[..count])
  spec root = full_bulk(parts[0], false)
  spec whole = first_parts_bulk(parts, count + 1, false)
  claim saved >= 0
    and whole.clauses <= root.clauses + 4 * saved
    and whole.literals <= root.literals + 12 * saved
  claim every i in 1..count + 1 { is_simplified(parts[i]) }

  if count > 0 {
    ties_are_small(parts, gates, count - 1)
    gate_bulks(gates[count - 1])
  }
}

proof fn gates_are_small<T: Owned>(gates: [Circuit<T>]) {
  require are_gates(gates)
  claim every gate in gates {
    is_simplified(gate)
      and full_bulk(gate, true).fits(no_limit)
      and full_bulk(gate, true).clauses <= 2 * (gate.leaf_count() - 1)
      and full_bulk(gate, true).literals <= 4 * (gate.leaf_count() - 1)
  } by {
    gate_bulks(gate)
  }
}
