// Lemmas about how large the parts of a named circuit can expand to.

part of naming

proof fn same_bulks<T: Owned>(a: [Circuit<Variable<T>>], b: [Circuit<T>], count: Int) {
  require 0 <= count <= a.size, a.size == b.size, every at in 0..a.size { same_shape(a[at], b[at]) }
  decreases count
  claim first_parts_bulk(a, count, false) == first_parts_bulk(b, count, false)
  claim first_parts_bulk(a, count, true) == first_parts_bulk(b, count, true)

  if count > 0 { same_bulks(a, b, count - 1) }
}

proof fn all_tame<T: Owned>(parts: [Circuit<T>], count: Int) {
  require 0 <= count <= parts.size, every part in parts { is_tame(part) }
  decreases count

  spec most = 2 * parts[..count].sum(part => part.leaf_count())
  claim first_parts_bulk(parts, count, false).clauses <= most
  claim first_parts_bulk(parts, count, false).literals <= most

  if count > 0 { all_tame(parts, count - 1) }
}

spec fn is_dense(bulk: Bulk) -> Bool { bulk.clauses <= bulk.literals }

proof fn has_no_empty_clause<T: Owned>(circuit: Circuit<T>) {
  require is_simplified(circuit)
  claim is_dense(full_bulk(circuit, false)) and is_dense(full_bulk(circuit, true))

  match circuit {
    :input(_) => {}
    :negation(inner) => has_no_empty_clause(inner)
    :all_of(parts) => {
      prove every part in parts {
        is_dense(full_bulk(part, false)) and is_dense(full_bulk(part, true))
      } by {
        has_no_empty_clause(part)
      }

      prove every count in 0..parts.size + 1 { is_dense(first_parts_bulk(parts, count, false)) }
    }
    :xor(_, right) => has_no_empty_clause(right)
  }
}

proof fn and_of_literals<T: Owned>(parts: [Circuit<T>], count: Int) {
  require 0 <= count <= parts.size, every part in parts { is_literal(part) }
  decreases count
  claim first_parts_bulk(parts, count, false) == Bulk { clauses: count, literals: count }
  claim first_parts_bulk(parts, count, true) == one_clause(count)
  claim parts[..count].sum(part => part.leaf_count()) == count

  if count > 0 { and_of_literals(parts, count - 1) }
}

// An exclusive-or has two leaves, and 2 clauses of 2 literals either way up. An and has a clause
// for each leaf, and its negation has one clause of them all.
pub proof fn gate_bulks<T: Owned>(gate: Circuit<T>) {
  require is_gate(gate)

  spec leaves = gate.leaf_count()
  spec plain = full_bulk(gate, false)
  spec negated = full_bulk(gate, true)
  claim is_simplified(gate) and 2 <= leaves <= 1 << 48
  claim plain.clauses <= leaves and plain.literals <= max(leaves, 4)
  claim negated.clauses <= leaves and negated.literals <= max(leaves, 4)

  operator = if gate is :negation(inner) { inner } else { gate }
  if operator is :all_of(parts) { and_of_literals(parts, parts.size) }
}
