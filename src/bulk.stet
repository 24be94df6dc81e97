// The arithmetic of flat forms' sizes, for claims. These numbers can't overflow.

import ./circuit { Circuit, is_simplified }
import ./growth { Extent }
import ./limit { Limit }

pub spec data Bulk { clauses: Int, literals: Int } where clauses >= 0 and literals >= 0

pub spec fn bulk_of<Item: Exact>(clauses: [List<Item>]) -> Bulk {
  Bulk { clauses: clauses.size, literals: clauses.sum(clause => clause.size) }
}

pub spec fn one_clause(literals: Int) -> Bulk { Bulk { clauses: 1, literals: max(literals, 0) } }

// Two lists of clauses, one after the other.
pub spec fn Bulk.plus(self, other: Bulk) -> Bulk {
  Bulk { clauses: @clauses + other.clauses, literals: @literals + other.literals }
}

// Each clause of one list merged with each clause of another.
pub spec fn Bulk.times(self, other: Bulk) -> Bulk {
  opaque
  Bulk {
    clauses: @clauses * other.clauses,
    literals: @literals * other.clauses + other.literals * @clauses,
  }
}

pub spec fn Bulk.at_most(self, other: Bulk) -> Bool {
  @clauses <= other.clauses and @literals <= other.literals
}

pub spec fn Bulk.fits(self, limit: Limit) -> Bool {
  @clauses <= limit.clauses and @literals <= limit.literals
}

// Whether it fits both alone and along with more.
pub spec fn Bulk.fits_beside(self, more: Extent, limit: Limit) -> Bool {
  @fits(limit)
    and @clauses + more.clauses <= limit.clauses
    and @literals + more.literals <= limit.literals
}

// The and of ors of the circuit, or of its negation, if no clause is ever dropped or shortened.
pub spec fn full_bulk<T: Owned>(circuit: Circuit<T>, is_negated: Bool) -> Bulk {
  match circuit {
    :input(_) => one_clause(1)
    :negation(inner) => full_bulk(inner, not is_negated)
    :all_of(parts) => first_parts_bulk(parts, parts.size, is_negated)
    :xor(left, right) => full_bulk(left, false)
      .times(full_bulk(right, is_negated))
      .plus(full_bulk(left, true).times(full_bulk(right, not is_negated)))
  }
}

// The same for the and of the first `count` parts.
pub spec fn first_parts_bulk<T: Owned>(parts: [Circuit<T>], count: Int, is_negated: Bool) -> Bulk {
  if not (0 < count <= parts.size) { return Bulk { clauses: Int(is_negated), literals: 0 } }

  earlier = first_parts_bulk(parts, count - 1, is_negated)
  last = full_bulk(parts[count - 1], is_negated)
  if is_negated { earlier.times(last) } else { earlier.plus(last) }
}

pub proof fn times_covers_both(a: Bulk, b: Bulk) {
  claim if b.clauses >= 1 { a.at_most(a.times(b)) }
  claim if a.clauses >= 1 { b.at_most(a.times(b)) }
}

// Only a constant can have no clauses.
pub proof fn has_clauses<T: Owned>(circuit: Circuit<T>) {
  require is_simplified(circuit)
  claim full_bulk(circuit, false).clauses >= 1 and full_bulk(circuit, true).clauses >= 1

  match circuit {
    :input(_) => {}
    :negation(inner) => has_clauses(inner)
    :all_of(parts) => {
      prove every part in parts {
        full_bulk(part, false).clauses >= 1 and full_bulk(part, true).clauses >= 1
      } by {
        has_clauses(part)
      }

      prove every count in 1..parts.size + 1 {
        first_parts_bulk(parts, count, false).clauses >= 1
          and first_parts_bulk(parts, count, true).clauses >= 1
      }
    }
    :xor(left, right) => {
      has_clauses(left)
      has_clauses(right)
    }
  }
}

pub proof fn times_keeps_order(a: Bulk, most_a: Bulk, b: Bulk, most_b: Bulk) {
  about a.times(b), most_a.times(most_b)
  claim if a.at_most(most_a) and b.at_most(most_b) { a.times(b).at_most(most_a.times(most_b)) }
}
