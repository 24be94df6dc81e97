// Works out how large a formula's normal forms can get, without building them.

import ./bulk { Bulk, first_parts_bulk, full_bulk, has_clauses, times_covers_both }
import ./circuit { Circuit, is_folded }
import ./limit { Limit }

// The size of a flat form. The terms of an or of ands count as its clauses, and a literal counts
// each time that it's written.
pub data Extent { clauses: Int, literals: Int }

// Each size is none if it's too large for an Int. The flat forms' sizes are from before any clause
// is dropped or shortened, so the real ones may be smaller.
pub data Prediction { nnf_literals: Int?, cnf: Extent?, dnf: Extent? }

pub const no_clauses = Extent { clauses: 0, literals: 0 }
const one_empty_clause = Extent { clauses: 1, literals: 0 }
const one_literal = Extent { clauses: 1, literals: 1 }

pub fn predict<T: Owned>(circuit: Circuit<T>) -> Prediction {
  claim says_count(result.nnf_literals, nnf_size(circuit))
  claim result.says(full_bulk(circuit, false), full_bulk(circuit, true), is_folded(circuit))

  match circuit {
    :input(_) => Prediction { nnf_literals: 1, cnf: one_literal, dnf: one_literal }
    :negation(inner) => predict(inner).negated()
    :all_of(parts) => {
      var whole = Prediction { nnf_literals: 0, cnf: no_clauses, dnf: one_empty_clause }
      for at, part in parts {
        invariant says_count(whole.nnf_literals, parts[..at].sum(done => nnf_size(done)))
        invariant whole.says(
          first_parts_bulk(parts, at, false),
          first_parts_bulk(parts, at, true),
          is_folded(circuit),
        )

        invariant if is_folded(circuit) { first_parts_bulk(parts, at, true).clauses >= 1 }

        proof times_covers_both(first_parts_bulk(parts, at, true), full_bulk(part, true))
        whole = whole.and_also(predict(part))
      }

      whole
    }
    :xor(left, right) => {
      proof if is_folded(circuit) {
        has_clauses(left)
        has_clauses(right)
      }

      predict(left).xor(predict(right))
    }
  }
}

fn Prediction.negated(self) -> Prediction { Prediction { ..self, cnf: @dnf, dnf: @cnf } }

fn Prediction.and_also(self, other: Prediction) -> Prediction {
  Prediction {
    nnf_literals: added(@nnf_literals, other.nnf_literals),
    cnf: joined(@cnf, other.cnf),
    dnf: multiplied(@dnf, other.dnf),
  }
}

// "a xor b" is "(a or b) and (not a or not b)", and also "(not a and b) or (a and not b)".
fn Prediction.xor(self, other: Prediction) -> Prediction {
  once = added(@nnf_literals, other.nnf_literals)
  Prediction {
    nnf_literals: added(once, once),
    cnf: joined(multiplied(@cnf, other.cnf), multiplied(@dnf, other.dnf)),
    dnf: joined(multiplied(@cnf, other.dnf), multiplied(@dnf, other.cnf)),
  }
}

fn added(left: Int?, right: Int?) -> Int? { (try left).checked_add(try right) }

// The size of two lists of clauses, one after the other.
fn joined(left: Extent?, right: Extent?) -> Extent? {
  (a, b) = (try left, try right)
  Extent { clauses: try added(a.clauses, b.clauses), literals: try added(a.literals, b.literals) }
}

// The size of each clause of one list merged with each clause of another.
fn multiplied(left: Extent?, right: Extent?) -> Extent? {
  (a, b) = (try left, try right)
  Extent {
    clauses: try a.clauses.checked_mul(b.clauses),
    literals: try added(a.literals.checked_mul(b.clauses), b.literals.checked_mul(a.clauses)),
  }
}

// Whether the prediction wasn't too low for these clauses.
pub spec fn covers<Item: Exact>(predicted: Extent?, clauses: [List<Item>]) -> Bool {
  if predicted is some(most) {
    clauses.size <= most.clauses and clauses.sum(clause => clause.size) <= most.literals
  }
}

pub spec fn is_within(predicted: Extent?, limit: Limit) -> Bool {
  predicted is some(size) and size.clauses <= limit.clauses and size.literals <= limit.literals
}

// The number of literals in the circuit's negation normal form.
pub spec fn nnf_size<T: Owned>(circuit: Circuit<T>) -> Int {
  claim result >= 0

  match circuit {
    :input(_) => 1
    :negation(inner) => nnf_size(inner)
    :all_of(parts) => parts.sum(part => nnf_size(part))
    :xor(left, right) => 2 * (nnf_size(left) + nnf_size(right))
  }
}

// Whether the count was predicted exactly, or as none because it doesn't fit an Int.
pub spec fn says_count(predicted: Int?, count: Int) -> Bool {
  if predicted is some(number) { number == count } else { count > Int.max_value() }
}

spec fn Prediction.says(self, cnf: Bulk, dnf: Bulk, is_folded: Bool) -> Bool {
  says_bulk(@cnf, cnf, is_folded) and says_bulk(@dnf, dnf, is_folded)
}

// The same for a flat form. Beside a constant, a part that overflows might not matter to the whole.
pub spec fn says_bulk(predicted: Extent?, bulk: Bulk, is_folded: Bool) -> Bool {
  match predicted {
    some(extent) => extent.clauses == bulk.clauses and extent.literals == bulk.literals
    none => not is_folded or max(bulk.clauses, bulk.literals) > Int.max_value()
  }
}
