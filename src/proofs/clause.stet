// Lemmas about the search for absorbed clauses.

part of clause

// A branch's clauses, times the literals that are left to compare them with.
spec fn work_in(branch: Branch, size: Int) -> Int {
  opaque

  claim result >= 0
  claim if branch.from < branch.to and branch.next <= size { result > 0 }

  max(branch.to - branch.from, 0) * max(size + 1 - branch.next, 0)
}

// A branch splits into disjoint ones that are further along in the clause, so the search ends.
proof fn split_lessens_work(whole: Branch, start: Size, end: Size, at: Size, size: Size) {
  require whole.from <= start <= end <= whole.to, whole.from < whole.to, whole.next <= at < size
  claim every depth: Size {
    work_in(Branch { from: start, to: end, depth, next: at + 1 }, size)
        + work_in(Branch { ..whole, from: end, next: at + 1 }, size)
      < work_in(whole, size)
  }
}

// Each clause is kept, or absorbed by a shorter one. A chain of those has to end at one that's
// kept.
proof fn kept_absorb_all(clauses: [Clause], kept: [Clause], values: Values, at: Int) {
  require 0 <= at < clauses.size, all_hold(kept, values)
  require every clause in clauses {
    kept.has(clause) or any other in clauses { other.size < clause.size and absorbs(other, clause) }
  }

  decreases clauses[at].size
  claim any_holds(clauses[at], values)

  if clauses.find_where(other => other.size < clauses[at].size and absorbs(other, clauses[at]))
      is some(shorter) {
    kept_absorb_all(clauses, kept, values, shorter)
  }
}
