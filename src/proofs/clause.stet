// Lemmas about the search for absorbed clauses.

part of clause

// A branch's clauses, times the literals that are left to compare them with.
spec fn work_in(branch: Branch, size: Int) -> Int {
  opaque

  claim result >= 0
  claim if branch.from < branch.to and branch.next <= size { result > 0 }

  max(branch.to - branch.from, 0) * max(size + 1 - branch.next, 0)
}

// A branch splits into disjoint ones that are further along in the clause, so the search ends.
proof fn split_lessens_work(whole: Branch, start: Size, end: Size, at: Size, size: Size) {
  require whole.from <= start <= end <= whole.to, whole.from < whole.to, whole.next <= at < size
  claim every depth: Size {
    work_in(Branch { from: start, to: end, depth, next: at + 1 }, size)
        + work_in(Branch { ..whole, from: end, next: at + 1 }, size)
      < work_in(whole, size)
  }
}

// Each clause is kept, or absorbed by a shorter one. A chain of those has to end at one that's
// kept.
proof fn kept_absorb_all(clauses: [Clause], kept: [Clause], values: Values, at: Int) {
  require 0 <= at < clauses.size, all_hold(kept, values)
  require every clause in clauses {
    kept.has(clause) or any other in clauses { other.size < clause.size and absorbs(other, clause) }
  }

  decreases clauses[at].size
  claim any_holds(clauses[at], values)

  if clauses.find_where(other => other.size < clauses[at].size and absorbs(other, clauses[at]))
      is some(shorter) {
    kept_absorb_all(clauses, kept, values, shorter)
  }
}

// Whether sorted[target] is in the branch, and the search hasn't passed its next literal.
spec fn has_target(branch: Branch, sorted: [Clause], target: Int, clause: [Code]) -> Bool {
  opaque
  branch.from <= target < branch.to
    and branch.to <= sorted.size
    and branch.next <= clause.size
    and branch.depth <= sorted[target].size
    and (every i in branch.from..branch.to {
      share_prefix(sorted[i], sorted[target], branch.depth)
    })
    and (branch.next == 0
      or branch.depth == sorted[target].size
      or clause[branch.next - 1] < sorted[target][branch.depth])
}

spec fn share_prefix(a: Clause, b: Clause, size: Int) -> Bool {
  size <= a.size and size <= b.size and every at in 0..size { a[at] == b[at] }
}

// Whether the branch's clauses all go on past their prefix, and are in order of what comes next.
spec fn rises_at_depth(branch: Branch, sorted: [Clause]) -> Bool {
  branch.to <= sorted.size
    and (every i in branch.from..branch.to { branch.depth < sorted[i].size })
    and every j in branch.from..branch.to {
      every i in branch.from..j { sorted[i][branch.depth] <= sorted[j][branch.depth] }
    }
}

proof fn ends_at_first(branch: Branch, sorted: [Clause], target: Int, clause: [Code]) {
  require has_target(branch, sorted, target, clause), absorbs(sorted[target], clause)
  require branch.to - branch.from == 1 or sorted[branch.from].size == branch.depth
  claim sorted[branch.from].size <= sorted[target].size and absorbs(sorted[branch.from], clause)
}

proof fn goes_deeper(branch: Branch, sorted: [Clause], target: Int, clause: [Code]) {
  require has_target(branch, sorted, target, clause), is_searchable(sorted)
  require sorted[branch.from].size != branch.depth
  claim rises_at_depth(branch, sorted)
}

proof fn skips_no_match(branch: Branch, sorted: [Clause], target: Int, clause: [Code], at: Int) {
  require has_target(branch, sorted, target, clause), rises_at_depth(branch, sorted)
  require is_rising(clause), absorbs(sorted[target], clause), branch.next <= at <= clause.size
  require at == branch.next or clause[at - 1] < sorted[branch.from][branch.depth]
  claim at < clause.size and clause[at] <= sorted[target][branch.depth]
}

proof fn split_keeps_target(
  branch: Branch,
  sorted: [Clause],
  target: Int,
  clause: [Code],
  at: Size,
  start: Size,
  end: Size,
) {
  require has_target(branch, sorted, target, clause),
    rises_at_depth(branch, sorted),
    is_rising(sorted[target])
  require clause.size <= 1 << 48, branch.depth < 1 << 48
  require at < clause.size, clause[at] <= sorted[target][branch.depth]
  require branch.from <= start <= end <= branch.to
  require start == branch.from or sorted[start - 1][branch.depth] < clause[at]
  require start == branch.to or sorted[start][branch.depth] >= clause[at]
  require end == start or sorted[end - 1][branch.depth] == clause[at]
  require end == branch.to or sorted[end][branch.depth] != clause[at]
  claim start <= target < branch.to
  claim if target < end {
    has_target(
      Branch { from: start, to: end, depth: branch.depth + 1, next: at + 1 },
      sorted,
      target,
      clause,
    )
  }

  claim if target >= end {
    has_target(Branch { ..branch, from: end, next: at + 1 }, sorted, target, clause)
  }
}

// Whether all of the codes' conditions come before that of others[at], if there is one.
spec fn all_below(codes: [Code], others: [Code], at: Int) -> Bool {
  if 0 <= at < others.size {
    every code in codes { code / 2 < others[at] / 2 }
  }
}

// In a sorted list, a clause that differs from the next one differs from all that follow.
proof fn repeats_are_adjacent(clauses: [Clause]) {
  require is_in_order(clauses), every at in 1..clauses.size { clauses[at] != clauses[at - 1] }
  claim are_distinct(clauses)
}

// A clause can only be absorbed by itself, or by a shorter one.
proof fn subset_is_shorter(small: [Code], large: [Code]) {
  require is_rising(small), is_rising(large), absorbs(small, large)
  decreases large.size
  claim small.size < large.size or small == large

  if small.size > 0 {
    if small[0] == large[0] {
      subset_is_shorter(small[1..], large[1..])
    } else {
      subset_is_shorter(small, large[1..])
    }
  }
}

proof fn only_shorter_absorb(clauses: [Clause]) {
  require are_rising(clauses), are_distinct(clauses)
  require every clause in clauses {
    every other in clauses { other.size >= clause.size or not absorbs(other, clause) }
  }

  claim none_absorbed(clauses)

  prove every i in 0..clauses.size {
    every j in 0..clauses.size {
      if absorbs(clauses[i], clauses[j]) { i == j }
    }
  } by {
    subset_is_shorter(clauses[i], clauses[j])
  }
}

proof fn dedup_only_shrinks(clauses: [Clause]) {
  decreases clauses.size
  claim clauses.deduped().sum(clause => clause.size) <= clauses.sum(clause => clause.size)

  if clauses.size > 0 { dedup_only_shrinks(clauses[..clauses.size - 1]) }
}
