// Clauses over numbered conditions, and the search for those that others absorb.

part proofs/clause

import ./budget { Budget, clause_cost }
import ./bulk { bulk_of }
import ./limit { TooLarge, is_for_work }

// A literal: twice its condition's number, plus one if it's negated. So a condition's two literals
// sort next to each other.
pub type Code = Size

// An or of literals, in rising order, with no condition twice.
pub type Clause = List<Code>

pub fn code_of(number: Size, is_negated: Bool) -> Code { 2 * number + Int(is_negated) }

pub fn number_of(code: Code) -> Size { code / 2 }

pub fn is_negated(code: Code) -> Bool { code % 2 == 1 }

pub fn opposite(code: Code) -> Code { code_of(number_of(code), not is_negated(code)) }

pub fn literal_count(clauses: [Clause]) -> Int { clauses.sum(clause => clause.size) }

// Makes a clause from literals in any order. Returns none if it would always be true.
pub fn clause_of(take codes: List<Code>) -> Clause? {
  claim every values: Values {
    any_holds(old codes, values)
      == if result is some(clause) { any_holds(clause, values) } else { true }
  }

  claim if result is some(clause) { is_rising(clause) and clause.size <= (old codes).size }

  codes.sort()
  codes.dedup()
  for at in 1..codes.size {
    if number_of(codes[at - 1]) == number_of(codes[at]) { return none }
  }

  codes
}

// The or of two clauses. Returns none if it would always be true.
pub fn merged(left: [Code], right: [Code]) -> Clause? {
  claim every values: Values {
    (any_holds(left, values) or any_holds(right, values))
      == if result is some(clause) { any_holds(clause, values) } else { true }
  }

  claim if is_rising(left) and is_rising(right) and result is some(clause) { is_rising(clause) }
  claim if result is some(clause) { clause.size <= left.size + right.size }

  var codes = List<Code>(), i = 0, j = 0
  codes.reserve(left.size + right.size)
  while i < left.size and j < right.size {
    invariant if is_rising(left) and is_rising(right) {
      is_rising(codes) and all_below(codes, left, i) and all_below(codes, right, j)
    }

    (a, b) = (left[i], right[j])
    if a != b and number_of(a) == number_of(b) { return none }
    codes.push(min(a, b))
    if a <= b { i += 1 }
    if b <= a { j += 1 }
  }

  codes.extend(left[i..])
  codes.extend(right[j..])
  codes
}

// Sorts the clauses, and drops each that repeats another or has all of another's literals.
pub fn without_absorbed(take clauses: List<Clause>, edit budget: Budget) -> List<Clause>
    fails TooLarge {
  claim budget.bound == (old budget).bound
  claim if fails TooLarge(failure) { is_for_work(failure, budget.bound) }
  claim if succeeds {
    every values: Values { all_hold(result, values) == all_hold(old clauses, values) }
  }

  claim if succeeds and are_rising(old clauses) { are_rising(result) and none_absorbed(result) }
  claim if succeeds { bulk_of(result).at_most(bulk_of(old clauses)) }

  budget.spend(clauses.sum(clause => clause_cost + clause.size))
  sort_distinct(edit clauses)
  shortest = clauses.map(clause => clause.size).min() else return []
  var kept = List<Clause>()
  for at, clause in clauses {
    invariant are_distinct(kept) and bulk_of(kept).at_most(bulk_of(clauses[..at]))
    invariant every done in kept { clauses[..at].has(done) }
    invariant if are_rising(clauses) {
      every done in kept {
        every other in clauses { other.size >= done.size or not absorbs(other, done) }
      }
    }

    // Whatever was dropped has a shorter subset, although that may have been dropped too.
    invariant every done in clauses[..at] {
      kept.has(done) or any other in clauses { other.size < done.size and absorbs(other, done) }
    }

    if clause.size == shortest or not has_subset(clauses, clause, clause.size - 1, edit budget) {
      kept.push(clause)
    }
  }

  prove every values: Values {
    every at in 0..clauses.size {
      if all_hold(kept, values) { any_holds(clauses[at], values) }
    }
  } by {
    kept_absorb_all(clauses, kept, values, at)
  }

  proof if are_rising(clauses) { only_shorter_absorb(kept) }
  kept
}

fn sort_distinct(edit clauses: List<Clause>) {
  claim every clause in clauses { (old clauses).has(clause) }
  claim every clause in old clauses { clauses.has(clause) }
  claim is_in_order(clauses) and are_distinct(clauses)
  claim bulk_of(clauses).at_most(bulk_of(old clauses))

  clauses.sort()
  prove is_in_order(clauses) and bulk_of(clauses) == bulk_of(old clauses)
  proof dedup_only_shrinks(clauses)
  clauses.dedup()
  proof repeats_are_adjacent(clauses)
}

// The clauses in from..to, which start with the same `depth` literals. Those have all been found in
// the clause that's being searched for, before its position `next`.
data Branch { from: Size, to: Size, depth: Size, next: Size }

// The work of looking at a branch, which takes a few short searches.
const branch_cost = 3

// Says whether one of the sorted clauses has at most max_size literals, all of them in `clause`.
//
// A sorted list is a trie, since the clauses with a common prefix are next to each other. This only
// enters the branches whose prefix is in `clause`, so it seldom looks at more than a few clauses.
pub fn has_subset(sorted: [Clause], clause: [Code], max_size: Int, edit budget: Budget) -> Bool
    fails TooLarge {
  claim budget.bound == (old budget).bound
  claim if fails TooLarge(failure) { is_for_work(failure, budget.bound) }
  claim terminates
  claim if succeeds and result {
    any other in sorted { other.size <= max_size and absorbs(other, clause) }
  }

  claim if succeeds and is_searchable(sorted) and is_rising(clause) and not result {
    every other in sorted { other.size > max_size or not absorbs(other, clause) }
  }

  if sorted.is_empty() { return false }

  // If there's a clause to find, one of the waiting branches always leads to it.
  spec target =
    sorted.find_where(other => other.size <= max_size and absorbs(other, clause)) else -1
  spec must_find = is_searchable(sorted) and is_rising(clause) and target >= 0
  var branches: List<Branch> = [Branch { from: 0, to: sorted.size, depth: 0, next: 0 }]

  while branches.pop() is some(Branch { from, to, depth, next }) {
    invariant every branch in branches { branch.from < branch.to and branch.next <= clause.size }
    invariant if must_find {
      any branch in branches { has_target(branch, sorted, target, clause) }
    }

    decreases branches.sum(branch => work_in(branch, clause.size))

    spec branch = Branch { from, to, depth, next }
    spec is_here = must_find and has_target(branch, sorted, target, clause)
    budget.spend(branch_cost)
    first = sorted[from]
    if to - from == 1 or first.size == depth {
      proof if is_here { ends_at_first(branch, sorted, target, clause) }

      // The prefix may be long and shared by many clauses, so only a match is checked in full.
      is_match = first.size <= max_size and is_subset(first[depth..], clause[next..], edit budget)
      if is_match and is_subset(first, clause, edit budget) { return true }
      continue
    }

    proof if is_here { goes_deeper(branch, sorted, target, clause) }
    at = next + gallop(clause[next..], code => code < first[depth])
    proof if is_here { skips_no_match(branch, sorted, target, clause, at) }
    code = clause.get(at) else continue
    start = from + gallop(sorted[from..to], other => other[depth] < code)
    end = start + gallop(sorted[start..to], other => other[depth] == code)
    proof if is_here {
      split_keeps_target(branch, sorted, target, clause, at, start, end)
    }

    proof split_lessens_work(branch, start, end, at, clause.size)
    if end < to { branches.push(Branch { from: end, to, depth, next: at + 1 }) }
    if start < end {
      branches.push(Branch { from: start, to: end, depth: depth + 1, next: at + 1 })
    }
  }

  false
}

fn is_subset(small: [Code], large: [Code], edit budget: Budget) -> Bool fails TooLarge {
  claim budget.bound == (old budget).bound
  claim if fails TooLarge(failure) { is_for_work(failure, budget.bound) }
  claim if succeeds and result { absorbs(small, large) }
  claim if succeeds and is_rising(small) and is_rising(large) and absorbs(small, large) { result }

  var at = 0
  for done, code in small {
    invariant if is_rising(small) and is_rising(large) {
      every later in small[done..] { at == 0 or large[at - 1] < later }
    }

    budget.spend(1)
    at += gallop(large[at..], other => other < code)
    if large.get(at) != code { return false }
  }

  true
}

// Gives the same answer as partition_point, but sooner if that's near the start, as it mostly is
// here.
pub fn gallop<T>(items: [T], is_before: fn(T) -> Bool) -> Size {
  claim result <= items.size
  claim if every item in items { is_before(item) returns _ } {
    (result == 0 or is_before(items[result - 1]))
      and (result == items.size or not is_before(items[result]))
  }

  var low = 0, step = 1
  while low + step <= items.size and is_before(items[low + step - 1]) {
    low += step
    step *= 2
  }

  low + items[low..min(low + step - 1, items.size)].partition_point(is_before)
}

// An assignment, as the value of each condition by its number.
pub spec data Values { by_number: List<Bool> }

pub spec fn code_holds(code: Int, values: Values) -> Bool {
  (values.by_number.get(code / 2) else false) != (code % 2 == 1)
}

pub spec fn opposite_of(code: Int) -> Int {
  if code % 2 == 0 { code + 1 } else { code - 1 }
}

pub spec fn any_holds(codes: [Code], values: Values) -> Bool {
  any code in codes { code_holds(code, values) }
}

pub spec fn all_hold(clauses: [Clause], values: Values) -> Bool {
  every clause in clauses { any_holds(clause, values) }
}

pub spec fn absorbs(small: [Code], large: [Code]) -> Bool {
  every code in small { large.has(code) }
}

// Whether the literals are in order, with no condition twice.
pub spec fn is_rising(codes: [Code]) -> Bool {
  every j in 0..codes.size {
    every i in 0..j { codes[i] / 2 < codes[j] / 2 }
  }
}

pub spec fn are_rising(clauses: [Clause]) -> Bool {
  every clause in clauses { is_rising(clause) }
}

// Whether no clause has all of another's literals, which also means that none is repeated.
pub spec fn none_absorbed(clauses: [Clause]) -> Bool {
  every i in 0..clauses.size {
    every j in 0..clauses.size { i == j or not absorbs(clauses[i], clauses[j]) }
  }
}

spec fn is_searchable(clauses: [Clause]) -> Bool { are_rising(clauses) and is_in_order(clauses) }

spec fn is_in_order(clauses: [Clause]) -> Bool {
  every j in 0..clauses.size {
    every i in 0..j { not (clauses[j] < clauses[i]) }
  }
}

spec fn are_distinct(clauses: [Clause]) -> Bool {
  every j in 0..clauses.size {
    every i in 0..j { clauses[i] != clauses[j] }
  }
}
