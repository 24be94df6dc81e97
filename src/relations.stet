// Reduces clauses by what the facts say of a formula's conditions.
//
// A reduced list only depends on what its clauses mean. So reducing each step of an expansion gives
// the same form as reducing once at the end.

import ./answers {
  Answer, Answers, Index, are_consistent, are_paired, clash, answers_clash, condensed,
}
import ./budget { Budget, clause_cost }
import ./bulk { bulk_of }
import ./clause {
  Clause, Code, Values, all_hold, any_holds, are_rising, clause_of, code_holds, code_of, has_subset,
  is_rising, none_absorbed, opposite, without_absorbed,
}
import ./facts { Facts, answers_for }
import ./limit { TooLarge, is_for_work }

// Each literal's stand-in is the first that means the same, or none if it never holds. Both lists
// are empty if the conditions are unrelated.
pub type Relations { pub readonly answers: Answers, pub readonly stand_ins: List<Code?> }

pub const unrelated = Relations { answers: [], stand_ins: [] }

pub fn Relations.among<T: Owned + Copy + Key>(
  conditions: Set<T>,
  facts: Facts<T>,
  edit budget: Budget,
) -> Relations fails TooLarge {
  Relations.new(answers_for(conditions, facts, edit budget), edit budget)
}

fn Relations.new(take answers: Answers, edit budget: Budget) -> Relations fails TooLarge {
  claim budget.bound == (old budget).bound
  claim if fails TooLarge(failure) { is_for_work(failure, budget.bound) }
  claim if succeeds {
    every values: Values {
      if are_consistent(old answers, values) { result.allow(values) }
    }
  }

  claim if succeeds and are_paired(old answers) {
    result.is_complete() and every values: Values {
      if are_consistent(result.answers, values) { are_consistent(old answers, values) }
    }
  }

  stand_ins = stand_ins_of(answers, edit budget)
  useful = condensed(answers, edit budget)
  if useful.all(given => given.is_empty()) { return unrelated }
  Relations { answers: useful, stand_ins }
}

pub fn Relations.is_empty(self) -> Bool { @answers.is_empty() }

fn Relations.is_related(self, code: Code) -> Bool {
  not (@answers[code].is_empty() and @answers[opposite(code)].is_empty())
}

pub fn Relations.can_hold(self, code: Code) -> Bool { @stand_ins[code] is not none }

fn stand_ins_of(answers: Answers, edit budget: Budget) -> List<Code?> fails TooLarge {
  claim budget.bound == (old budget).bound
  claim if fails TooLarge(failure) { is_for_work(failure, budget.bound) }
  claim if succeeds {
    every values: Values {
      if are_consistent(answers, values) { stand_in_well(result, values) }
    }
  }

  claim if succeeds and are_paired(answers) { rule_out_clashes(result, answers) }

  var first_to_give = Map<List<Answer>, Code>(), stand_ins = List<Code?>()
  for number in 0..answers.size / 2 {
    invariant stand_ins.size == 2 * number

    code = code_of(number, false)
    if answers[code].is_empty() {
      stand_ins.extend([code, opposite(code)])
    } else if Index.new([code], answers, edit budget).has_clash() {
      stand_ins.extend([none, opposite(code)])
    } else {
      // Conditions that imply each other lead to the same facts, and so give the same answers. The
      // converse holds too, since each answers for itself, so the test below always passes. It's
      // there for the proof, which then needs to know nothing of the map or of how answers are
      // made.
      first = first_to_give.get_or_insert(answers[code].sorted(), code)
      same = if implies(code, first, answers) and implies(first, code, answers) {
        first
      } else {
        code
      }

      stand_ins.extend([same, opposite(same)])
    }
  }

  stand_ins
}

fn implies(premise: Code, conclusion: Code, answers: Answers) -> Bool {
  claim every values: Values {
    if result and are_consistent(answers, values) and code_holds(premise, values) {
      code_holds(conclusion, values)
    }
  }

  answers[premise].any(one => answers[opposite(conclusion)].any(other => answers_clash(one, other)))
}

// Sorts the clauses, and drops each clause and literal that isn't needed. It's quicker if many of
// them are also in a list that was reduced `before`, since none of those implies another.
pub fn Relations.reduced(
  self,
  take clauses: List<Clause>,
  edit budget: Budget,
  before: [Clause] = [],
) -> List<Clause> fails TooLarge {
  claim budget.bound == (old budget).bound
  claim if fails TooLarge(failure) { is_for_work(failure, budget.bound) }
  claim if succeeds {
    every values: Values {
      if @allow(values) { all_hold(result, values) == all_hold(old clauses, values) }
    }
  }

  claim if succeeds and are_rising(old clauses) { are_rising(result) and none_absorbed(result) }
  claim if succeeds { bulk_of(result).at_most(bulk_of(old clauses)) }

  if @is_empty() { return without_absorbed(clauses, edit budget) }

  var short = List<Clause>()
  for at, clause in take clauses {
    invariant if are_rising(old clauses) { are_rising(short) }
    invariant bulk_of(short).at_most(bulk_of((old clauses)[..at]))
    invariant every values: Values {
      if @allow(values) {
        all_hold(short, values) == all_hold((old clauses)[..at], values)
      }
    }

    if @shortened(clause, edit budget) is some(kept) { short.push(kept) }
  }

  @without_implied(without_absorbed(short, edit budget), before, edit budget)
}

// Drops each literal that implies another in the clause. Returns none if the clause always holds.
fn Relations.shortened(self, take clause: Clause, edit budget: Budget) -> Clause? fails TooLarge {
  claim budget.bound == (old budget).bound
  claim if fails TooLarge(failure) { is_for_work(failure, budget.bound) }
  claim if succeeds and result is some(short) {
    short.size <= (old clause).size and if is_rising(old clause) { is_rising(short) }
  }

  claim if succeeds {
    every values: Values {
      if @allow(values) {
        any_holds(old clause, values)
          == if result is some(short) { any_holds(short, values) } else { true }
      }
    }
  }

  if not clause.any(code => @is_related(code)) { return clause }
  budget.spend(clause_cost + clause.size)
  var codes = try clause_of(clause.filter_map(code => @stand_ins[code]))

  // These all hold wherever the clause doesn't.
  opposites = Index.new(codes.map(opposite), @answers, edit budget)
  if opposites.has_clash() { return none }

  var dropped = Set<Code>()
  for code in codes {
    invariant every values: Values {
      if @allow(values) and any_holds(codes, values) {
        any other in codes { not dropped.has(other) and code_holds(other, values) }
      }
    }

    implied = opposites.clashing(@answers[code], edit budget).map(opposite)
    if implied.any(other => other != code and not dropped.has(other)) { dropped.add(code) }
  }

  codes.retain(code => not dropped.has(code))
  codes
}

// Drops each of the sorted clauses that another implies.
fn Relations.without_implied(
  self,
  clauses: [Clause],
  before: [Clause],
  edit budget: Budget,
) -> List<Clause> fails TooLarge {
  claim budget.bound == (old budget).bound
  claim if fails TooLarge(failure) { is_for_work(failure, budget.bound) }
  claim if succeeds and are_rising(clauses) and none_absorbed(clauses) {
    are_rising(result) and none_absorbed(result)
  }

  claim if succeeds { bulk_of(result).at_most(bulk_of(clauses)) }
  claim if succeeds {
    every values: Values {
      if @allow(values) { all_hold(result, values) == all_hold(clauses, values) }
    }
  }

  index = @index_of(clauses, edit budget)

  // Only a new clause can imply one from before, and a step often only changes a few. So those from
  // before are first searched for among the new ones alone, or this would take the square of their
  // number. If most are new, that search is little shorter, and some would need both.
  new = clauses.filter(clause => not is_among(clause, before))
  few_new: Index? = if 2 * new.size <= clauses.size { @index_of(new, edit budget) } else { none }
  var kept = List<Clause>()
  for at, clause in clauses {
    invariant bulk_of(kept).at_most(bulk_of(clauses[..at]))
    invariant every done in kept { clauses[..at].has(done) }
    invariant every values: Values {
      if @allow(values) {
        (all_hold(kept, values) and all_hold(clauses[at..], values)) == all_hold(clauses, values)
      }
    }

    is_still_needed = few_new is some(new_index)
      and is_among(clause, before)
      and not @is_implied(clause, new, [], new_index, always_searches: true, edit budget)
    if is_still_needed
        or not @is_implied(
          clause,
          kept,
          clauses[at + 1..],
          index,
          always_searches: false,
          edit budget,
        ) {
      kept.push(clause)
    }
  }

  kept
}

// Says whether the clause always holds, or is implied by one in either of two sorted lists. The
// index has their literals, and none of them absorbs this clause.
fn Relations.is_implied(
  self,
  clause: Clause,
  others: [Clause],
  more: [Clause],
  index: Index,
  always_searches: Bool,
  edit budget: Budget,
) -> Bool fails TooLarge {
  claim budget.bound == (old budget).bound
  claim if fails TooLarge(failure) { is_for_work(failure, budget.bound) }
  claim if succeeds and result and index.is_from(@answers) {
    every values: Values {
      if @allow(values) and all_hold(others, values) and all_hold(more, values) {
        any_holds(clause, values)
      }
    }
  }

  // A clause implies this one if it only has literals that do.
  wide = @widened(clause, index, edit budget) else return true

  // With nothing added there's nothing to find. So always_searches never changes the answer, but it
  // does change the count of work, which users have chosen their bounds by.
  (always_searches or wide.size > clause.size)
    and (has_subset(others, wide, wide.size, edit budget)
      or has_subset(more, wide, wide.size, edit budget))
}

fn is_among(clause: Clause, sorted: [Clause]) -> Bool {
  sorted.get(sorted.partition_point(other => other < clause)) == clause
}

// Only the literals that are in use matter. A list's members are mostly used just one way round,
// and then none of them implies another.
fn Relations.index_of(self, clauses: [Clause], edit budget: Budget) -> Index fails TooLarge {
  var in_use = Set<Code>()
  for clause in clauses {
    in_use.extend(clause.filter(code => not @answers[code].is_empty()))
  }

  Index.new(in_use.keys(), @answers, edit budget)
}

// Adds each literal in the index that implies the clause, which leaves its meaning as it was.
fn Relations.widened(self, clause: Clause, index: Index, edit budget: Budget) -> Clause?
    fails TooLarge {
  claim budget.bound == (old budget).bound
  claim if fails TooLarge(failure) { is_for_work(failure, budget.bound) }
  claim if succeeds and index.is_from(@answers) {
    every values: Values {
      if @allow(values) {
        any_holds(clause, values)
          == if result is some(wide) { any_holds(wide, values) } else { true }
      }
    }
  }

  var codes = copy clause
  for code in clause {
    invariant every values: Values {
      if index.is_from(@answers) and @allow(values) {
        any_holds(codes, values) == any_holds(clause, values)
      }
    }

    codes.append(index.clashing(@answers[opposite(code)], edit budget))
  }

  clause_of(codes)
}

// Whether the values agree with all that's known of the conditions.
pub spec fn Relations.allow(self, values: Values) -> Bool {
  are_consistent(@answers, values) and stand_in_well(@stand_ins, values)
}

spec fn stand_in_well(stand_ins: [Code?], values: Values) -> Bool {
  every code, stand_in in stand_ins {
    code_holds(code, values) == (stand_in is some(same) and code_holds(same, values))
  }
}

// Whether each literal has an opposite, and each that clashes with itself is known never to hold.
pub spec fn Relations.is_complete(self) -> Bool {
  @answers.size % 2 == 0 and rule_out_clashes(@stand_ins, @answers)
}

spec fn rule_out_clashes(stand_ins: [Code?], answers: Answers) -> Bool {
  every code in 0..min(stand_ins.size, answers.size) {
    if clash(answers[code], answers[code]) { stand_ins[code] is none }
  }
}
