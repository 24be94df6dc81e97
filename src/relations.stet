// Reduces clauses by what the facts say of a formula's conditions.
//
// A reduced list only depends on what its clauses mean. So reducing each step of an expansion gives
// the same form as reducing once at the end.

import ./answers { Answer, Answers, Index, are_consistent, are_paired, clash, differ, condensed }
import ./budget { Budget, clause_cost }
import ./bulk { bulk_of }
import ./clause {
  Clause, Code, Values, all_hold, any_holds, are_rising, clause_of, code_holds, code_of, has_subset,
  is_rising, none_absorbed, opposite, without_absorbed,
}
import ./facts { Facts, answers_for }
import ./limit { TooLarge, is_for_work }

// Each literal's stand-in is the first that means the same, or none if it never holds. Both lists
// are empty if the conditions are unrelated.
pub type Relations { pub readonly answers: Answers, pub readonly stand_ins: List<Code?> }

pub const unrelated = Relations { answers: [], stand_ins: [] }

pub fn Relations.among<T: Owned + Copy + Key>(
  conditions: Set<T>,
  facts: Facts<T>,
  edit budget: Budget,
) -> Relations fails TooLarge {
  Relations.new(answers_for(conditions, facts, edit budget), edit budget)
}

fn Relations.new(take answers: Answers, edit budget: Budget) -> Relations fails TooLarge {
  claim budget.bound == (old budget).bound
  claim if fails TooLarge(failure) { is_for_work(failure, budget.bound) }
  claim if succeeds {
    every values: Values {
      if are_consistent(old answers, values) { result.allow(values) }
    }
  }

  claim if succeeds and are_paired(old answers) {
    result.is_complete() and every values: Values {
      if are_consistent(result.answers, values) { are_consistent(old answers, values) }
    }
  }

  stand_ins = stand_ins_of(answers, edit budget)
  useful = condensed(answers, edit budget)
  if useful.all(given => given.is_empty()) { return unrelated }
  Relations { answers: useful, stand_ins }
}

pub fn Relations.is_empty(self) -> Bool { @answers.is_empty() }

fn Relations.is_related(self, code: Code) -> Bool {
  not (@answers[code].is_empty() and @answers[opposite(code)].is_empty())
}

pub fn Relations.can_hold(self, code: Code) -> Bool { @stand_ins[code] is not none }

fn stand_ins_of(answers: Answers, edit budget: Budget) -> List<Code?> fails TooLarge {
  claim budget.bound == (old budget).bound
  claim if fails TooLarge(failure) { is_for_work(failure, budget.bound) }
  claim if succeeds {
    every values: Values {
      if are_consistent(answers, values) { stand_in_well(result, values) }
    }
  }

  claim if succeeds and are_paired(answers) { rule_out_clashes(result, answers) }

  // Conditions that imply each other lead to the same facts, and so give the same answers.
  var first_to_give = Map<List<Answer>, Code>(), stand_ins = List<Code?>()
  for number in 0..answers.size / 2 {
    invariant stand_ins.size == 2 * number

    code = code_of(number, false)
    if answers[code].is_empty() {
      stand_ins.extend([code, opposite(code)])
    } else if Index.new([code], answers, edit budget).has_clash() {
      stand_ins.extend([none, opposite(code)])
    } else {
      first = first_to_give.get_or_insert(answers[code].sorted(), code)
      same = if implies(code, first, answers) and implies(first, code, answers) {
        first
      } else {
        code
      }

      stand_ins.extend([same, opposite(same)])
    }
  }

  stand_ins
}

fn implies(premise: Code, conclusion: Code, answers: Answers) -> Bool {
  claim every values: Values {
    if result and are_consistent(answers, values) and code_holds(premise, values) {
      code_holds(conclusion, values)
    }
  }

  answers[premise].any(one => answers[opposite(conclusion)].any(other => differ(one, other)))
}

// Sorts the clauses, and drops each clause and literal that isn't needed. It's quicker if many of
// them are also in a list that was reduced `before`, since none of those implies another.
pub fn Relations.reduced(
  self,
  take clauses: List<Clause>,
  edit budget: Budget,
  before: [Clause] = [],
) -> List<Clause> fails TooLarge {
  claim budget.bound == (old budget).bound
  claim if fails TooLarge(failure) { is_for_work(failure, budget.bound) }
  claim if succeeds {
    every values: Values {
      if @allow(values) { all_hold(result, values) == all_hold(old clauses, values) }
    }
  }

  claim if succeeds and are_rising(old clauses) { are_rising(result) and none_absorbed(result) }
  claim if succeeds { bulk_of(result).at_most(bulk_of(old clauses)) }

  if @is_empty() { return without_absorbed(clauses, edit budget) }

  var short = List<Clause>()
  for at, clause in take clauses {
    invariant if are_rising(old clauses) { are_rising(short) }
    invariant bulk_of(short).at_most(bulk_of((old clauses)[..at]))
    invariant every values: Values {
      if @allow(values) {
        all_hold(short, values) == all_hold((old clauses)[..at], values)
      }
    }

    if @shortened(clause, edit budget) is some(kept) { short.push(kept) }
  }

  @without_implied(without_absorbed(short, edit budget), before, edit budget)
}

// Drops each literal that implies another in the clause. Returns none if the clause always holds.
fn Relations.shortened(self, take clause: Clause, edit budget: Budget) -> Clause? fails TooLarge {
  claim budget.bound == (old budget).bound
  claim if fails TooLarge(failure) { is_for_work(failure, budget.bound) }
  claim if succeeds and result is some(short) {
    short.size <= (old clause).size and if is_rising(old clause) { is_rising(short) }
  }

  claim if succeeds {
    every values: Values {
      if @allow(values) {
        any_holds(old clause, values)
          == if result is some(short) { any_holds(short, values) } else { true }
      }
    }
  }

  if not clause.any(code => @is_related(code)) { return clause }
  budget.spend(clause_cost + clause.size)
  var codes = try clause_of(clause.filter_map(code => @stand_ins[code]))

  // These all hold wherever the clause doesn't.
  opposites = Index.new(codes.map(opposite), @answers, edit budget)
  if opposites.has_clash() { return none }

  var dropped = Set<Code>()
  for code in codes {
    invariant every values: Values {
      if @allow(values) and any_holds(codes, values) {
        any other in codes { not dropped.has(other) and code_holds(other, values) }
      }
    }

    implied = opposites.clashing(@answers[code], edit budget).map(opposite)
    if implied.any(other => other != code and not dropped.has(other)) { dropped.add(code) }
  }

  codes.retain(code => not dropped.has(code))
  codes
}

// Drops each of the sorted clauses that another implies.
fn Relations.without_implied(
  self,
  clauses: [Clause],
  before: [Clause],
  edit budget: Budget,
) -> List<Clause> fails TooLarge {
  claim budget.bound == (old budget).bound
  claim if fails TooLarge(failure) { is_for_work(failure, budget.bound) }
  claim if succeeds and are_rising(clauses) and none_absorbed(clauses) {
    are_rising(result) and none_absorbed(result)
  }

  claim if succeeds { bulk_of(result).at_most(bulk_of(clauses)) }
  claim if succeeds {
    every values: Values {
      if @allow(values) { all_hold(result, values) == all_hold(clauses, values) }
    }
  }

  index = @index_of(clauses, edit budget)
  is_safe = @find_safe(clauses, before, edit budget)
  var kept = List<Clause>()
  for at, clause in clauses {
    invariant bulk_of(kept).at_most(bulk_of(clauses[..at]))
    invariant every done in kept { clauses[..at].has(done) }
    invariant every values: Values {
      if @allow(values) {
        (all_hold(kept, values) and all_hold(clauses[at..], values)) == all_hold(clauses, values)
      }
    }

    if is_safe[at] {
      kept.push(clause)
      continue
    }

    // A clause implies this one if it only has literals that do.
    wide = @widened(clause, index, edit budget) else continue
    is_implied = wide.size > clause.size
      and (has_subset(kept, wide, wide.size, edit budget)
        or has_subset(clauses[at + 1..], wide, wide.size, edit budget))
    if not is_implied { kept.push(clause) }
  }

  kept
}

// Finds the clauses that were there before, and that no new one implies. Searching all of the
// others for each would take the square of their number, though a step often only changes a few.
fn Relations.find_safe(self, clauses: [Clause], before: [Clause], edit budget: Budget) -> List<Bool>
    fails TooLarge {
  claim budget.bound == (old budget).bound
  claim if fails TooLarge(failure) { is_for_work(failure, budget.bound) }

  new = clauses.filter(clause => not is_among(clause, before))

  // If most are new, the search is little shorter, and it would be done twice for some.
  if 2 * new.size > clauses.size { return List.filled(clauses.size, false) }

  index = @index_of(new, edit budget)
  clauses.map(
    clause => is_among(clause, before)
      and @widened(clause, index, edit budget) is some(wide)
      and not has_subset(new, wide, wide.size, edit budget)
  )
}

fn is_among(clause: Clause, sorted: [Clause]) -> Bool {
  sorted.get(sorted.partition_point(other => other < clause)) == clause
}

// Only the literals that are in use matter. A list's members are mostly used just one way round,
// and then none of them implies another.
fn Relations.index_of(self, clauses: [Clause], edit budget: Budget) -> Index fails TooLarge {
  var in_use = Set<Code>()
  for clause in clauses {
    in_use.extend(clause.filter(code => not @answers[code].is_empty()))
  }

  Index.new(in_use.keys(), @answers, edit budget)
}

// Adds each literal in the index that implies the clause, which leaves its meaning as it was.
fn Relations.widened(self, clause: Clause, index: Index, edit budget: Budget) -> Clause?
    fails TooLarge {
  claim budget.bound == (old budget).bound
  claim if fails TooLarge(failure) { is_for_work(failure, budget.bound) }
  claim if succeeds and index.is_from(@answers) {
    every values: Values {
      if @allow(values) {
        any_holds(clause, values)
          == if result is some(wide) { any_holds(wide, values) } else { true }
      }
    }
  }

  var codes = copy clause
  for code in clause {
    invariant every values: Values {
      if index.is_from(@answers) and @allow(values) {
        any_holds(codes, values) == any_holds(clause, values)
      }
    }

    codes.append(index.clashing(@answers[opposite(code)], edit budget))
  }

  clause_of(codes)
}

// Whether the values agree with all that's known of the conditions.
pub spec fn Relations.allow(self, values: Values) -> Bool {
  are_consistent(@answers, values) and stand_in_well(@stand_ins, values)
}

spec fn stand_in_well(stand_ins: [Code?], values: Values) -> Bool {
  every code, stand_in in stand_ins {
    code_holds(code, values) == (stand_in is some(same) and code_holds(same, values))
  }
}

// Whether each literal has an opposite, and each that clashes with itself is known never to hold.
pub spec fn Relations.is_complete(self) -> Bool {
  @answers.size % 2 == 0 and rule_out_clashes(@stand_ins, @answers)
}

spec fn rule_out_clashes(stand_ins: [Code?], answers: Answers) -> Bool {
  every code in 0..min(stand_ins.size, answers.size) {
    if clash(answers[code], answers[code]) { stand_ins[code] is none }
  }
}
