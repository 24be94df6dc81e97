// Shows that a literal's answers are right under each possible assignment where it holds, so that
// literals which clash never hold together.

part of facts

// Whether each link comes from a fact.
spec fn are_stated<T: Owned>(links: [Links], conditions: [T], stated: [Fact<T>]) -> Bool {
  links.size == conditions.size and every from, own in links {
    (every to in own.implied {
      to < conditions.size and any fact in stated {
        fact is :implies(premise, conclusion)
          and identical(premise, conditions[from])
          and identical(conclusion, conditions[to])
      }
    })
      and every at in own.lists {
        at < stated.size
          and stated[at] is :at_most_one(members)
          and any member in members { identical(member, conditions[from]) }
      }
  }
}

// `truth` has the value of each of the facts' conditions, by its position.
spec fn is_true_in(truth: Values, position: Int) -> Bool {
  truth.by_number.get(position) else false
}

spec fn are_kept(links: [Links], truth: Values) -> Bool {
  (every from, own in links {
    every to in own.implied {
      if is_true_in(truth, from) { is_true_in(truth, to) }
    }
  })
    and every a in 0..links.size {
      every b in 0..links.size {
        every list in links[a].lists {
          if links[b].lists.has(list) and is_true_in(truth, a) and is_true_in(truth, b) { a == b }
        }
      }
    }
}

spec fn is_right(answer: Answer, links: [Links], truth: Values) -> Bool {
  if answer.question < links.size {
    answer.choice == Int(is_true_in(truth, answer.question))
  } else {
    answer.choice < links.size
      and is_true_in(truth, answer.choice)
      and any list in links[answer.choice].lists { links.size + list == answer.question }
  }
}

spec fn are_right(answers: Answers, values: Values, links: [Links], truth: Values) -> Bool {
  every code, given in answers {
    if code_holds(code, values) {
      every answer in given { is_right(answer, links, truth) }
    }
  }
}

proof fn links_are_kept<T: Owned + Copy + Key>(facts: Facts<T>, under: Assignment<T>) {
  require facts.allow(under)
  claim are_kept(facts.links, values_of(facts.conditions, under))
}

proof fn right_answers_agree(answers: Answers, values: Values, links: [Links], truth: Values) {
  require are_kept(links, truth), are_right(answers, values, links, truth)
  claim are_consistent(answers, values)
}

// The rest shows the converse. If none of the literals that hold clash, then making true just what
// they lead to keeps every fact.

spec fn has_link(links: [Links], from: Int, to: Int) -> Bool {
  0 <= from < links.size and any own in links[from].implied { own == to }
}

spec fn is_listed(links: [Links], position: Int, list: Int) -> Bool {
  0 <= position < links.size and any own in links[position].lists { own == list }
}

// Whether the links have all that the fact says.
spec fn is_linked<T: Owned + Copy + Key>(
  fact: Fact<T>,
  links: [Links],
  conditions: Set<T>,
) -> Bool {
  opaque
  match fact {
    :implies(premise, conclusion) =>
      has_link(links, place_of(premise, conditions), place_of(conclusion, conditions))
    :at_most_one(members) => any list: Size {
      every member in members { is_listed(links, place_of(member, conditions), list) }
    }
  }
}

spec fn share_a_list(links: [Links], positions: [Size]) -> Bool {
  opaque
  any list: Size {
    every position in positions { is_listed(links, position, list) }
  }
}

spec fn has_grown(before: [Links], after: [Links]) -> Bool {
  every from, own in before {
    (every to in own.implied { has_link(after, from, to) })
      and every list in own.lists { is_listed(after, from, list) }
  }
}

proof fn list_is_shared(links: [Links], positions: [Size], list: Size) {
  require every position in positions { is_listed(links, position, list) }
  claim share_a_list(links, positions)
}

proof fn members_are_linked<T: Owned + Copy + Key>(
  fact: Fact<T>,
  positions: [Size],
  links: [Links],
  conditions: Set<T>,
) {
  require share_a_list(links, positions)
  require fact is :at_most_one(members) and every member in members {
    any position in positions { position == place_of(member, conditions) }
  }

  claim is_linked(fact, links, conditions)
}

proof fn growing_keeps_links<T: Owned + Copy + Key>(
  before: [Links],
  after: [Links],
  conditions: Set<T>,
) {
  require has_grown(before, after)
  claim every fact: Fact<T> {
    if is_linked(fact, before, conditions) { is_linked(fact, after, conditions) }
  }

  claim every positions: List<Size> {
    if share_a_list(before, positions) { share_a_list(after, positions) }
  }
}

spec fn place_of<T: Owned + Copy + Key>(condition: T, conditions: Set<T>) -> Int {
  conditions.position(condition) else -1
}

spec fn stay_inside(links: [Links]) -> Bool {
  every own in links {
    every to in own.implied { to < links.size }
  }
}

spec fn gives(given: [Answer], question: Int, choice: Int) -> Bool {
  any answer in given { answer.question == question and answer.choice == choice }
}

// Whether the answers say that the condition at this position holds, wherever that's asked.
spec fn is_answered(position: Int, given: [Answer], links: [Links], mentioned: Set<Int>) -> Bool {
  opaque
  0 <= position < links.size
    and (if mentioned.has(position) { gives(given, position, 1) })
    and every list in links[position].lists { gives(given, links.size + list, position) }
}

proof fn stays_answered(before: [Answer], after: [Answer], links: [Links], mentioned: Set<Int>) {
  require before.is_prefix_of(after)
  claim every position: Size {
    if is_answered(position, before, links, mentioned) {
      is_answered(position, after, links, mentioned)
    }
  }
}

spec data Reach { positions: List<Size> }

spec fn Reach.has(self, position: Int) -> Bool {
  any own in @positions { own == position }
}

spec fn Reach.is_closed(self, given: [Answer], links: [Links], mentioned: Set<Int>) -> Bool {
  every position in @positions {
    is_answered(position, given, links, mentioned)
      and every to in links[position].implied { @has(to) }
  }
}

// Whether the condition is answered, and so is all that it implies, through any chain.
spec fn is_answered_onward(
  given: [Answer],
  position: Int,
  links: [Links],
  mentioned: Set<Int>,
) -> Bool {
  opaque
  any reach: Reach {
    reach.has(position) and reach.is_closed(given, links, mentioned)
  }
}

proof fn reach_is_answered(
  reach: Reach,
  given: [Answer],
  position: Int,
  links: [Links],
  mentioned: Set<Int>,
) {
  require reach.has(position), reach.is_closed(given, links, mentioned)
  claim is_answered_onward(given, position, links, mentioned)
}

proof fn answered_further(given: [Answer], position: Int, links: [Links], mentioned: Set<Int>) {
  about is_answered_onward(given, position, links, mentioned)
  claim if is_answered_onward(given, position, links, mentioned) {
    is_answered(position, given, links, mentioned)
      and every to in links[position].implied { is_answered_onward(given, to, links, mentioned) }
  }
}

// Whether each of the conditions has all of its answers.
spec fn are_full<T: Owned + Copy + Key>(
  answers: Answers,
  conditions: [T],
  facts: Facts<T>,
  mentioned: Set<Int>,
) -> Bool {
  every number, condition in conditions {
    if facts.conditions.position(condition) is some(start) {
      mentioned.has(start)
        and 2 * number + 1 < answers.size
        and is_answered_onward(answers[2 * number], start, facts.links, mentioned)
        and gives(answers[2 * number + 1], start, 0)
    }
  }
}

spec fn is_forced(
  position: Int,
  answers: Answers,
  values: Values,
  links: [Links],
  mentioned: Set<Int>,
) -> Bool {
  opaque
  any code in 0..answers.size {
    code_holds(code, values) and is_answered_onward(answers[code], position, links, mentioned)
  }
}

spec fn forced_by(answers: Answers, values: Values, links: [Links], mentioned: Set<Int>) -> Values {
  opaque

  claim result.by_number.size == links.size
  claim every position in 0..links.size {
    result.by_number[position] == is_forced(position, answers, values, links, mentioned)
  }

  Values {
    by_number: range_list(0, links.size)
      .map(position => is_forced(position, answers, values, links, mentioned)),
  }
}

proof fn forced_keeps_links(answers: Answers, values: Values, links: [Links], mentioned: Set<Int>) {
  require are_consistent(answers, values)
  claim are_kept(links, forced_by(answers, values, links, mentioned))
}

// The facts' conditions have their values from `truth`, and all others from `under`.
spec fn overlaid<T: Owned + Copy + Key>(
  under: Assignment<T>,
  conditions: Set<T>,
  truth: Values,
) -> Assignment<T> {
  opaque

  claim every condition: T {
    result.has(condition)
      == if conditions.position(condition) is some(position) {
        is_true_in(truth, position)
      } else {
        under.has(condition)
      }
  }

  Assignment {
    true_conditions: conditions.keys()
        .filter(condition => is_true_in(truth, place_of(condition, conditions)))
      + under.true_conditions.filter(condition => not conditions.has(condition)),
  }
}

proof fn kept_links_allow<T: Owned + Copy + Key>(
  facts: Facts<T>,
  under: Assignment<T>,
  truth: Values,
) {
  require are_kept(facts.links, truth)
  claim facts.allow(overlaid(under, facts.conditions, truth))
}

proof fn forced_is_possible<T: Owned + Copy + Key>(
  answers: Answers,
  conditions: Set<T>,
  facts: Facts<T>,
  mentioned: Set<Int>,
  under: Assignment<T>,
) {
  require are_full(answers, conditions.keys(), facts, mentioned)
  require are_consistent(answers, values_of(conditions, under))
  claim any possible: Assignment<T> {
    facts.allow(possible) and agree_on(conditions.keys(), possible, under)
  }

  values = values_of(conditions, under)
  truth = forced_by(answers, values, facts.links, mentioned)
  forced_keeps_links(answers, values, facts.links, mentioned)
  kept_links_allow(facts, under, truth)
  prove every number, condition in conditions.keys() {
    if facts.conditions.position(condition) is some(start) {
      is_true_in(truth, start) == under.has(condition)
    }
  } by {
    prove code_holds(2 * number, values) == under.has(condition)
  }
}

proof fn full_answers_suffice<T: Owned + Copy + Key>(
  answers: Answers,
  conditions: Set<T>,
  facts: Facts<T>,
  mentioned: Set<Int>,
) {
  require are_full(answers, conditions.keys(), facts, mentioned)
  claim every under: Assignment<T> {
    if are_consistent(answers, values_of(conditions, under)) {
      any possible: Assignment<T> {
        facts.allow(possible) and agree_on(conditions.keys(), possible, under)
      }
    }
  } by {
    forced_is_possible(answers, conditions, facts, mentioned, under)
  }
}
