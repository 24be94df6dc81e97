// What a user has said about how their conditions are related.

part proofs/facts

import ./answers { Answer, Answers, are_consistent, are_paired }
import ./budget { Budget }
import ./clause { Values, code_holds, code_of }
import ./formula { Assignment, agree_on, is_given_by }
import ./limit { TooLarge, is_for_work }

// The first condition implies the second, or at most one of the list holds. It may be that none
// does, and a condition that's listed twice only counts once.
pub type Fact<T: Owned> = implies(T, T) | at_most_one(List<T>)

// Make this once, and pass it to any number of rewrites. Each only reads the facts that its own
// conditions lead to.
pub type Facts<T: Owned + Copy + Key> {
  stated: List<Fact<T>>,
  conditions: Set<T>,
  links: List<Links>,
}
  claim are_stated(@links, @conditions.keys(), @stated)
  claim every fact in @stated { is_linked(fact, @links, @conditions) }

// What's stated of one condition: the positions of those that it implies, and of the facts that
// list it. Repeats are left out, so that they can't change the count of work.
data Links { implied: List<Size> = [], lists: List<Size> = [] }

// The work of following a link, which takes a lookup in a set that may be large.
const link_cost = 12

pub fn Facts.new<T: Owned + Copy + Key>(take stated: List<Fact<T>>) -> Facts<T> {
  claim every under: Assignment<T> {
    result.allow(under) == every fact in old stated { fact.holds(under) }
  }

  var conditions = Set<T>()
  for fact in stated {
    match fact {
      :implies(premise, conclusion) => conditions.extend([premise, conclusion])
      :at_most_one(members) => conditions.extend(members)
    }
  }

  var links = List.filled(conditions.size, Links {})
  var implications = Set<(Size, Size)>(), lists = Set<List<Size>>()
  for at, fact in stated {
    invariant are_stated(links, conditions.keys(), stated)
    invariant every done in stated[..at] { is_linked(done, links, conditions) }
    invariant every pair in implications { has_link(links, pair.0, pair.1) }
    invariant every known in lists { share_a_list(links, known) }

    spec before = links
    match fact {
      :implies(premise, conclusion) => {
        (from, to) = (position_in(conditions, premise), position_in(conditions, conclusion))
        if implications.add((from, to)) { links[from].implied.push(to) }
      }
      :at_most_one(members) => {
        var positions = members.map(member => position_in(conditions, member)).sorted()
        positions.dedup()
        prove every position in positions {
          position < conditions.size
            and any member in members { identical(member, conditions.keys()[position]) }
        }

        if lists.add(positions) {
          for done, position in positions {
            invariant are_stated(links, conditions.keys(), stated)
            invariant has_grown(before, links)
            invariant every earlier in positions[..done] { is_listed(links, earlier, at) }

            links[position].lists.push(at)
          }

          proof list_is_shared(links, positions, at)
        }

        proof members_are_linked(fact, positions, links, conditions)
      }
    }

    proof growing_keeps_links(before, links, conditions)
  }

  Facts { stated, conditions, links }
}

fn position_in<T: Owned + Key>(conditions: Set<T>, condition: T) -> Size {
  conditions.position(condition) else panic("every condition has been gathered")
}

// Says whether an assignment keeps every fact, given a way to test each condition.
pub fn Facts.is_possible(self, is_true: fn(T) -> Bool) -> Bool {
  claim every under: Assignment<T> {
    if is_given_by(under, is_true) { result == @allow(under) }
  }

  @stated.all(fact => is_kept(fact, is_true))
}

fn is_kept<T: Owned + Key>(fact: Fact<T>, is_true: fn(T) -> Bool) -> Bool {
  claim every under: Assignment<T> {
    if is_given_by(under, is_true) { result == fact.holds(under) }
  }

  match fact {
    :implies(premise, conclusion) => not is_true(premise) or is_true(conclusion)
    :at_most_one(members) => {
      first = members.find_where(is_true) else return true
      members.all(member => member == members[first] or not is_true(member))
    }
  }
}

// Works out the answers that each literal of a formula's conditions gives. The result is empty if
// the facts mention none of them.
//
// The questions are whether each of those conditions holds, and then which member of each list
// does. A condition answers for all that it implies. Its negation only answers for itself, which is
// enough for the two to clash, and so nothing has to follow an implication backwards. There's a
// worked example at the top of answers.stet.
//
// A question is numbered by its condition's position, with the choices 1 for yes and 0 for no. The
// lists' questions come after those, and a choice there is the position of a member.
pub fn answers_for<T: Owned + Copy + Key>(
  conditions: Set<T>,
  facts: Facts<T>,
  edit budget: Budget,
) -> Answers fails TooLarge {
  claim budget.bound == (old budget).bound
  claim if fails TooLarge(failure) { is_for_work(failure, budget.bound) }
  claim if succeeds {
    every under: Assignment<T> {
      if facts.allow(under) { are_consistent(result, values_of(conditions, under)) }
    }
  }

  claim if succeeds { are_paired(result) }
  claim if succeeds {
    every under: Assignment<T> {
      if are_consistent(result, values_of(conditions, under)) {
        any possible: Assignment<T> {
          facts.allow(possible) and agree_on(conditions.keys(), possible, under)
        }
      }
    }
  }

  mentioned = Set.of(conditions.filter_map(condition => facts.conditions.position(condition)))
  proof if mentioned.is_empty() { full_answers_suffice([], conditions, facts, mentioned) }
  if mentioned.is_empty() { return [] }

  prove every under: Assignment<T> {
    if facts.allow(under) { are_kept(facts.links, values_of(facts.conditions, under)) }
  } by {
    links_are_kept(facts, under)
  }

  var answers = List.filled(2 * conditions.size, List<Answer>())
  for number in 0..conditions.size {
    invariant answers.size == 2 * conditions.size
    invariant are_paired(answers)
    invariant are_full(answers, conditions.keys()[..number], facts, mentioned)
    invariant every under: Assignment<T> {
      if facts.allow(under) {
        are_right(
          answers,
          values_of(conditions, under),
          facts.links,
          values_of(facts.conditions, under),
        )
      }
    }

    start = facts.conditions.position(conditions.key_at(number)) else continue
    answers[code_of(number, false)] = answers_from(start, facts.links, mentioned, edit budget)
    answers[code_of(number, true)] = [Answer { question: start, choice: 0 }]
  }

  prove every under: Assignment<T> {
    if facts.allow(under) { are_consistent(answers, values_of(conditions, under)) }
  } by {
    right_answers_agree(
      answers,
      values_of(conditions, under),
      facts.links,
      values_of(facts.conditions, under),
    )
  }

  proof full_answers_suffice(answers, conditions, facts, mentioned)
  answers
}

// The answers that follow if the condition at `start` holds.
fn answers_from(
  start: Size,
  links: [Links],
  mentioned: Set<Int>,
  edit budget: Budget,
) -> List<Answer> fails TooLarge {
  claim budget.bound == (old budget).bound
  claim if fails TooLarge(failure) { is_for_work(failure, budget.bound) }
  claim if succeeds {
    every truth: Values {
      if are_kept(links, truth) and is_true_in(truth, start) {
        every answer in result { is_right(answer, links, truth) }
      }
    }
  }

  claim if succeeds and start < links.size and stay_inside(links) {
    is_answered_onward(result, start, links, mentioned)
  }

  var reached = Set.of([start]), answers = List<Answer>()
  for at in 0..links.size {
    invariant every truth: Values {
      if are_kept(links, truth) and is_true_in(truth, start) {
        (every position in reached { is_true_in(truth, position) })
          and every answer in answers { is_right(answer, links, truth) }
      }
    }

    invariant at <= reached.size and reached.has(start)
    invariant if start < links.size and stay_inside(links) {
      every position in reached.keys() { position < links.size }
    }

    invariant every position in reached.keys()[..at] {
      is_answered(position, answers, links, mentioned)
    }

    invariant every position in reached.keys()[..at] {
      position < links.size and every to in links[position].implied { reached.has(to) }
    }

    if at == reached.size { break }
    position = reached.key_at(at)
    Links { implied, lists } = links[position]
    budget.spend(link_cost * (1 + implied.size + lists.size))
    reached.extend(implied)
    spec before = answers
    if mentioned.has(position) { answers.push(Answer { question: position, choice: 1 }) }
    for list in lists {
      invariant if mentioned.has(position) { gives(answers, position, 1) }

      answers.push(Answer { question: links.size + list, choice: position })
    }

    prove is_answered(position, answers, links, mentioned)
    proof stays_answered(before, answers, links, mentioned)
  }

  proof if start < links.size and stay_inside(links) {
    pigeonhole_in_range(reached.keys(), position => position, 0, links.size)
    reach_is_answered(Reach { positions: reached.keys() }, answers, start, links, mentioned)
  }

  answers
}

pub spec fn values_of<T: Owned + Copy + Key>(conditions: Set<T>, under: Assignment<T>) -> Values {
  Values { by_number: conditions.keys().map(condition => under.has(condition)) }
}

pub spec fn Fact.holds(self, under: Assignment<T>) -> Bool {
  match self {
    :implies(premise, conclusion) => if under.has(premise) { under.has(conclusion) }
    :at_most_one(members) => every a in members {
      every b in members {
        if under.has(a) and under.has(b) { identical(a, b) }
      }
    }
  }
}

// Whether the assignment is possible.
pub spec fn Facts.allow(self, under: Assignment<T>) -> Bool {
  every fact in @stated { fact.holds(under) }
}
