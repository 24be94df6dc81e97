// Shows that a literal's answers are right under each possible assignment where it holds, so that
// literals which clash never hold together.

part of facts

// Whether each link comes from a fact.
spec fn are_stated<T: Owned>(links: [Links], conditions: [T], stated: [Fact<T>]) -> Bool {
  links.size == conditions.size and every from, own in links {
    (every to in own.implied {
      to < conditions.size and any fact in stated {
        fact is :implies(premise, conclusion)
          and identical(premise, conditions[from])
          and identical(conclusion, conditions[to])
      }
    })
      and every at in own.lists {
        at < stated.size
          and stated[at] is :at_most_one(members)
          and any member in members { identical(member, conditions[from]) }
      }
  }
}

// `truth` has the value of each of the facts' conditions, by its position.
spec fn is_true_in(truth: Values, position: Int) -> Bool {
  truth.by_number.get(position) else false
}

spec fn are_kept(links: [Links], truth: Values) -> Bool {
  (every from, own in links {
    every to in own.implied {
      if is_true_in(truth, from) { is_true_in(truth, to) }
    }
  })
    and every a in 0..links.size {
      every b in 0..links.size {
        every list in links[a].lists {
          if links[b].lists.has(list) and is_true_in(truth, a) and is_true_in(truth, b) { a == b }
        }
      }
    }
}

spec fn is_right(answer: Answer, links: [Links], truth: Values) -> Bool {
  if answer.question < links.size {
    answer.choice == Int(is_true_in(truth, answer.question))
  } else {
    answer.choice < links.size
      and is_true_in(truth, answer.choice)
      and any list in links[answer.choice].lists { links.size + list == answer.question }
  }
}

spec fn are_right(answers: Answers, values: Values, links: [Links], truth: Values) -> Bool {
  every code, given in answers {
    if code_holds(code, values) {
      every answer in given { is_right(answer, links, truth) }
    }
  }
}

proof fn links_are_kept<T: Owned + Copy + Key>(facts: Facts<T>, under: Assignment<T>) {
  require facts.allow(under)
  claim are_kept(facts.links, values_of(facts.conditions, under))
}

proof fn right_answers_agree(answers: Answers, values: Values, links: [Links], truth: Values) {
  require are_kept(links, truth), are_right(answers, values, links, truth)
  claim are_consistent(answers, values)
}
