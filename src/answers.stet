// Finds the literals that can't hold together.
//
// Each fact is about two conditions at a time, so this only takes looking at pairs. A literal that
// holds answers some questions: whether a condition holds, or which member of a list does. Two
// literals *clash* if they answer a question differently, and one implies another if it clashes
// with that one's opposite. This way a list of 10,000 takes 10,000 answers, and not all its pairs.

import ./budget { Budget }
import ./clause { Code, Values, code_holds, gallop, opposite }
import ./limit { TooLarge, is_for_work }

pub data Answer { question: Size, choice: Size }

Answer is Ordered

// The answers that each literal gives, by its code.
pub type Answers = List<List<Answer>>

// The work of sorting an answer into an index, or of looking one up there.
const answer_cost = 10

// The work of listing a literal that was found, which the caller then sorts or looks up.
const found_cost = 4

data Entry { answer: Answer, code: Code }

// The answers of some literals, sorted by question and then by choice.
pub type Index { entries: List<Entry> }

pub fn Index.new(codes: [Code], answers: Answers, edit budget: Budget) -> Index fails TooLarge {
  claim budget.bound == (old budget).bound
  claim if fails TooLarge(failure) { is_for_work(failure, budget.bound) }
  claim if succeeds { result.is_from(answers) and result.is_among(codes) }

  var entries = List<Entry>()
  for code in codes {
    budget.spend(answer_cost * answers[code].size)
    for answer in answers[code] { entries.push(Entry { answer, code }) }
  }

  entries.sort_by(entry => entry.answer)
  Index { entries }
}

// Says whether two of the literals clash, or one clashes with itself.
pub fn Index.has_clash(self) -> Bool {
  claim if result {
    any a in @entries {
      any b in @entries { differ(a.answer, b.answer) }
    }
  }

  for at in 1..@entries.size {
    if differ(@entries[at - 1].answer, @entries[at].answer) { return true }
  }

  false
}

// Lists the literals that clash with one that gives these answers. They may be repeated.
pub fn Index.clashing(self, given: [Answer], edit budget: Budget) -> List<Code> fails TooLarge {
  claim budget.bound == (old budget).bound
  claim if fails TooLarge(failure) { is_for_work(failure, budget.bound) }
  claim if succeeds {
    every code in result {
      any entry in @entries {
        entry.code == code and any answer in given { differ(entry.answer, answer) }
      }
    }
  }

  budget.spend(answer_cost * given.size)
  var found = List<Code>()
  for answer in given {
    var at = @entries.partition_point(entry => entry.answer.question < answer.question)
    while at < @entries.size and @entries[at].answer.question == answer.question {
      decreases @entries.size - at

      if differ(@entries[at].answer, answer) {
        budget.spend(found_cost)
        found.push(@entries[at].code)
        at += 1
      } else {
        at += 1 + gallop(@entries[at + 1..], entry => entry.answer == answer)
      }
    }
  }

  found
}

// Drops the questions that cause no clash of their own. There may be thousands, since a condition
// at the start of a chain answers for every list along it.
pub fn without_idle_questions(take answers: Answers, edit budget: Budget) -> Answers
    fails TooLarge {
  claim budget.bound == (old budget).bound
  claim if fails TooLarge(failure) { is_for_work(failure, budget.bound) }
  claim if succeeds {
    every values: Values {
      if are_consistent(old answers, values) { are_consistent(result, values) }
    }
  }

  codes = List.filled_by(answers.size, code => Code(code))
  useful = Index.new(codes, answers, edit budget).useful_questions()
  for edit given in answers { given.retain(answer => useful.has(answer.question)) }

  answers
}

// A question is of no use if it only sets a literal against its own opposite, or if it splits the
// literals just as another did.
fn Index.useful_questions(self) -> Set<Size> {
  var useful = Set<Size>(), splits = Set<List<List<Code>>>()
  for asked in @entries.chunks_by(entry => entry.answer.question) {
    if asked is [one, other] and one.code == opposite(other.code) { continue }
    sides = asked.chunks_by(entry => entry.answer.choice)
    if sides.size > 1 and splits.put(sides.map(side => side.map(entry => entry.code)).sorted()) {
      useful.add(asked[0].answer.question)
    }
  }

  useful
}

pub fn differ(a: Answer, b: Answer) -> Bool { a.question == b.question and a.choice != b.choice }

pub spec fn Index.is_among(self, codes: [Code]) -> Bool {
  every entry in @entries { codes.has(entry.code) }
}

pub spec fn Index.has(self, code: Int) -> Bool {
  any entry in @entries { entry.code == code }
}

pub spec fn Index.is_from(self, answers: Answers) -> Bool {
  every entry in @entries {
    entry.code < answers.size and answers[entry.code].has(entry.answer)
  }
}

pub spec fn clash(a: [Answer], b: [Answer]) -> Bool {
  any one in a {
    any other in b {
      one.question == other.question and one.choice != other.choice
    }
  }
}

// Whether none of the literals that hold clash.
pub spec fn are_consistent(answers: Answers, values: Values) -> Bool {
  every a in 0..answers.size {
    every b in 0..answers.size {
      if code_holds(a, values) and code_holds(b, values) { not clash(answers[a], answers[b]) }
    }
  }
}

// Whether each condition has a negation, which gives at most one answer.
pub spec fn are_paired(answers: Answers) -> Bool {
  answers.size % 2 == 0 and every code, given in answers { code % 2 == 0 or given.size <= 1 }
}
