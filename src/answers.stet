// Finds the literals that can't hold together.
//
// Each fact is about two conditions at a time, so this only takes looking at pairs. A literal that
// holds answers some questions: whether a condition holds, or which member of a list does. Two
// literals *clash* if they answer a question differently, and one implies another if it clashes
// with that one's opposite. This way a list of 10,000 takes 10,000 answers, and not all its pairs.

part proofs/answers

import ./budget { Budget }
import ./clause { Code, Values, code_holds, gallop, opposite, opposite_of }
import ./limit { TooLarge, is_for_work }

pub data Answer { question: Size, choice: Size }

Answer is Ordered

// The answers that each literal gives, by its code.
pub type Answers = List<List<Answer>>

// The work of sorting an answer into an index, or of looking one up there.
const answer_cost = 10

// The work of listing a literal that was found, which the caller then sorts or looks up.
const found_cost = 4

data Entry { answer: Answer, code: Code }

// The answers of some literals, sorted by question and then by choice.
pub type Index { entries: List<Entry> }
  claim are_sorted(@entries)

pub fn Index.new(codes: [Code], answers: Answers, edit budget: Budget) -> Index fails TooLarge {
  claim budget.bound == (old budget).bound
  claim if fails TooLarge(failure) { is_for_work(failure, budget.bound) }
  claim if succeeds { result.is_from(answers) and result.is_among(codes) }
  claim if succeeds {
    every code in codes { result.covers(code, answers) }
  }

  var entries = List<Entry>()
  for code in codes {
    budget.spend(answer_cost * answers[code].size)
    for answer in answers[code] { entries.push(Entry { answer, code }) }
  }

  entries.sort_by(entry => entry.answer)
  Index { entries }
}

// Says whether two of the literals clash, or one clashes with itself.
pub fn Index.has_clash(self) -> Bool {
  claim if result {
    any a in @entries {
      any b in @entries { differ(a.answer, b.answer) }
    }
  }

  claim if not result {
    every a in @entries {
      every b in @entries { not differ(a.answer, b.answer) }
    }
  }

  for at in 1..@entries.size {
    if differ(@entries[at - 1].answer, @entries[at].answer) { return true }
  }

  false
}

// Lists the literals that clash with one that gives these answers. They may be repeated.
pub fn Index.clashing(self, given: [Answer], edit budget: Budget) -> List<Code> fails TooLarge {
  claim budget.bound == (old budget).bound
  claim if fails TooLarge(failure) { is_for_work(failure, budget.bound) }
  claim if succeeds {
    every code in result {
      any entry in @entries {
        entry.code == code and any answer in given { differ(entry.answer, answer) }
      }
    }
  }

  claim if succeeds {
    every entry in @entries {
      every answer in given {
        if differ(entry.answer, answer) { result.has(entry.code) }
      }
    }
  }

  budget.spend(answer_cost * given.size)
  var found = List<Code>()
  for done, answer in given {
    var at = @entries.partition_point(entry => entry.answer.question < answer.question)
    while at < @entries.size and @entries[at].answer.question == answer.question {
      invariant every entry in @entries {
        every earlier in given[..done] {
          if differ(entry.answer, earlier) { found.has(entry.code) }
        }
      }

      invariant 0 <= at <= @entries.size and every i in 0..at {
        if differ(@entries[i].answer, answer) { found.has(@entries[i].code) }
      }

      decreases @entries.size - at

      if differ(@entries[at].answer, answer) {
        budget.spend(found_cost)
        found.push(@entries[at].code)
        at += 1
      } else {
        at += 1 + gallop(@entries[at + 1..], entry => entry.answer == answer)
      }
    }
  }

  found
}

// Drops the questions that cause no clash of their own. There may be thousands, since a condition
// at the start of a chain answers for every list along it.
pub fn without_idle_questions(take answers: Answers, edit budget: Budget) -> Answers
    fails TooLarge {
  claim budget.bound == (old budget).bound
  claim if fails TooLarge(failure) { is_for_work(failure, budget.bound) }
  claim if succeeds {
    every values: Values {
      if are_consistent(old answers, values) { are_consistent(result, values) }
    }
  }

  claim if succeeds { have_same_clashes(old answers, result) }
  claim if succeeds and are_paired(old answers) { are_paired(result) }

  codes = List.filled_by(answers.size, code => Code(code))
  index = Index.new(codes, answers, edit budget)
  useful = index.useful_questions()
  for edit given in answers { given.retain(answer => useful.has(answer.question)) }

  proof useful_questions_suffice(index, useful, old answers, answers)
  answers
}

// A question is of no use if it only sets a literal against its own opposite, or if it splits the
// literals just as another did.
fn Index.useful_questions(self) -> Set<Size> {
  claim keep_clashes(result, @entries, @entries)

  proof each_clash_is_asked(@entries)
  spec runs = @entries.chunks_by(entry => entry.answer.question)
  var useful = Set<Size>(), splits = Set<List<List<Code>>>()
  for at, asked in @entries.chunks_by(entry => entry.answer.question) {
    invariant every done in runs[..at] { keep_clashes(useful, done, @entries) }
    invariant every split in splits {
      every a: Code {
        every b: Code {
          if are_split(split, a, b) { clash_over(@entries, useful, a, b) }
        }
      }
    }

    prove is_one_question(asked, @entries)
    if asked is [one, other] and one.code == opposite(other.code) { continue }
    split = split_by(asked) else continue
    if splits.put(split) {
      spec before = useful
      useful.add(asked[0].answer.question)
      proof asking_keeps_clashes(@entries, asked, before, useful)
    }
  }

  useful
}

// The literals that make each choice for one question, or none if they all make the same.
fn split_by(asked: [Entry]) -> List<List<Code>>? {
  claim if are_sorted(asked)
      and every entry in asked { entry.answer.question == asked[0].answer.question } {
    every a: Code {
      every b: Code {
        clash_in(asked, a, b) == (result is some(split) and are_split(split, a, b))
      }
    }
  }

  spec is_one = are_sorted(asked)
    and every entry in asked { entry.answer.question == asked[0].answer.question }
  proof if is_one { runs_are_groups(asked, entry => entry.answer.choice) }
  sides = asked.chunks_by(entry => entry.answer.choice)
  if sides.size <= 1 { return none }
  codes = sides.map(side => side.map(entry => entry.code))
  prove if is_one {
    every a: Code {
      every b: Code {
        if clash_in(asked, a, b) { are_split(codes, a, b) }
      }
    }
  }

  prove if is_one {
    every a: Code {
      every b: Code {
        if are_split(codes, a, b) { clash_in(asked, a, b) }
      }
    }
  }

  spec unsorted = codes
  sorted = codes.sorted()
  proof sorting_keeps_split(unsorted, sorted)
  sorted
}

pub fn differ(a: Answer, b: Answer) -> Bool { a.question == b.question and a.choice != b.choice }

pub spec fn Index.is_among(self, codes: [Code]) -> Bool {
  every entry in @entries { codes.has(entry.code) }
}

pub spec fn Index.has(self, code: Int) -> Bool {
  any entry in @entries { entry.code == code }
}

// Whether it has every answer that the literal gives.
pub spec fn Index.covers(self, code: Int, answers: Answers) -> Bool {
  0 <= code < answers.size and every answer in answers[code] {
    any entry in @entries { entry.code == code and entry.answer == answer }
  }
}

pub spec fn Index.is_from(self, answers: Answers) -> Bool {
  every entry in @entries {
    entry.code < answers.size and answers[entry.code].has(entry.answer)
  }
}

pub spec fn clash(a: [Answer], b: [Answer]) -> Bool {
  any one in a {
    any other in b {
      one.question == other.question and one.choice != other.choice
    }
  }
}

// A literal and its own opposite don't count, since they never hold together anyway.
pub spec fn have_same_clashes(before: Answers, after: Answers) -> Bool {
  after.size == before.size and every a in 0..before.size {
    every b in 0..before.size {
      a == opposite_of(b) or clash(after[a], after[b]) == clash(before[a], before[b])
    }
  }
}

// Whether none of the literals that hold clash.
pub spec fn are_consistent(answers: Answers, values: Values) -> Bool {
  every a in 0..answers.size {
    every b in 0..answers.size {
      if code_holds(a, values) and code_holds(b, values) { not clash(answers[a], answers[b]) }
    }
  }
}

// Whether each condition has a negation, which gives at most one answer.
pub spec fn are_paired(answers: Answers) -> Bool {
  answers.size % 2 == 0 and every code, given in answers { code % 2 == 0 or given.size <= 1 }
}
