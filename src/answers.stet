// Finds the literals that can't hold together.
//
// Each fact is about two conditions at a time, so this only takes looking at pairs. A literal that
// holds answers some questions: whether a condition holds, or which member of a list does. Two
// literals *clash* if they answer a question differently, and one implies another if it clashes
// with that one's opposite. This way a list of 10,000 takes 10,000 answers, and not all its pairs.
//
// Here's an example, which splits.stet continues. Say that p0 implies p1, and so on up to p9, that
// navy implies blue, and that at most one of red and blue holds. The formula mentions all of those
// but blue. For each *question* that a literal settles, facts.stet gives it an *answer*, which is
// that question and its *choice*:
//
//   p8      Does p8 hold? Yes.    Does p9 hold? Yes.
//   not p9  Does p9 hold? No.
//   navy    Does navy hold? Yes.  Which of red and blue holds? Blue.
//   red     Does red hold? Yes.   Which of red and blue holds? Red.
//
// So navy clashes with red, and p8 with "not p9", which is to say that p8 implies p9.
//
// Seen the other way round, a question *splits* the literals that answer it into *camps*, one for
// each choice. "Does p9 hold?" has p0 to p9 in one camp, and "not p9" in the other. "Does red
// hold?" only parts red from its own opposite, so `condensed` drops it.

part proofs/answers

import ./budget { Budget }
import ./clause { Code, Values, code_holds, gallop, opposite, opposite_of }
import ./limit { TooLarge, is_for_work }
import ./splits { Split, are_split, set_apart, with_fewer_answers }

pub data Answer { question: Size, choice: Size }

Answer is Ordered

// The answers that each literal gives, by its code.
pub type Answers = List<List<Answer>>

// The work of sorting an answer into an index, or of looking one up there.
const answer_cost = 10

// The work of listing a literal that was found, which the caller then sorts or looks up.
const found_cost = 4

data Entry { answer: Answer, code: Code }

// The answers of some literals, sorted by question and then by choice.
pub type Index { entries: List<Entry> }
  claim are_sorted(@entries)

pub fn Index.new(codes: [Code], answers: Answers, edit budget: Budget) -> Index fails TooLarge {
  claim budget.bound == (old budget).bound
  claim if fails TooLarge(failure) { is_for_work(failure, budget.bound) }
  claim if succeeds { result.is_from(answers) and result.is_among(codes) }
  claim if succeeds {
    every code in codes { result.covers(code, answers) }
  }

  var entries = List<Entry>()
  for code in codes {
    budget.spend(answer_cost * answers[code].size)
    for answer in answers[code] { entries.push(Entry { answer, code }) }
  }

  entries.sort_by(entry => entry.answer)
  Index { entries }
}

// Says whether two of the literals clash, or one clashes with itself.
pub fn Index.has_clash(self) -> Bool {
  claim if result {
    any a in @entries {
      any b in @entries { answers_clash(a.answer, b.answer) }
    }
  }

  claim if not result {
    every a in @entries {
      every b in @entries { not answers_clash(a.answer, b.answer) }
    }
  }

  for at in 1..@entries.size {
    if answers_clash(@entries[at - 1].answer, @entries[at].answer) { return true }
  }

  false
}

// Lists the literals that clash with one that gives these answers. They may be repeated.
pub fn Index.clashing(self, given: [Answer], edit budget: Budget) -> List<Code> fails TooLarge {
  claim budget.bound == (old budget).bound
  claim if fails TooLarge(failure) { is_for_work(failure, budget.bound) }
  claim if succeeds {
    every code in result {
      any entry in @entries {
        entry.code == code and any answer in given { answers_clash(entry.answer, answer) }
      }
    }
  }

  claim if succeeds {
    every entry in @entries {
      every answer in given {
        if answers_clash(entry.answer, answer) { result.has(entry.code) }
      }
    }
  }

  budget.spend(answer_cost * given.size)
  var found = List<Code>()
  for done, answer in given {
    var at = @entries.partition_point(entry => entry.answer.question < answer.question)
    while at < @entries.size and @entries[at].answer.question == answer.question {
      invariant every entry in @entries {
        every earlier in given[..done] {
          if answers_clash(entry.answer, earlier) { found.has(entry.code) }
        }
      }

      invariant 0 <= at <= @entries.size and every i in 0..at {
        if answers_clash(@entries[i].answer, answer) { found.has(@entries[i].code) }
      }

      decreases @entries.size - at

      if answers_clash(@entries[at].answer, answer) {
        budget.spend(found_cost)
        found.push(@entries[at].code)
        at += 1
      } else {
        at += 1 + gallop(@entries[at + 1..], entry => entry.answer == answer)
      }
    }
  }

  found
}

// Asks new questions, which give the same clashes with fewer answers. There may be thousands of the
// old ones, since a condition at the start of a chain answers for everything along it.
pub fn condensed(answers: Answers, edit budget: Budget) -> Answers fails TooLarge {
  claim budget.bound == (old budget).bound
  claim if fails TooLarge(failure) { is_for_work(failure, budget.bound) }
  claim if succeeds { have_same_clashes(answers, result) }

  codes = List.filled_by(answers.size, code => Code(code))
  splits = Index.new(codes, answers, edit budget).useful_splits()
  answers_to(with_fewer_answers(splits, edit budget), answers.size)
}

// A question is of no use if it only sets a literal against its own opposite, or if it splits the
// literals just as another did.
fn Index.useful_splits(self) -> List<Split> {
  claim every a: Code {
    every b: Code {
      a == opposite_of(b) or set_apart(result, a, b) == clash_in(@entries, a, b)
    }
  }

  proof each_clash_is_asked(@entries)
  spec runs = @entries.chunks_by(entry => entry.answer.question)
  var splits = Set<Split>()
  for at, asked in @entries.chunks_by(entry => entry.answer.question) {
    invariant every a: Code {
      every b: Code {
        a == opposite_of(b)
          or set_apart(splits.keys(), a, b) == any done in runs[..at] { clash_in(done, a, b) }
      }
    }

    prove is_one_question(asked, @entries)
    if asked is [one, other] and one.code == opposite(other.code) { continue }
    if split_by(asked) is some(split) { splits.put(split) }
  }

  splits.into_list()
}

// Each split is a question, and its camps are the choices.
fn answers_to(splits: [Split], code_count: Size) -> Answers {
  claim result.size == code_count
  claim every a in 0..code_count {
    every b in 0..code_count { clash(result[a], result[b]) == set_apart(splits, a, b) }
  }

  var answers = List.filled(code_count, List<Answer>())
  for question, camps in splits {
    invariant are_given_up_to(answers, splits, question, 0, 0)

    for choice, camp in camps {
      for at, code in camp {
        invariant are_given_up_to(answers, splits, question, choice, at)

        answers[code].push(Answer { question, choice })
      }
    }
  }

  answers
}

// How one question splits the literals, or none if they all make the same choice.
fn split_by(asked: [Entry]) -> Split? {
  claim if are_sorted(asked)
      and every entry in asked { entry.answer.question == asked[0].answer.question } {
    every a: Code {
      every b: Code {
        clash_in(asked, a, b) == (result is some(split) and are_split(split, a, b))
      }
    }
  }

  spec is_one = are_sorted(asked)
    and every entry in asked { entry.answer.question == asked[0].answer.question }
  proof if is_one { runs_are_groups(asked, entry => entry.answer.choice) }
  camps = asked.chunks_by(entry => entry.answer.choice)
  if camps.size <= 1 { return none }
  codes = camps.map(camp => camp.map(entry => entry.code))
  prove if is_one {
    every a: Code {
      every b: Code {
        if clash_in(asked, a, b) { are_split(codes, a, b) }
      }
    }
  }

  prove if is_one {
    every a: Code {
      every b: Code {
        if are_split(codes, a, b) { clash_in(asked, a, b) }
      }
    }
  }

  spec unsorted = codes
  sorted = codes.sorted()
  proof sorting_keeps_split(unsorted, sorted)
  sorted
}

pub fn answers_clash(a: Answer, b: Answer) -> Bool {
  a.question == b.question and a.choice != b.choice
}

pub spec fn Index.is_among(self, codes: [Code]) -> Bool {
  every entry in @entries { codes.has(entry.code) }
}

pub spec fn Index.has(self, code: Int) -> Bool {
  any entry in @entries { entry.code == code }
}

// Whether it has every answer that the literal gives.
pub spec fn Index.covers(self, code: Int, answers: Answers) -> Bool {
  0 <= code < answers.size and every answer in answers[code] {
    any entry in @entries { entry.code == code and entry.answer == answer }
  }
}

pub spec fn Index.is_from(self, answers: Answers) -> Bool {
  every entry in @entries {
    entry.code < answers.size and answers[entry.code].has(entry.answer)
  }
}

pub spec fn clash(a: [Answer], b: [Answer]) -> Bool {
  any one in a {
    any other in b {
      one.question == other.question and one.choice != other.choice
    }
  }
}

// A literal and its own opposite don't count, since they never hold together anyway.
pub spec fn have_same_clashes(before: Answers, after: Answers) -> Bool {
  after.size == before.size and every a in 0..before.size {
    every b in 0..before.size {
      a == opposite_of(b) or clash(after[a], after[b]) == clash(before[a], before[b])
    }
  }
}

// Whether none of the literals that hold clash.
pub spec fn are_consistent(answers: Answers, values: Values) -> Bool {
  every a in 0..answers.size {
    every b in 0..answers.size {
      if code_holds(a, values) and code_holds(b, values) { not clash(answers[a], answers[b]) }
    }
  }
}

// Whether each condition has a negation, which gives at most one answer.
pub spec fn are_paired(answers: Answers) -> Bool {
  answers.size % 2 == 0 and every code, given in answers { code % 2 == 0 or given.size <= 1 }
}
