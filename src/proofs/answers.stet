// Shows that a sorted index misses no clash, and that none is lost when its questions become
// splits.

part of answers

spec fn are_sorted(entries: [Entry]) -> Bool {
  every j in 0..entries.size {
    every i in 0..j { is_no_later(entries[i].answer, entries[j].answer) }
  }
}

spec fn is_no_later(a: Answer, b: Answer) -> Bool {
  a.question < b.question or (a.question == b.question and a.choice <= b.choice)
}

// Whether the two literals clash.
spec fn clash_in(entries: [Entry], a: Int, b: Int) -> Bool {
  opaque
  any one in entries {
    any other in entries {
      one.code == a and other.code == b and answers_clash(one.answer, other.answer)
    }
  }
}

// The runs of a sorted list are its groups: each item is in one, with all that have the same key.
proof fn runs_are_groups(entries: [Entry], key: fn(Entry) -> Size) {
  decreases entries.size
  require every j in 0..entries.size {
    every i in 0..j { key(entries[i]) <= key(entries[j]) }
  }

  spec runs = entries.chunks_by(key)
  claim every entry in entries {
    any run in runs { run.has(entry) }
  }

  claim every run in runs {
    every entry in run { entries.has(entry) and key(entry) == key(run[0]) }
  }

  claim every j in 0..runs.size {
    every i in 0..j { key(runs[i][0]) < key(runs[j][0]) }
  }

  claim if are_sorted(entries) {
    every run in runs { are_sorted(run) }
  }

  if entries.size > 0 {
    end = runs[0].size
    prove identical(runs, [entries[..end]] + entries[end..].chunks_by(key))
    prove every entry in entries[end..] { key(entries[0]) < key(entry) }
    runs_are_groups(entries[end..], key)
  }
}

proof fn each_clash_is_asked(entries: [Entry]) {
  require are_sorted(entries)

  spec runs = entries.chunks_by(entry => entry.answer.question)
  claim every asked in runs { is_one_question(asked, entries) }
  claim every a: Code {
    every b: Code {
      if clash_in(entries, a, b) {
        any asked in runs { clash_in(asked, a, b) }
      }
    }
  }

  runs_are_groups(entries, entry => entry.answer.question)
}

spec fn is_one_question(asked: [Entry], entries: [Entry]) -> Bool {
  opaque
  asked.size > 0 and are_sorted(asked) and every entry in asked {
    entries.has(entry) and entry.answer.question == asked[0].answer.question
  }
}

proof fn sorting_keeps_split(camps: [List<Code>], sorted: [List<Code>]) {
  require is_permutation(camps, sorted)
  claim every a: Code {
    every b: Code { are_split(camps, a, b) == are_split(sorted, a, b) }
  }
}

// Whether the literals give just the answers that the splits have before this place in them.
spec fn are_given_up_to(
  answers: Answers,
  splits: [Split],
  question: Int,
  choice: Int,
  at: Int,
) -> Bool {
  (every code, given in answers {
    every answer in given {
      answer.question < splits.size
        and answer.choice < splits[answer.question].size
        and any own in splits[answer.question][answer.choice] { own == code }
    }
  })
    and every q, camps in splits {
      every c, camp in camps {
        every i, code in camp {
          if q < question or (q == question and (c < choice or (c == choice and i < at))) {
            code < answers.size
              and any answer in answers[code] { answer.question == q and answer.choice == c }
          }
        }
      }
    }
}
