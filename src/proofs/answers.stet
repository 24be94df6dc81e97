// Shows that a sorted index misses no clash, and that none is lost with the idle questions.

part of answers

spec fn are_sorted(entries: [Entry]) -> Bool {
  every j in 0..entries.size {
    every i in 0..j { is_no_later(entries[i].answer, entries[j].answer) }
  }
}

spec fn is_no_later(a: Answer, b: Answer) -> Bool {
  a.question < b.question or (a.question == b.question and a.choice <= b.choice)
}

// Whether the two literals clash over one of these questions.
spec fn clash_over(entries: [Entry], questions: Set<Size>, a: Int, b: Int) -> Bool {
  opaque
  any one in entries {
    any other in entries {
      one.code == a
        and other.code == b
        and differ(one.answer, other.answer)
        and questions.has(one.answer.question)
    }
  }
}

// Whether they're on different sides.
spec fn are_split(sides: [List<Code>], a: Code, b: Code) -> Bool {
  opaque
  any i in 0..sides.size {
    any j in 0..sides.size { i != j and sides[i].has(a) and sides[j].has(b) }
  }
}

// Whether they clash at all.
spec fn clash_in(entries: [Entry], a: Int, b: Int) -> Bool {
  opaque
  any one in entries {
    any other in entries {
      one.code == a and other.code == b and differ(one.answer, other.answer)
    }
  }
}

// The runs of a sorted list are its groups: each item is in one, with all that have the same key.
proof fn runs_are_groups(entries: [Entry], key: fn(Entry) -> Size) {
  decreases entries.size
  require every j in 0..entries.size {
    every i in 0..j { key(entries[i]) <= key(entries[j]) }
  }

  spec runs = entries.chunks_by(key)
  claim every entry in entries {
    any run in runs { run.has(entry) }
  }

  claim every run in runs {
    every entry in run { entries.has(entry) and key(entry) == key(run[0]) }
  }

  claim every j in 0..runs.size {
    every i in 0..j { key(runs[i][0]) < key(runs[j][0]) }
  }

  claim if are_sorted(entries) {
    every run in runs { are_sorted(run) }
  }

  if entries.size > 0 {
    end = runs[0].size
    prove identical(runs, [entries[..end]] + entries[end..].chunks_by(key))
    prove every entry in entries[end..] { key(entries[0]) < key(entry) }
    runs_are_groups(entries[end..], key)
  }
}

proof fn each_clash_is_asked(entries: [Entry]) {
  require are_sorted(entries)

  spec runs = entries.chunks_by(entry => entry.answer.question)
  claim every asked in runs { is_one_question(asked, entries) }
  claim every a: Code {
    every b: Code {
      if clash_in(entries, a, b) {
        any asked in runs { clash_in(asked, a, b) }
      }
    }
  }

  runs_are_groups(entries, entry => entry.answer.question)
}

spec fn is_one_question(asked: [Entry], entries: [Entry]) -> Bool {
  opaque
  asked.size > 0 and are_sorted(asked) and every entry in asked {
    entries.has(entry) and entry.answer.question == asked[0].answer.question
  }
}

proof fn sorting_keeps_split(sides: [List<Code>], sorted: [List<Code>]) {
  require is_permutation(sides, sorted)
  claim every a: Code {
    every b: Code { are_split(sides, a, b) == are_split(sorted, a, b) }
  }
}

proof fn asking_keeps_clashes(
  entries: [Entry],
  asked: [Entry],
  before: Set<Size>,
  after: Set<Size>,
) {
  require is_one_question(asked, entries) and after.has(asked[0].answer.question)
  require every question in before { after.has(question) }
  claim every a: Code {
    every b: Code {
      if clash_over(entries, before, a, b) or clash_in(asked, a, b) {
        clash_over(entries, after, a, b)
      }
    }
  }
}

spec fn keep_clashes(questions: Set<Size>, asked: [Entry], entries: [Entry]) -> Bool {
  every a: Code {
    every b: Code {
      if clash_in(asked, a, b) and a != opposite_of(b) { clash_over(entries, questions, a, b) }
    }
  }
}

proof fn useful_questions_suffice(
  index: Index,
  useful: Set<Size>,
  before: Answers,
  after: Answers,
) {
  require index.is_from(before), every code in 0..before.size { index.covers(code, before) }
  require keep_clashes(useful, index.entries, index.entries), after.size == before.size
  require every code, given in before {
    every answer in given {
      if useful.has(answer.question) { after[code].has(answer) }
    }
  }

  require every code, given in after {
    every answer in given { before[code].has(answer) }
  }

  claim have_same_clashes(before, after)

  prove every a in 0..before.size {
    every b in 0..before.size {
      if a != opposite_of(b) and clash(before[a], before[b]) { clash(after[a], after[b]) }
    }
  } by {
    prove clash_over(index.entries, useful, a, b)
  }
}
