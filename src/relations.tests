import random
import ../tests/samples { Letter, is_set, possible_rows, random_facts, table_where }
import ../tests/shop { chain, numbered }
import ./clause { is_negated, number_of }
import ./facts { Fact }
import ./forms { Literal }

fn relations_of<T: Owned + Copy + Key>(conditions: [T], stated: List<Fact<T>>) -> Relations {
  var budget = Budget.new(none)
  Relations.among(Set.of(conditions), Facts.new(stated), edit budget)
}

// The possible assignments under which the clause holds.
fn rows_of(clause: [Code], possible: u32) -> u32 {
  possible & table_where(assignment => {
    clause.any(code => is_set(assignment, Letter.all[number_of(code)]) != is_negated(code))
  })
}

test "a reduced list has one shortest clause for each of the strongest" {
  var rng = random.new(u64(each(0..400))), budget = Budget.new(none)
  stated = random_facts(edit rng)
  possible = possible_rows(stated)
  clauses = List
    .filled_by(6, _ => List.filled_by(1 + rng.below(4), _ => Code(rng.below(10))))
    .filter_map(codes => clause_of(codes))
  relations = relations_of(Letter.all, stated)
  reduced = relations.reduced(clauses, edit budget)

  // It's the same if some of them were reduced before.
  for count in 0..=clauses.size {
    before = relations.reduced(clauses[..count], edit budget)
    expect relations.reduced(before + clauses[count..], edit budget, before) == reduced
  }

  meanings = Set.of(clauses.map(clause => rows_of(clause, possible))).keys()
  strongest = meanings.filter(rows => {
    rows != possible and not meanings.any(other => other != rows and (other & ~rows) == 0)
  })

  expect reduced.map(clause => rows_of(clause, possible)).sorted() == strongest.sorted()
  for clause in reduced {
    for code in clause {
      expect rows_of(clause.filter(other => other != code), possible) != rows_of(clause, possible)
    }
  }
}

test "conditions are unrelated if their facts don't meet" {
  expect relations_of([1, 2], [:implies(1, 3), :implies(2, 3), :at_most_one([3, 4])]).is_empty()
}

test "many lists that say the same of the conditions only leave one question" {
  // Two chains, and at each level at most one of them holds.
  stated = List
    .filled_by(50, n => n + 1)
    .flat_map(n => [Fact.implies(n, n + 1), Fact.implies(-n - 1, -n), Fact.at_most_one([n, -n])])

  expect relations_of([1, -50], stated).answers.map(given => given.size) == [1, 0, 1, 0]
}

test "the example in answers.stet and splits.stet has the splits that it shows" {
  conditions = numbered("p", 0, 9) + ["navy", "red"]
  colours: List<Fact<Text>> = [:implies("navy", "blue"), :at_most_one(["red", "blue"])]
  var camps = Map<Answer, List<Text>>()
  for code, given in relations_of(conditions, chain(conditions[..10]) + colours).answers {
    literal = Literal { condition: conditions[number_of(code)], is_negated: is_negated(code) }
    for answer in given { camps.get_or_insert(answer, []).push("{literal}") }
  }

  splits = camps.keys().sorted().chunks_by(answer => answer.question).map(choices => {
    choices.map(answer => camps[answer].join(", ")).join(" against ")
  })

  // The questions about p1 to p6 have no long camp, so they stay as they were.
  up_to = List.filled_by(10, last => conditions[..last + 1].join(", "))
  expect splits
    == List.filled_by(6, n => "{up_to[n + 1]} against not p{n + 1}") + [
      "navy against red",
      "{up_to[8]} against not p8, not p9",
      "p9 against not p9",
      "{up_to[7]} against not p7",
    ]
}
