import random
import ../tests/samples { Letter, is_set, possible_rows, random_facts, table_where }
import ./answers { Index }
import ./clause { Code, is_negated, number_of }

// The facts also have a and d, so some chains go through conditions that aren't asked about.
const asked: List<Letter> = [:e, :b, :c]

fn rows_of(code: Code) -> u32 {
  table_where(assignment => is_set(assignment, asked[number_of(code)]) != is_negated(code))
}

fn check_clashes(stated: List<Fact<Letter>>) {
  (facts, possible) = (Facts.new(stated), possible_rows(stated))
  expect table_where(assignment => facts.is_possible(letter => is_set(assignment, letter)))
    == possible

  // With these, the facts mention every condition that's asked about.
  padded = Facts.new(stated + asked.map(letter => Fact.at_most_one([letter])))
  var budget = Budget.new(none)
  answers = answers_for(Set.of(asked), padded, edit budget)
  codes = List.filled_by(2 * asked.size, code => Code(code))
  for one in codes {
    for other in codes {
      never_both = (rows_of(one) & rows_of(other) & possible) == 0
      expect Index.new([one, other], answers, edit budget).has_clash() == never_both
    }
  }

  live = codes.filter(code => (rows_of(code) & possible) != 0)
  index = Index.new(live, answers, edit budget)
  for one in live {
    expect Set.of(index.clashing(answers[one], edit budget))
      == Set.of(live.filter(other => (rows_of(one) & rows_of(other) & possible) == 0))
  }
}

test "literals clash just when no possible assignment has both" (stated: List<Fact<Letter>>) {
  check_clashes(stated)
}

test "so they do under fewer facts, which leave more possible" {
  var rng = random.new(1)
  for _ in 0..500 { check_clashes(random_facts(edit rng)) }
}

test "conditions that the facts don't mention take no work" {
  var budget = Budget.new(0)
  expect answers_for(Set.of(asked), Facts<Letter>.new([:implies(:a, :d)]), edit budget) == []
}
