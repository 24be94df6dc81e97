// What a caller is told when a rewrite is refused for its size.
import normalforms {
  Formula, Limit, TooLarge, to_cnf, to_cnf_with_helpers, to_dnf, to_dnf_with_helpers,
}
import ./samples { any_pair, conditions }

type Rule = Formula<Int>

fn message_of<Form>(rewrite: fn() -> Form fails TooLarge) -> Text? {
  _ = rewrite() catch e { return "{e}" }
  none
}

// Its and of ors is "0 and 1", but the pairs alone have 2^count clauses.
fn absorbed_pairs(count: Size) -> Rule { :all_of([any_pair(count)] + conditions(0, 2)) }

test "a step with too many clauses is blamed, and not the form that would have fitted" {
  (rule, limit) = (absorbed_pairs(14), Limit { clauses: 30 })
  message = "a step on the way would pass 10,000 clauses"
  expect message_of(() => to_cnf(rule, limit)) == message
  expect message_of(() => to_dnf(Rule.negation(rule), limit)) == message
  expect "{to_cnf(rule, Limit { clauses: 20_000 })}" == "0 and 1"
}

test "so is a step with too many literals" {
  expect message_of(() => to_cnf(absorbed_pairs(17), Limit { clauses: 1_000_000, literals: 100 }))
    == "a step on the way would pass 1,000,000 literals"
}

test "so is a step on the way to a form with helpers" {
  // The or hardly grows, so it gets no helper. Then 0 absorbs all 10,001 of its clauses.
  rule: Rule = :all_of([:condition(0), :any_of([:condition(0), :all_of(conditions(1, 10_002))])])
  message = "a step on the way would pass 10,000 clauses"
  expect message_of(() => to_cnf_with_helpers(rule)) == message
  expect message_of(() => to_dnf_with_helpers(Rule.negation(rule))) == message
}

test "a form that passes the limit is blamed itself" {
  expect message_of(() => to_cnf(any_pair(5), Limit { clauses: 31 }))
    == "the form would pass the limit of 31 clauses"
  expect to_cnf(any_pair(5), Limit { clauses: 32 }).clauses.size == 32
}
