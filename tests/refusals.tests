// What a caller is told when a rewrite is refused for its size.
import normalforms {
  Extent, Facts, Formula, Limit, TooLarge, to_cnf, to_cnf_with_helpers, to_dnf, to_dnf_with_helpers,
}
import random
import ./samples { FlatCall, extent_of }
import ./shapes { any_pair, conditions }

type Rule = Formula<Int>

fn message_of<Form>(rewrite: fn() -> Form fails TooLarge) -> Text? {
  _ = rewrite() catch e { return "{e}" }
  none
}

// Its and of ors is "0 and 1", but the pairs alone have 2^count clauses.
fn absorbed_pairs(count: Size) -> Rule { :all_of([any_pair(count)] + conditions(0, 2)) }

test "a step with too many clauses is blamed, and not the form that would have fitted" {
  (rule, limit) = (absorbed_pairs(14), Limit { clauses: 30 })
  message = "a step on the way would pass 10,000 clauses"
  expect message_of(() => to_cnf(rule, limit)) == message
  expect message_of(() => to_dnf(Rule.negation(rule), limit)) == message
  expect "{to_cnf(rule, Limit { clauses: 20_000 })}" == "0 and 1"
}

test "so is a step with too many literals" {
  expect message_of(() => to_cnf(absorbed_pairs(17), Limit { clauses: 1_000_000, literals: 100 }))
    == "a step on the way would pass 1,000,000 literals"
}

test "so is a step on the way to a form with helpers" {
  // The or hardly grows, so it gets no helper. Then 0 absorbs all 10,001 of its clauses.
  rule: Rule = :all_of([:condition(0), :any_of([:condition(0), :all_of(conditions(1, 10_002))])])
  message = "a step on the way would pass 10,000 clauses"
  expect message_of(() => to_cnf_with_helpers(rule)) == message
  expect message_of(() => to_dnf_with_helpers(Rule.negation(rule))) == message
}

test "a form that passes the limit is blamed itself" {
  expect message_of(() => to_cnf(any_pair(5), Limit { clauses: 31 }))
    == "the form would pass the limit of 31 clauses"
  expect to_cnf(any_pair(5), Limit { clauses: 32 }).clauses.size == 32
}

test "so is a form with helpers, even if a step was too large as well" {
  rule = any_pair(10_001)
  expect to_cnf_with_helpers(rule) fails :too_many_clauses(10_000)
  expect to_dnf_with_helpers(rule, Limit { clauses: 30 }) fails :too_many_clauses(30)
}

test "so is an or of ands that only its definitions take past the limit" {
  absorbed: Rule = :any_of([:condition(-1), :all_of(conditions(100, 10_101))])
  rule: Rule = :negation(:all_of([:condition(-1), absorbed, any_pair(20)]))
  expect to_dnf_with_helpers(rule, Limit { clauses: 41 }) fails :too_many_clauses(41)
  expect to_dnf_with_helpers(rule, Limit { clauses: 42 }) fails :too_many_clauses_in_step(10_000)
}

// The size of the rule's and of ors, or of its negation's or of ands. Helpers are wanted at once.
fn extent_from(call: FlatCall, rule: Rule, limit: Limit) -> Extent fails TooLarge {
  at_once = Limit { clauses: 0 }
  match call {
    :cnf => extent_of(to_cnf(rule, limit).clauses)
    :dnf => extent_of(to_dnf(Rule.negation(rule), limit).terms)
    :cnf_with_helpers => extent_of(to_cnf_with_helpers(rule, limit, at_once).form.clauses)
    :dnf_with_helpers => {
      named = to_dnf_with_helpers(Rule.negation(rule), limit, at_once)
      extent_of(named.form.terms + named.definitions.flat_map(definition => definition.terms))
    }
  }
}

// A part of about 10,000 clauses, beside conditions that absorb none, some or all of them.
fn with_large_part(edit rng: random.Rng) -> Rule {
  rows = [1, 2, 50, 100][rng.below(4)]
  columns = conditions(rows, rows + (9000 + rng.below(4000)) / rows)
  absorbers = conditions(0, [0, rows / 2, rows][rng.below(3)])
  :all_of(absorbers + [Rule.any_of([:all_of(conditions(0, rows)), :all_of(columns)])])
}

test "a form is only said to pass the limit if it really does" {
  var rng = random.new(u64(each(0..12)))
  (call, rule) = (each(FlatCall.all), with_large_part(edit rng))
  limit = Limit {
    clauses: [30, 200, 10_000, 11_000][rng.below(4)],
    literals: [40, 25_000, 1_000_000][rng.below(3)],
  }

  real = extent_from(call, rule, Limit { clauses: 1 << 20 })
  _ = extent_from(call, rule, limit) catch e {
    expect match e {
      :too_many_clauses(most) => most == limit.clauses and real.clauses > most
      :too_many_literals(most) => most == limit.literals and real.literals > most
      :too_many_clauses_in_step(most) => most == max(limit.clauses, 10_000)
      :too_many_literals_in_step(most) => most == max(limit.literals, 1_000_000)
      :too_much_work(_) => false
    }
  }
}

test "facts don't get a formula refused by changing when a step is measured" {
  // Without the fact, the first part is so long that the step isn't measured again until the last
  // part has absorbed the 12,000 clauses in between. With it, the first part always holds.
  rule: Rule = :all_of([
    :any_of(
      [:implies(:condition(-1), :condition(-2)), :all_of(conditions(100, 200))]
        + conditions(1000, 2000)
    ),
    :any_of(conditions(0, 5) + [:all_of(conditions(10_000, 16_000))]),
    :any_of(conditions(0, 5) + [:all_of(conditions(20_000, 26_000))]),
    :any_of(conditions(0, 2)),
  ])

  facts = Facts<Int>.new([:implies(-1, -2)])
  expect to_cnf(rule).clauses.size == 101
  expect "{to_cnf(rule, Limit { clauses: 1 }, facts)}" == "0 or 1"
  expect "{to_dnf(Rule.negation(rule), Limit { clauses: 1 }, facts)}" == "not 0 and not 1"
}

test "a step that's too large even with facts is blamed" {
  (rule, facts) = (absorbed_pairs(15), Facts<Int>.new([:implies(2, 3)]))
  expect to_cnf(rule, Limit { clauses: 30 }, facts) fails :too_many_clauses_in_step(10_000)
  expect "{to_cnf(rule, Limit { clauses: 20_000 }, facts)}" == "0 and 1"
}
