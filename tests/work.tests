// The bound on work. test/bounded.stet has the formulas that use up the recommended bound.
import normalforms {
  Fact, Facts, Formula, Limit, TooLarge, facts_to_cnf, to_cnf, to_cnf_with_helpers, to_dnf,
  to_dnf_with_helpers, to_nnf,
}
import random
import ./samples { Letter, random_facts, random_formulas }
import ./shapes { any_pair, conditions, if_else, in_turn, parity, similar_halves }
import ./shop { Filter, chain, has, lacks, numbered }

type Rule = Formula<Int>

// The least bound under which the rule has an and of ors.
fn work_of<T: Owned + Copy + Key>(rule: Formula<T>, facts: Facts<T> = Facts.new([])) -> Size {
  least_bound(limit => to_cnf(rule, limit, facts) succeeds)
}

fn work_of_facts<T: Owned + Copy + Key>(rule: Formula<T>, facts: Facts<T>) -> Size {
  least_bound(limit => facts_to_cnf(rule, facts, limit) succeeds)
}

fn least_bound(is_enough: fn(Limit) -> Bool) -> Size {
  var low: Size = 0, high: Size = 1 << 30
  while low < high {
    middle = (low + high) / 2
    if is_enough(Limit { work: middle }) { high = middle } else { low = middle + 1 }
  }

  low
}

test "a bound stops a flat form although its prediction fits, and not NNF" {
  (rule, limit) = (any_pair(5), Limit { work: 0 })
  expect to_cnf(rule, limit) fails :too_much_work(0)
  expect to_dnf(rule, limit) fails :too_much_work(0)
  expect to_nnf(rule, limit) == to_nnf(rule)
}

expect "{TooLarge.too_much_work(5000)}" == "expanding would pass the bound of 5,000 units of work"

// As the bound rises, the call fails for that bound, until it gives the whole form from then on.
fn check_rising_bounds(rewrite: fn(Limit) -> Text fails TooLarge) {
  whole = rewrite(Limit {})
  var work: Size = 0, successes = 0
  while successes < 4 {
    limit = Limit { work }
    work += work / 2 + 1
    form = rewrite(limit) catch e {
      expect successes == 0 and e is :too_much_work(bound) and bound == limit.work
      continue
    }

    expect form == whole
    successes += 1
  }

  expect rewrite(Limit { work: 1 << 56 }) == whole
}

fn check_bounds(formula: Formula<Letter>) {
  check_rising_bounds(limit => "{to_cnf(formula, limit)}")
  check_rising_bounds(limit => "{to_dnf(formula, limit)}")
}

test "a bound never changes a form, and raising it never loses one" (formula: Formula<Letter>) {
  check_bounds(formula)
}

test "nor of a larger formula" {
  for formula in random_formulas(150, depth: 5) { check_bounds(formula) }
}

test "the count is the same on every machine" {
  // Callers have chosen their bounds by these. If they change, update MEASUREMENTS.md.
  expect [any_pair(5), parity(6), Rule.negation(if_else(20)), similar_halves(4)].map(
    rule => work_of(rule)
  ) == [1703, 3978, 35_437, 16_150]
}

test "merges that cancel are counted" {
  // Each of 1,000 clauses with the condition -1 meets each of 1,000 with its negation.
  rule: Rule = :any_of([
    :all_of(conditions(0, 1000).map(other => Rule.any_of([:condition(-1), other]))),
    :all_of(conditions(1000, 2000).map(other => Rule.implies(:condition(-1), other))),
  ])

  expect to_cnf(rule).clauses == []
  expect to_cnf(rule, Limit { work: 1_000_000 }) fails :too_much_work(1_000_000)
}

test "the search for absorbed clauses is counted" {
  // All else that this takes comes to less than the bound.
  expect to_dnf(if_else(100), Limit { work: 2_000_000 }) fails :too_much_work(2_000_000)
}

test "the plain attempt has the tighter of the two bounds, and then turns to helpers" {
  rule = any_pair(4)
  needed = work_of(rule)
  bounds: List<Size?> = [none, 0, Size(needed - 1), needed]
  (limit, within) = (Limit { work: each(bounds) }, Limit { work: each(bounds) })
  is_short = [limit.work, within.work].any(bound => bound is some(work) and work < needed)
  helper_count = if is_short { 4 } else { 0 }
  expect to_cnf_with_helpers(rule, limit, within).definitions.size == helper_count
  expect to_dnf_with_helpers(Rule.negation(rule), limit, within).definitions.size == helper_count
}

test "going back to the plain form has all of the limit's bound" {
  // The plain form has 8 clauses, and the one with helpers has 10.
  rule = any_pair(3)
  needed = work_of(rule)
  within = Limit { work: each(0, needed - 1) }
  named = to_cnf_with_helpers(rule, Limit { clauses: 8, work: needed }, within)
  expect "{named.form}" == "{to_cnf(rule)}"
  expect to_cnf_with_helpers(rule, Limit { clauses: 8 }, within).form == named.form

  short = Limit { clauses: 8, work: needed - 1 }
  expect to_cnf_with_helpers(rule, short, within) fails :too_many_clauses(8)
}

test "so it does for an or of ands" {
  // With helpers and their definitions, it has 7 terms.
  rule: Rule = :all_of([:any_of(conditions(0, 3)), :any_of(conditions(1, 4))])
  (needed, within) = (work_of(Rule.negation(rule)), Limit { work: 0 })
  named = to_dnf_with_helpers(rule, Limit { clauses: 6, work: needed }, within)
  expect "{named.form}" == "(0 and 3) or 1 or 2"

  short = Limit { clauses: 6, work: needed - 1 }
  expect to_dnf_with_helpers(rule, short, within) fails :too_many_clauses(6)
}

test "naming subformulas isn't charged" {
  rule = each(any_pair(30), parity(30), in_turn(30), if_else(30), similar_halves(5))
  (no_work, at_once) = (Limit { work: 0 }, Limit { clauses: 0 })
  expect to_cnf_with_helpers(rule, no_work).form
    == to_cnf_with_helpers(rule, expand_within: at_once).form
  expect to_dnf_with_helpers(rule, no_work).form
    == to_dnf_with_helpers(rule, expand_within: at_once).form
}

test "nor is finding that the form with helpers is too large" {
  (rule, no_work) = (any_pair(10_001), Limit { work: 0 })
  expect to_cnf_with_helpers(rule, no_work) fails :too_many_clauses(10_000)
  expect to_dnf_with_helpers(rule, no_work) fails :too_many_clauses(10_000)
}

// A long clause inside ands and ors in turn. Each of those levels goes through it again.
fn buried_clause(size: Size, levels: Size) -> Rule {
  var rule: Rule = :any_of(conditions(-size, 0))
  for n in 0..levels / 2 {
    rule = :any_of([:condition(2 * n), :all_of([:condition(2 * n + 1), rule])])
  }

  rule
}

test "under a bound, a part that hardly grows is named too if it's slow to expand" {
  rule = buried_clause(12_000, levels: 280)

  // The long clause's helper takes a clause for each of its literals.
  expect to_cnf_with_helpers(rule, Limit { work: 0 }) fails :too_many_clauses(10_000)

  // A bound that's never reached is as good as none.
  (limit, helper_count) =
    each((Limit { clauses: 13_000, work: 0 }, 280), (Limit { work: 50_000_000 }, 0), (Limit {}, 0))
  cnf = to_cnf_with_helpers(rule, limit, Limit { work: 0 })
  dnf = to_dnf_with_helpers(Rule.negation(rule), limit, Limit { work: 0 })
  expect cnf.definitions.size == helper_count and dnf.definitions.size == helper_count
}

test "that comes before going back to the plain form, unless it has a step that's too large" {
  // With the facts, each or absorbs all that's inside it, so the plain form is quick to make.
  slow = buried_clause(21_000, levels: 400)
  facts = Facts.new(List.filled_by(200, n => Fact<Int>.implies(2 * n + 1, 2 * n)))
  (limit, at_once) = (Limit { clauses: 23_000, work: 1_000_000 }, Limit { work: 0 })
  expect to_cnf_with_helpers(slow, limit, at_once, facts).definitions.size == 400

  // This list's helper takes 23,001 clauses, until they're absorbed because it has to hold.
  rule: Rule = :all_of([slow, :any_of(conditions(1000, 24_000))])
  expect to_cnf_with_helpers(rule, limit, at_once, facts).definitions.is_empty()
  expect to_cnf_with_helpers(rule, limit, at_once).definitions.size == 402
}

test "with facts too, a bound never changes a form, and raising it never loses one" {
  var rng = random.new(5)
  for formula in random_formulas(100, depth: 4) {
    facts = Facts.new(random_facts(edit rng))
    check_rising_bounds(limit => "{to_cnf(formula, limit, facts)}")
    check_rising_bounds(limit => "{to_dnf(formula, limit, facts)}")
    check_rising_bounds(limit => "{facts_to_cnf(formula, facts, limit)}")
  }
}

test "facts that are empty, or about other conditions, add no work" {
  rule = each(any_pair(5), parity(6), Rule.condition(0))
  expect work_of(rule, Facts<Int>.new([])) == work_of(rule)
  expect work_of(rule, Facts<Int>.new([:implies(-1, -2), :at_most_one([-1, -3])])) == work_of(rule)
}

test "the order of facts and their repeats change neither the form nor the work" {
  var rng = random.new(6)
  for formula in random_formulas(100, depth: 3) {
    stated = random_facts(edit rng)
    var jumbled = stated + stated.map(fact => match fact {
      :at_most_one(members) => Fact.at_most_one(members.reversed() + members)
      :implies(_, _) => fact
    })

    rng.shuffle(edit jumbled)
    (facts, same) = (Facts.new(stated), Facts.new(jumbled))
    expect to_cnf(formula, facts: same) == to_cnf(formula, facts: facts)
    expect work_of(formula, same) == work_of(formula, facts)
    expect facts_to_cnf(formula, same) == facts_to_cnf(formula, facts)
    expect work_of_facts(formula, same) == work_of_facts(formula, facts)
  }
}

test "nor does it along long chains, whose count is the same on every machine" {
  // Two chains of 20 run opposite ways, and at each level at most one of them holds.
  var rng = random.new(u64(each(0..3)))
  var stated = List
    .filled_by(20, n => n + 1)
    .flat_map(n => [Fact.implies(n, n + 1), Fact.implies(-n - 1, -n), Fact.at_most_one([n, -n])])
  rng.shuffle(edit stated)
  rule: Rule =
    :any_of(List.filled_by(20, n => Rule.all_of([:condition(-n - 1), :condition(n + 2)])))
  expect work_of(Rule.negation(rule), Facts.new(stated)) == 54_289
}

test "so is the count for bands along one chain" {
  facts = Facts.new(chain(numbered("p", 0, 39)))
  bands = List.filled_by(20, n => Filter.all_of([lacks("p{2 * n}"), has("p{2 * n + 1}")]))
  rule: Filter = :negation(:any_of(bands))
  form = to_dnf(rule, Limit { work: 162_916 }, facts)
  expect form.terms.size == 21 and form.literal_count() == 40
  expect to_dnf(rule, Limit { work: 162_915 }, facts) fails :too_much_work(162_915)
}

test "following a chain of facts is counted" {
  facts = Facts.new(List.filled_by(5000, n => Fact<Int>.implies(n, n + 1)))
  limit = Limit { work: 5000 }
  expect to_cnf(Rule.condition(0), limit, facts) fails :too_much_work(5000)
  expect "{to_cnf(Rule.condition(4990), limit, facts)}" == "4990"
}

test "so is the search for clauses that others imply" {
  // Each of 400 members implies that 400 others don't hold, and all else takes less than the bound.
  facts = Facts<Int>.new([:at_most_one(List.filled_by(800, n => n))])
  rule: Rule = :all_of(conditions(0, 400) + conditions(400, 800).map(other => Rule.negation(other)))
  expect to_cnf(rule, facts: facts).clauses.size == 400
  expect to_cnf(rule, Limit { work: 300_000 }, facts) fails :too_much_work(300_000)
}

test "the count with facts is the same on every machine" {
  // If these change, measure test/catalog.stet again.
  facts = Facts<Int>.new([:at_most_one([0, 2, 4]), :implies(1, 20), :implies(20, 3)])
  expect [any_pair(5), parity(6)].map(rule => work_of(rule, facts)) == [5164, 11_223]
  expect work_of_facts(any_pair(5), facts) == 574
}

test "writing the facts as clauses counts both the reasoning and the clauses" {
  chain = Facts.new(List.filled_by(5000, n => Fact<Int>.implies(n, n + 1)))
  limit = Limit { work: 5000 }
  expect facts_to_cnf(Rule.any_of(conditions(0, 2)), chain, limit) fails :too_much_work(5000)
  expect "{facts_to_cnf(Rule.any_of(conditions(4990, 4992)), chain, limit)}" == "not 4990 or 4991"

  // All else that its 4,950 clauses take comes to less than the bound.
  (rule, list) = (Rule.any_of(conditions(0, 100)), Fact.at_most_one(List.filled_by(100, n => n)))
  expect facts_to_cnf(rule, Facts<Int>.new([list]), Limit { work: 75_000 }) fails :too_much_work(
    75_000
  )
}
