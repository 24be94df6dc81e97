// Stating facts, and the forms that are made with them.
import normalforms {
  Extent, Facts, Limit, predict, to_cnf, to_cnf_with_helpers, to_dnf, to_dnf_with_helpers,
}
import ./samples { extent_of }
import ./shop { Filter, has, has_all, has_any, lacks, numbered, rising_qs, shop, twenty_rules }

fn is_possible(true_ones: List<Text>, facts: Facts<Text> = shop()) -> Bool {
  facts.is_possible(condition => true_ones.has(condition))
}

test "an assignment is possible if it keeps every fact" {
  expect not is_possible(["price<10", "price<50"])
  expect is_possible(["price<10", "price<20", "price<50"])
  expect not is_possible(["red", "blue"])
  expect is_possible(["red"]) and is_possible([]) and is_possible(["sale"])
}

test "a condition that's listed twice can still hold" {
  facts = Facts<Text>.new([:at_most_one(["red", "red", "blue", "red"]), :at_most_one([])])
  expect is_possible(["red"], facts) and not is_possible(["red", "blue"], facts)
}

fn cnf(filter: Filter) -> Text { "{to_cnf(filter, facts: shop())}" }

fn dnf(filter: Filter) -> Text { "{to_dnf(filter, facts: shop())}" }

test "terms that never hold are dropped, and the limit counts what's left" {
  filter: Filter = :all_of([
    has_any(["red", "blue"]),
    has_any(["blue", "green"]),
    has_all(["price<10", "price<50"]),
  ])

  expect "{to_dnf(filter, Limit { clauses: 1, literals: 2 }, shop())}" == "blue and price<10"
  expect cnf(filter) == "(red or blue) and (blue or green) and price<10"
}

test "a literal or a term that adds nothing is dropped" {
  red: Filter = :all_of([has("red"), lacks("blue")])
  expect cnf(red) == "red" and dnf(red) == "red"

  sale: Filter = :any_of([has_all(["red", "sale"]), :all_of([lacks("blue"), has("sale")])])
  expect cnf(sale) == "sale and not blue" and dnf(sale) == "sale and not blue"
}

test "facts chain through a condition that the formula doesn't mention" {
  filter: Filter = :all_of([has("price<10"), lacks("price<50")])
  expect to_dnf(filter, facts: shop()).terms == []
  expect to_cnf(Filter.negation(filter), facts: shop()).clauses == []
  expect cnf(filter) == "price<10 and not price<50"
}

test "facts can leave a condition unable to hold" {
  expect cnf(has_any(["teal", "sale"])) == "sale" and dnf(has_any(["teal", "sale"])) == "sale"
  expect to_dnf(lacks("teal"), facts: shop()).terms == [[]]
  expect to_cnf(lacks("teal"), facts: shop()).clauses == []
}

test "of conditions that imply each other, only the first is used" {
  filter: Filter =
    :any_of([has_all(["couch", "sale"]), has_all(["sofa", "sale"]), has_all(["sofa", "red"])])
  expect dnf(filter) == "(couch and sale) or (couch and red)"
  expect cnf(filter) == "couch and (sale or red)"
  expect dnf(has_any(["sofa", "couch"])) == "sofa"
  expect dnf(:any_of([:all_of([has("couch"), :constant(false)]), has("sofa")])) == "sofa"
}

test "facts rescue an expansion whose steps would double" {
  (rule, facts) = (twenty_rules(), rising_qs())
  expect predict(rule).dnf?.clauses == 1_048_576
  expect to_dnf(rule) fails :too_many_clauses_in_step(10_000)

  form = to_dnf(rule, Limit { clauses: 30 }, facts)
  expect extent_of(form.terms) == Extent { clauses: 21, literals: 230 }
  expected = List.filled_by(21, count => {
    numbered("not c", 1, count) + numbered("q", count + 1, 20).first_items(1)
  })

  expect Set.of(form.terms.map(term => term.map(literal => "{literal}"))) == Set.of(expected)
  expect to_dnf(rule, Limit { clauses: 20 }, facts) fails :too_many_clauses(20)
  expect to_dnf(rule, Limit { work: 0 }, facts) fails :too_much_work(0)
}

test "and one whose merges mostly never hold" {
  filter: Filter =
    :all_of([has_any(numbered("brand", 1, 300)), has_any(numbered("brand", 201, 500))])
  expect to_dnf(filter) fails :too_many_clauses_in_step(10_000)

  facts = Facts<Text>.new([:at_most_one(numbered("brand", 1, 10_000))])
  expect "{to_dnf(filter, Limit { work: 50_000_000 }, facts)}"
    == numbered("brand", 201, 300).join(" or ")
}

test "facts can spare a formula its helpers, and are ignored if it gets them" {
  (rule, facts, limit) = (twenty_rules(), rising_qs(), Limit { clauses: 30 })
  plain = to_dnf_with_helpers(rule, limit, facts: facts)
  expect plain.definitions.is_empty() and "{plain.form}" == "{to_dnf(rule, limit, facts)}"

  named = to_dnf_with_helpers(rule, Limit { work: 0 }, facts: facts)
  usual = to_dnf_with_helpers(rule, Limit { work: 0 })
  expect named.definitions.size == 20
  expect named.form == usual.form and named.definitions == usual.definitions
}

test "going back to the plain form uses the facts too" {
  (rule, facts) = (twenty_rules(), rising_qs())
  (limit, within) = (Limit { clauses: 21 }, Limit { work: 0 })
  expect "{to_dnf_with_helpers(rule, limit, within, facts).form}" == "{to_dnf(rule, limit, facts)}"

  opposite = Filter.negation(rule)
  expect "{to_cnf_with_helpers(opposite, limit, within, facts).form}"
    == "{to_cnf(opposite, limit, facts)}"
}
