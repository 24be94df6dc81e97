// The facts as clauses for a solver. test/catalog.stet has the runs that are timed.
import normalforms {
  Cnf, Extent, Fact, Facts, Limit, Literal, Variable, facts_to_cnf, to_cnf, to_cnf_with_helpers,
  to_dnf,
}
import ./samples { extent_of }
import ./shop { Filter, has, has_all, has_any, lacks, numbered, shop_facts }

fn catalog() -> Facts<Text> {
  Facts.new(shop_facts() + [Fact.at_most_one(numbered("brand", 1, 10_000))])
}

fn told(filter: Filter, limit: Limit = Limit {}) -> Text {
  "{facts_to_cnf(filter, catalog(), limit)}"
}

fn colours_and_prices() -> Filter {
  :all_of([has_any(["red", "blue"]), has_any(["blue", "green"]), has("price<10"), has("price<50")])
}

test "the facts about a filter's conditions come back whole, or not at all" {
  filter = colours_and_prices()
  expect told(filter, each(Limit {}, Limit { clauses: 4, literals: 8 }))
    == "(not red or not blue) and (not red or not green) and (not blue or not green)"
      + " and (not price<10 or price<50)"
  expect told(filter, Limit { clauses: 3 }) fails :too_many_clauses(3)
  expect told(filter, Limit { literals: 7 }) fails :too_many_literals(7)
  expect told(filter, Limit { work: 0 }) fails :too_much_work(0)
}

test "with them, nothing satisfies a filter that matches no product" {
  filter: Filter = :all_of([has("price<10"), lacks("price<50")])
  expect told(filter) == "not price<10 or price<50"

  forms = [to_cnf(filter, facts: catalog()), facts_to_cnf(filter, catalog())]
  expect to_dnf(Filter.all_of(forms.map(form => form.to_formula()))).terms == []
}

test "every pair of a chain has a clause, sorted by where its conditions first appear" {
  expect told(:any_of([has("price<50"), has("price<20"), lacks("price<10")]))
    == "(price<50 or not price<20) and (price<50 or not price<10) and (price<20 or not price<10)"
}

test "conditions that imply each other are both kept" {
  expect told(:xor(has("couch"), has("sofa"))) == "(couch or not sofa) and (not couch or sofa)"
}

test "what follows through conditions that aren't mentioned counts" {
  expect told(has_all(["navy", "red", "sale"])) == "not navy or not red"
  expect told(has("teal")) == "not teal"
}

test "a condition that never holds has no other clause, since its own would absorb it" {
  exact = Limit { clauses: 1, literals: 1 }
  expect told(has_all(["teal", each("sale", "blue", "red")]), exact) == "not teal"
  expect told(has_all(["red", "teal", "blue"])) == "(not red or not blue) and not teal"
}

test "unrelated conditions have no clauses, and nor do those that constants fold away" {
  folded: Filter = :any_of([:all_of([has("blue"), :constant(false)]), has("red")])
  filter = each(has_all(["red", "sale"]), folded, Filter.constant(false))
  expect facts_to_cnf(filter, catalog()).clauses == []
}

test "empty facts have no clauses, and take no work" {
  limit = each(Limit {}, Limit { clauses: 0, literals: 0, work: 0 })
  expect facts_to_cnf(colours_and_prices(), Facts<Text>.new([]), limit).clauses == []
}

test "a list has a clause for each pair that's mentioned, and is refused before they're all made" {
  (facts, limit) = (catalog(), Limit { work: 50_000_000 })
  form = facts_to_cnf(has_any(numbered("brand", 1, 141)), facts, limit)
  expect extent_of(form.clauses) == Extent { clauses: 9870, literals: 19_740 }
  for count in [142, 10_000] {
    expect told(has_any(numbered("brand", 1, count)), limit) fails :too_many_clauses(10_000)
  }
}

// Tries every assignment of the variables, and lists those that are true in each solution.
fn solutions(cnf: Cnf<Variable<Text>>, variables: List<Variable<Text>>) -> List<Text> {
  var choices: List<List<Variable<Text>>> = [[]]
  for variable in variables { choices += choices.map(chosen => chosen + [variable]) }
  choices
    .filter(chosen => cnf.evaluate(variable => chosen.has(variable)))
    .map(chosen => chosen.map(variable => "{variable}").join(" "))
}

test "converted as README.md shows, they go beside a form with helpers" {
  facts = Facts<Text>.new([:at_most_one(["red", "blue"])])
  rule: Filter = :xor(has_all(["red", "sale"]), has("blue"))
  named = to_cnf_with_helpers(rule, expand_within: Limit { work: 0 }, facts: facts)
  expect named.form.clauses.size == 5
  expect named.definitions.map(dnf => "{dnf}") == ["red and sale"]

  variables: List<Variable<Text>> = [
    :condition("red"),
    :condition("sale"),
    :condition("blue"),
    :helper(0),
  ]
  expect solutions(named.form, variables).size == 4

  known = facts_to_cnf(rule, facts)
  expect "{known}" == "not red or not blue"
  converted = known.clauses.map(clause => clause.map(literal => Literal {
    condition: Variable<Text>.condition(literal.condition),
    is_negated: literal.is_negated,
  }))

  expect solutions(Cnf { clauses: named.form.clauses + converted }, variables)
    == ["blue", "sale blue", "red sale #0"]
}

test "a condition that prints as a helper does is still another variable" {
  rule: Filter = :xor(has_all(["a", "b"]), has("#0"))
  named = to_cnf_with_helpers(rule, expand_within: Limit { work: 0 })
  expect named.form.clauses.size == 5 and named.definitions.size == 1

  variables: List<Variable<Text>> = [:condition("a"), :condition("b"), :condition("#0"), :helper(0)]
  expect solutions(named.form, variables) == ["#0", "a #0", "b #0", "a b #0"]
}
