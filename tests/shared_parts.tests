// Rules whose parts share a long list, which is only written once if every subformula is named.
import normalforms {
  DnfWithHelpers, Facts, Limit, to_cnf_with_helpers, to_dnf, to_dnf_with_helpers,
}
import ./shop { Filter, has, has_any, numbered }

// "(role1 and any of the ids) or (role2 and any of the ids) or ..."
fn roles(count: Size, also: List<Filter> = [], id_count: Size = 1000) -> Filter {
  ids = has_any(numbered("id", 1, id_count))
  :any_of(numbered("role", 1, count).map(role => Filter.all_of([has(role), ids] + also)))
}

// The terms of the form, and then those of each definition.
fn term_counts(rule: Filter, limit: Limit = Limit {}) -> List<Int> {
  named = to_dnf_with_helpers(rule, limit)
  ([named.form] + named.definitions).map(dnf => dnf.terms.size)
}

test "eleven roles that share 1,000 ids aren't refused" {
  (rule, limit) = (roles(11), each(Limit {}, Limit { work: 50_000_000 }))
  expect term_counts(rule, limit) == [11, 1000] + List.filled(11, 1)
  expect to_cnf_with_helpers(Filter.negation(rule), limit).form.clauses.size == 1023
}

test "they still are if the list alone fills the limit" {
  (rule, limit) = (roles(11), Limit { clauses: 1000 })
  expect to_dnf_with_helpers(rule, limit) fails :too_many_clauses(1000)
  expect to_cnf_with_helpers(Filter.negation(rule), limit) fails :too_many_clauses(1000)
}

test "naming every subformula is a last resort" {
  expect term_counts(roles(10)) == [10_000]
  expect term_counts(roles(11, also: [has("active")])) == [11, 1000]
}

test "if that's too large as well, the failure is about the usual form with helpers" {
  // That has 11,000 clauses. With every subformula named, it's the literals that are too many.
  (rule, limit) = (roles(11), Limit { literals: 1000 })
  expect to_dnf_with_helpers(rule, limit) fails :too_many_clauses(10_000)
  expect to_cnf_with_helpers(Filter.negation(rule), limit) fails :too_many_clauses(10_000)
}

// The form, and then each definition.
fn printed(named: DnfWithHelpers<Text>) -> List<Text> {
  ([named.form] + named.definitions).map(dnf => "{dnf}")
}

const three_roles_named: List<Text> = [
  "#1 or #2 or #3",
  "id1 or id2 or id3 or id4 or id5",
  "role1 and #0",
  "role2 and #0",
  "role3 and #0",
]

test "as the limit falls, three roles get the plain form, then the last resort, then a refusal" {
  rule = roles(3, id_count: 5)
  expect to_dnf(rule).terms.size == 15
  expect printed(to_dnf_with_helpers(rule, Limit { clauses: 15 })) == ["{to_dnf(rule)}"]
  expect printed(to_dnf_with_helpers(rule, Limit { clauses: each(14, 11) })) == three_roles_named
  expect to_dnf_with_helpers(rule, Limit { clauses: 10 }) fails :too_many_clauses(10)
}

test "facts shorten their plain form, and the last resort ignores them" {
  (rule, facts) = (roles(3, id_count: 5), Facts<Text>.new([:implies("id1", "id2")]))
  plain = to_dnf_with_helpers(rule, Limit { clauses: 12 }, facts: facts)
  expect plain.form.terms.size == 12 and plain.definitions.is_empty()
  expect not "{plain.form}".contains("id1")
  expect printed(to_dnf_with_helpers(rule, Limit { clauses: 11 }, facts: facts))
    == three_roles_named
}
