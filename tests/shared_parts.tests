// Rules whose parts share a long list, which is only written once if every subformula is named.
import normalforms { Limit, to_cnf_with_helpers, to_dnf_with_helpers }
import ./shop { Filter, has, has_any, numbered }

// "(role1 and any of the ids) or (role2 and any of the ids) or ..."
fn roles(count: Size, also: List<Filter> = []) -> Filter {
  ids = has_any(numbered("id", 1, 1000))
  :any_of(numbered("role", 1, count).map(role => Filter.all_of([has(role), ids] + also)))
}

// The terms of the form, and then those of each definition.
fn term_counts(rule: Filter, limit: Limit = Limit {}) -> List<Int> {
  named = to_dnf_with_helpers(rule, limit)
  ([named.form] + named.definitions).map(dnf => dnf.terms.size)
}

test "eleven roles that share 1,000 ids aren't refused" {
  (rule, limit) = (roles(11), each(Limit {}, Limit { work: 50_000_000 }))
  expect term_counts(rule, limit) == [11, 1000] + List.filled(11, 1)
  expect to_cnf_with_helpers(Filter.negation(rule), limit).form.clauses.size == 1023
}

test "they still are if the list alone fills the limit" {
  (rule, limit) = (roles(11), Limit { clauses: 1000 })
  expect to_dnf_with_helpers(rule, limit) fails :too_many_clauses(1000)
  expect to_cnf_with_helpers(Filter.negation(rule), limit) fails :too_many_clauses(1000)
}

test "naming every subformula is a last resort" {
  expect term_counts(roles(10)) == [10_000]
  expect term_counts(roles(11, also: [has("active")])) == [11, 1000]
}

test "if that's too large as well, the failure is about the usual form with helpers" {
  // That has 11,000 clauses. With every subformula named, it's the literals that are too many.
  (rule, limit) = (roles(11), Limit { literals: 1000 })
  expect to_dnf_with_helpers(rule, limit) fails :too_many_clauses(10_000)
  expect to_cnf_with_helpers(Filter.negation(rule), limit) fails :too_many_clauses(10_000)
}
