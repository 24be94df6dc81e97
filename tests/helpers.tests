import normalforms {
  Cnf, Extent, Formula, Limit, TooLarge, Variable, predict, to_cnf, to_cnf_with_helpers, to_dnf,
  to_dnf_with_helpers,
}
import random
import ./samples {
  Letter, a, assignment_count, b, c, d, e, extent_of, is_set, is_tidy, random_formulas, truth_table,
}
import ./shapes { any_pair, conditions, parity }
import ./shop { Filter, has_any }

const no_expansion = Limit { clauses: 0, literals: 0 }

// None for a helper that has no value yet.
fn value_of(variable: Variable<Letter>, assignment: Int, helpers: [Bool]) -> Bool? {
  match variable {
    :condition(letter) => is_set(assignment, letter)
    :helper(number) => try helpers.get(number)
  }
}

// Finds every way to satisfy the clauses by giving values to the remaining helpers. It backtracks,
// and knows nothing of their definitions.
fn extensions(
  cnf: Cnf<Variable<Letter>>,
  assignment: Int,
  chosen: List<Bool>,
  count: Int,
) -> List<List<Bool>> {
  for clause in cnf.clauses {
    if clause.all(
      literal => value_of(literal.condition, assignment, chosen) == literal.is_negated
    ) {
      return []
    }
  }

  if chosen.size == count { return [chosen] }
  extensions(cnf, assignment, chosen + [false], count)
    + extensions(cnf, assignment, chosen + [true], count)
}

fn holds(formula: Formula<Letter>, assignment: Int) -> Bool {
  ((truth_table(formula) >> assignment) & 1) == 1
}

fn condition_count(formula: Formula<Letter>) -> Int {
  match formula {
    :condition(_) => 1
    :constant(_) => 0
    :negation(inner) => condition_count(inner)
    :all_of(parts) | :any_of(parts) => parts.sum(part => condition_count(part))
    :implies(left, right) | :xor(left, right) => condition_count(left) + condition_count(right)
  }
}

fn check_cnf(formula: Formula<Letter>) {
  named = to_cnf_with_helpers(formula, expand_within: no_expansion)
  expect is_tidy(named.form.clauses)
  expect extent_of(named.form.clauses).literals <= 12 * condition_count(formula)
  for assignment in 0..assignment_count {
    values = named.helper_values(letter => is_set(assignment, letter))
    found = extensions(named.form, assignment, [], named.definitions.size)
    expected: List<List<Bool>> = if holds(formula, assignment) { [values] } else { [] }
    expect found == expected
    expect named.form.evaluate(variable => value_of(variable, assignment, values) == true)
      == holds(formula, assignment)
  }
}

fn check_dnf(formula: Formula<Letter>) {
  named = to_dnf_with_helpers(formula, expand_within: no_expansion)
  all = [named.form] + named.definitions
  expect all.all(dnf => is_tidy(dnf.terms))
  expect all.sum(dnf => extent_of(dnf.terms).literals) <= 4 * condition_count(formula)
  for assignment in 0..assignment_count {
    values = named.helper_values(letter => is_set(assignment, letter))
    value = named.form.evaluate(
      variable => value_of(variable, assignment, values) else panic("it's undefined")
    )
    expect value == holds(formula, assignment)
  }
}

test "a satisfying assignment extends in one way, and any other in none" (
  formula: Formula<Letter>,
) {
  check_cnf(formula)
  check_dnf(formula)
}

test "so do those of larger formulas" {
  for formula in random_formulas(150, depth: 4) {
    check_cnf(formula)
    check_dnf(formula)
  }
}

// The assignment of the conditions in each solution that a solver could find.
fn solutions(cnf: Cnf<Variable<Letter>>, helper_count: Int) -> List<Int> {
  List
    .filled_by(assignment_count, assignment => {
      extensions(cnf, assignment, [], helper_count).map(_ => assignment)
    })
    .flatten()
}

fn check_together(rules: List<Formula<Letter>>) -> List<Int> {
  named = to_cnf_with_helpers(Formula.all_of(rules), expand_within: Limit { work: 0 })
  found = solutions(named.form, named.definitions.size)
  expect found == List
    .filled_by(assignment_count, assignment => assignment)
    .filter(assignment => rules.all(rule => holds(rule, assignment)))
  found
}

test "several rules go to a solver as one formula, since each result has its own helper 0" {
  rules: List<Formula<Letter>> = [:xor(:all_of([a, b]), c), :xor(:all_of([d, e]), :negation(c))]
  just_a_and_b = 0b00011
  found = check_together(rules)
  expect found.size == 6 and found.has(just_a_and_b)

  apart = rules.map(rule => to_cnf_with_helpers(rule, expand_within: Limit { work: 0 }))
  expect solutions(Cnf { clauses: apart[0].form.clauses + apart[1].form.clauses }, 1) == []
}

test "sent that way, any rules have one solution for each assignment that satisfies them all" {
  for rules in random_formulas(150, depth: 2).chunks(3) { _ = check_together(rules) }
}

test "a form that just fits has no helpers" {
  for formula in random_formulas(100, depth: 4) {
    (cnf, dnf) = (to_cnf(formula), to_dnf(formula))
    named_cnf = to_cnf_with_helpers(formula, Limit { clauses: cnf.clauses.size })
    named_dnf = to_dnf_with_helpers(formula, Limit { clauses: dnf.terms.size })
    expect named_cnf.definitions.is_empty() and "{named_cnf.form}" == "{cnf}"
    expect named_dnf.definitions.is_empty() and "{named_dnf.form}" == "{dnf}"
  }
}

// Helpers are only for a formula that the plain call refuses, under the tighter of the two limits.
fn check_need(formula: Formula<Letter>, limit: Limit, within: Limit) {
  tighter = Limit {
    clauses: min(limit.clauses, within.clauses),
    literals: min(limit.literals, within.literals),
  }

  if plain_text(() => "{to_cnf(formula, tighter)}") is some(text) {
    named = to_cnf_with_helpers(formula, limit, within)
    expect named.definitions.is_empty() and "{named.form}" == text
  }

  if plain_text(() => "{to_dnf(formula, tighter)}") is some(text) {
    named = to_dnf_with_helpers(formula, limit, within)
    expect named.definitions.is_empty() and "{named.form}" == text
  }
}

fn plain_text(expand: fn() -> Text fails TooLarge) -> Text? {
  expand() catch _ { return none }
}

test "a formula that the plain call accepts gets the same form, and no helpers" {
  var rng = random.new(6)
  for formula in random_formulas(300, depth: 4) {
    limits = List.filled_by(2, _ => Limit { clauses: rng.below(12), literals: rng.below(40) })
    check_need(formula, limits[0], limits[1])
  }
}

test "a formula that the plain call accepts is never refused, whatever expand_within is" {
  var rng = random.new(4)
  for formula in random_formulas(300, depth: 4) {
    within = Limit { clauses: rng.below(12), literals: rng.below(40) }
    (cnf, dnf) = (to_cnf(formula), to_dnf(formula))
    cnf_limit = Limit { clauses: cnf.clauses.size, literals: cnf.literal_count() }
    dnf_limit = Limit { clauses: dnf.terms.size, literals: dnf.literal_count() }
    expect to_cnf_with_helpers(formula, cnf_limit, within) succeeds
    expect to_dnf_with_helpers(formula, dnf_limit, within) succeeds
  }
}

test "a step that's too large brings helpers, even if the form would have been small" {
  // An or of 13 pairs expands within the default limit, and one of 14 doesn't.
  (pair_count, within, helper_count, clause_count) = each(
    (13, Limit { clauses: 2 }, 0, 2),
    (14, Limit { clauses: 2 }, 14, 43),
    (14, Limit { clauses: 16_383 }, 14, 43),
    (14, Limit { clauses: 16_384 }, 0, 2),
  )

  formula: Formula<Int> = :all_of([any_pair(pair_count), :condition(0), :condition(1)])
  limit = Limit { clauses: 20_000 }
  cnf = to_cnf_with_helpers(formula, limit, within)
  expect (cnf.definitions.size, cnf.form.clauses.size) == (helper_count, clause_count)
  expect to_dnf_with_helpers(:negation(formula), limit, within).definitions.size == helper_count
  expect (plain_text(() => "{to_cnf(formula, within)}") is none) == (helper_count > 0)
}

test "past the limit, each pair gets a helper" {
  expect to_cnf_with_helpers(any_pair(4), Limit { clauses: 16 }).definitions.is_empty()
  named = to_cnf_with_helpers(any_pair(4), Limit { clauses: 15 })
  expect named.definitions.map(dnf => "{dnf}") == ["0 and 1", "2 and 3", "4 and 5", "6 and 7"]
  expect extent_of(named.form.clauses) == Extent { clauses: 13, literals: 32 }
}

test "in an or of ands too, a helper stands for a subformula and not its negation" {
  named = to_dnf_with_helpers(:negation(any_pair(3)), expand_within: Limit { clauses: 7 })
  expect "{named.form}" == "#0 and #1 and #2"
  expect named.definitions.map(dnf => "{dnf}")
    == ["not 0 or not 1", "not 2 or not 3", "not 4 or not 5"]
}

test "a form with helpers keeps to the limit too" {
  _ = to_cnf_with_helpers(any_pair(20), Limit { clauses: 61, literals: 160 })
  expect to_cnf_with_helpers(any_pair(20), Limit { clauses: 60 }) fails :too_many_clauses(60)
  expect to_cnf_with_helpers(any_pair(20), Limit { literals: 159 }) fails :too_many_literals(159)

  opposite: Formula<Int> = :negation(any_pair(20))
  _ = to_dnf_with_helpers(opposite, Limit { clauses: 41, literals: 60 })
  expect to_dnf_with_helpers(opposite, Limit { clauses: 40 }) fails :too_many_clauses(40)
  expect to_dnf_with_helpers(opposite, Limit { literals: 59 }) fails :too_many_literals(59)
}

test "expand_within can't raise the limit" {
  named =
    to_cnf_with_helpers(any_pair(5), Limit { clauses: 20 }, expand_within: Limit { clauses: 99 })
  expect named.form.clauses.size == 16

  fewer_literals =
    to_cnf_with_helpers(any_pair(5), Limit { literals: 40 }, expand_within: Limit { literals: 999 })
  expect fewer_literals.form.literal_count() == 40
}

test "expand_within doesn't get a formula refused whose and of ors fits" {
  // The plain form has 8 clauses, and the one with helpers has 10.
  named = to_cnf_with_helpers(any_pair(3), Limit { clauses: 8 }, Limit { clauses: 4 })
  expect "{named.form}" == "{to_cnf(any_pair(3))}"
}

test "nor one whose or of ands does" {
  // With helpers and their definitions, it has 7 terms.
  formula: Formula<Int> = :all_of([:any_of(conditions(0, 3)), :any_of(conditions(1, 4))])
  named = to_dnf_with_helpers(formula, Limit { clauses: 6 }, Limit { clauses: 2 })
  expect "{named.form}" == "(0 and 3) or 1 or 2"
}

test "either half of expand_within turns to helpers, but only once it's passed" {
  // The plain form has 16 clauses and 64 literals.
  (within, helper_count) = each(
    (Limit { clauses: 16, literals: 64 }, 0),
    (Limit { clauses: 15, literals: 64 }, 4),
    (Limit { clauses: 16, literals: 63 }, 4),
  )

  expect to_cnf_with_helpers(any_pair(4), expand_within: within).definitions.size == helper_count
  expect to_dnf_with_helpers(:negation(any_pair(4)), expand_within: within).definitions.size
    == helper_count
}

test "a helper may stand for more than the default limit allows, if the caller's does" {
  wide: Formula<Int> = :any_of(conditions(0, 10_001))
  formula: Formula<Int> = :xor(wide, :condition(-1))
  limit = Limit { clauses: 10_004 }
  cnf = to_cnf_with_helpers(formula, limit, expand_within: no_expansion)
  dnf = to_dnf_with_helpers(formula, limit, expand_within: no_expansion)
  expect cnf.definitions.map(definition => definition.terms.size) == [10_001]
  expect dnf.definitions == cnf.definitions
}

test "a part is expanded if that doubles its literals, and not if it takes one more" {
  // The part has count + 2 literals, and expands to 3 * count.
  (count, helper_count) = each((4, 0), (5, 1))
  part: Formula<Int> = :any_of([:condition(-1), :condition(-2), :all_of(conditions(0, count))])
  formula: Formula<Int> = :all_of([part, :any_of(conditions(10, 20))])
  expect to_cnf_with_helpers(formula, expand_within: no_expansion).definitions.size == helper_count
  expect to_dnf_with_helpers(:negation(formula), expand_within: no_expansion).definitions.size
    == helper_count
}

test "a chain of exclusive-ors that's beyond predicting takes four clauses a link" {
  expect predict(parity(200)).cnf is none
  expect to_cnf_with_helpers(parity(200)).form.clauses.size == 198 * 4 + 2
}

test "an or of ands is blamed for what it passes alone, before its definitions are counted" {
  rule: Filter = :all_of([has_any(["a", "b"]), has_any(["c", "d"]), has_any(["e", "f"])])
  named = to_dnf_with_helpers(rule, Limit { clauses: 7, literals: 9 })
  expect "{named.form}" == "#0 and #1 and #2"
  expect named.definitions.map(dnf => "{dnf}") == ["a or b", "c or d", "e or f"]
  expect to_dnf_with_helpers(rule, Limit { clauses: 6, literals: 3 }) fails :too_many_clauses(6)
  expect to_dnf_with_helpers(rule, Limit { clauses: 6, literals: 2 }) fails :too_many_literals(2)
}
