import normalforms { Extent, Formula, Limit, predict, to_cnf, to_dnf }
import ./samples {
  Letter, a, b, c, check_limits, d, extent_of, is_tidy, random_formulas, truth_table,
}
import ./shapes { any_pair, conditions, parity }
import ./shop { Filter, has_all, numbered }

fn check_flat_forms(formula: Formula<Letter>) {
  (cnf, dnf) = (to_cnf(formula), to_dnf(formula))
  expect truth_table(cnf.to_formula()) == truth_table(formula)
  expect truth_table(dnf.to_formula()) == truth_table(formula)
  expect is_tidy(cnf.clauses) and is_tidy(dnf.terms)

  prediction = predict(formula)
  for (lists, predicted) in [(cnf.clauses, prediction.cnf), (dnf.terms, prediction.dnf)] {
    most = predicted else continue
    expect lists.size <= most.clauses and extent_of(lists).literals <= most.literals
  }

  check_limits(cnf.clauses, limit => to_cnf(formula, limit).clauses)
  check_limits(dnf.terms, limit => to_dnf(formula, limit).terms)
}

test "flat forms agree with the formula, are tidy, and keep to the prediction and the limit" (
  formula: Formula<Letter>,
) {
  check_flat_forms(formula)
}

test "so do those of larger formulas" {
  for formula in random_formulas(300, depth: 5) { check_flat_forms(formula) }
}

test "ands and ors are multiplied out" {
  formula: Formula<Letter> = :any_of([:all_of([a, b]), :all_of([c, :negation(d)])])
  expect "{to_cnf(formula)}" == "(a or c) and (a or not d) and (b or c) and (b or not d)"
  expect "{to_dnf(formula)}" == "(a and b) or (c and not d)"
  expect "{to_cnf(:xor(a, b))}" == "(a or b) and (not a or not b)"
  expect "{to_cnf(:implies(a, :all_of([b, c])))}" == "(not a or b) and (not a or c)"
}

test "absorbed clauses are dropped" {
  expect "{to_cnf(:all_of([:any_of([a, b]), a, a]))}" == "a"
  expect "{to_cnf(Formula<Letter>.any_of([:all_of([a, b]), :all_of([a, c])]))}" == "a and (b or c)"
  expect "{to_dnf(Formula<Letter>.all_of([:any_of([a, b]), :any_of([a, c])]))}" == "a or (b and c)"
}

test "true and false are the empty lists" {
  expect to_cnf(:any_of([a, :negation(a)])).clauses == []
  expect to_dnf(:all_of([a, :negation(a)])).terms == []
  expect to_cnf(Formula<Letter>.constant(false)).clauses == [[]]
  expect to_dnf(Formula<Letter>.constant(true)).terms == [[]]
}

test "with nothing to drop, the prediction is exact, and is all the room that's needed" {
  formula = each(any_pair(14), parity(15))
  predicted = predict(formula).cnf else panic("it fits an Int")
  expect predicted.clauses == 16_384
  limit = Limit { clauses: predicted.clauses, literals: predicted.literals }
  expect extent_of(to_cnf(formula, limit).clauses) == predicted
  expect to_cnf(formula) fails :too_many_clauses_in_step(10_000)
}

test "so it is when only the literals pass the default limit" {
  // 1,001 clauses of 1,000 literals.
  formula: Formula<Int> = :any_of([:all_of(conditions(0, 1001))] + conditions(2000, 2999))
  expect predict(formula).cnf == Extent { clauses: 1001, literals: 1_001_000 }
  expect to_cnf(formula, Limit { literals: 1_001_000 }).literal_count() == 1_001_000
  expect to_cnf(formula) fails :too_many_literals_in_step(1_000_000)
}

test "a huge expansion is given up, and reported with the number that its step passed" {
  expect to_cnf(any_pair(200), Limit { clauses: 12_000 }) fails :too_many_clauses_in_step(12_000)
  expect to_cnf(any_pair(200), Limit { clauses: 30 }) fails :too_many_clauses_in_step(10_000)
  expect to_dnf(parity(100)) fails :too_many_clauses_in_step(10_000)
  expect to_cnf(any_pair(200), Limit {
    clauses: 1 << 50,
    literals: 7,
  }) fails :too_many_literals_in_step(1_000_000)
}

test "only the form that was asked for has to be small" {
  expect to_dnf(any_pair(200)).terms.size == 200
  expect to_cnf(:negation(any_pair(200))).clauses.size == 200
}

test "a formula that's predicted to be huge is expanded if it collapses" {
  var chain = a
  for _ in 0..100 { chain = :xor(:xor(chain, b), b) }
  expect predict(chain).cnf is none
  expect truth_table(to_cnf(chain).to_formula()) == truth_table(a)

  evens: Formula<Int> = :any_of(List.filled_by(50, n => :condition(2 * n)))
  expect to_cnf(:any_of([any_pair(50), evens])) == to_cnf(evens)
  expect to_cnf(:any_of([any_pair(50), :constant(true)])).clauses == []
}

test "a part that's too large is reported, even if the rest would have absorbed it" {
  formula: Formula<Int> = :all_of([any_pair(14), :condition(0), :condition(1)])
  expect to_cnf(formula) fails :too_many_clauses_in_step(10_000)
  expect "{to_cnf(formula, Limit { clauses: 1 << 14 })}" == "0 and 1"
}

test "whether a step is too large can depend on the order of the parts" {
  grid = List.filled_by(14 * 14, n => (n / 14, n % 14))
  by_row = to_cnf(any_cell(grid))
  expect by_row.clauses.map(clause => clause.map(literal => literal.condition))
    == [numbered("a", 0, 13), numbered("b", 0, 13)]

  diagonal_first = grid.sorted_by(((i, j)) => i != j)
  expect to_cnf(any_cell(diagonal_first)) fails :too_many_clauses_in_step(10_000)
}

fn any_cell(cells: [(Int, Int)]) -> Filter {
  :any_of(cells.map(((i, j)) => has_all(["a{i}", "b{j}"])))
}
