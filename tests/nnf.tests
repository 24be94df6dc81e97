import normalforms { Formula, Limit, Nnf, TooLarge, predict, to_nnf }
import ./samples { Letter, a, b, c, random_formulas, truth_table }
import ./shapes { parity }

fn literal_count(nnf: Nnf<Letter>) -> Int {
  match nnf {
    :literal(_) => 1
    :all_of(parts) | :any_of(parts) => parts.sum(part => literal_count(part))
  }
}

fn check_nnf(formula: Formula<Letter>) {
  nnf = to_nnf(formula)
  expect truth_table(nnf.to_formula()) == truth_table(formula)
  expect predict(formula).nnf_literals == literal_count(nnf)
}

test "the form agrees with the formula, and has the predicted size" (formula: Formula<Letter>) {
  check_nnf(formula)
}

test "so does a larger one" {
  for formula in random_formulas(500, depth: 5) { check_nnf(formula) }
}

test "negations move to the leaves, and the parts keep their order" {
  expect "{to_nnf(:negation(:all_of([b, :any_of([a, :negation(c)])])))}" == "not b or (not a and c)"
  expect "{to_nnf(:negation(:implies(a, b)))}" == "a and not b"
  expect "{to_nnf(:xor(a, b))}" == "(a and not b) or (not a and b)"
  expect "{to_nnf(:negation(:xor(a, b)))}" == "(not a and not b) or (a and b)"
}

test "constants are folded away, and nested ands are merged" {
  expect "{to_nnf(:all_of([a, :constant(true), :all_of([b, c])]))}" == "a and b and c"
  expect "{to_nnf(:xor(a, :constant(true)))}" == "not a"
  expect to_nnf(:all_of([a, :constant(false)])) == :any_of([])
}

test "a form may reach the limit, but not pass it" {
  _ = to_nnf(parity(4), Limit { clauses: 0, literals: 22 })
  expect to_nnf(parity(4), Limit { literals: 21 }) fails :too_many_literals(21)
  expect to_nnf(parity(100)) fails :too_many_literals(1_000_000)
}

test "conditions needn't be usable as keys" {
  formula: Formula<F64> = :negation(:any_of([:condition(0.5), :condition(1.5)]))
  expect "{to_nnf(formula)}" == "not 0.5 and not 1.5"
}

expect "{TooLarge.too_many_clauses(1)}" == "the form would pass the limit of 1 clause"
expect "{TooLarge.too_many_literals(2000)}" == "the form would pass the limit of 2,000 literals"
