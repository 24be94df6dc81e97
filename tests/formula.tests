import normalforms { Formula }
import ./samples { Letter, a, b, c, is_set, random_formulas, table_where, truth_table }

fn evaluated_table(formula: Formula<Letter>) -> u32 {
  table_where(assignment => formula.evaluate(letter => is_set(assignment, letter)))
}

test "a formula evaluates to its truth table" (formula: Formula<Letter>) {
  expect evaluated_table(formula) == truth_table(formula)
}

test "so does a larger one" {
  for formula in random_formulas(200, depth: 4) {
    expect evaluated_table(formula) == truth_table(formula)
  }
}

test "a formula prints with parentheses around each nested operator" {
  formula: Formula<Letter> =
    :implies(:all_of([a, :negation(:any_of([b, c]))]), :xor(:negation(a), b))
  expect "{formula}" == "(a and not (b or c)) implies (not a xor b)"
}

test "an empty list prints as its value, and a list of one as that part" {
  formula: Formula<Letter> = :any_of([:all_of([]), :any_of([]), :all_of([:xor(a, b)])])
  expect "{formula}" == "true or false or (a xor b)"
}

test "a condition prints without quotes" {
  expect "{Formula<Text>.negation(:condition("black and white"))}" == "not black and white"
}
