// Compares the facts' clauses with a slow model, which tries each clause against a truth table.
import normalforms { Fact, Facts, Formula, Literal, facts_to_cnf }
import random
import ./samples {
  Letter, assignment_count, check_limits, is_set, is_tidy, letters_of, possible_rows, random_facts,
  random_formulas, table_where, truth_table,
}

type Clause = List<Literal<Letter>>

fn model(letters: [Letter], possible: u32) -> List<Clause> {
  var clauses = List<Clause>()
  for a in letters {
    (not_a, rows) =
      (Literal { condition: a, is_negated: true }, possible & truth_table(:condition(a)))
    if rows == 0 { clauses.push([not_a]) }
    for b in letters.filter(other => other != a) {
      with_b = rows & truth_table(:condition(b))
      if with_b == rows { clauses.push([not_a, Literal { condition: b }]) }
      if with_b == 0 {
        clauses.push([not_a, Literal { condition: b, is_negated: true }])
      }
    }
  }

  distinct =
    Set.of(clauses.map(clause => clause.sorted_by(literal => rank(literal, letters)))).keys()
  distinct
    .filter(clause => distinct.count(other => other.all(literal => clause.has(literal))) == 1)
    .sorted_by(clause => clause.map(literal => rank(literal, letters)))
}

fn rank(literal: Literal<Letter>, letters: [Letter]) -> Int {
  position = letters.find(literal.condition) else panic("a clause only has the formula's letters")
  2 * position + Int(literal.is_negated)
}

fn check_clauses(formula: Formula<Letter>, stated: List<Fact<Letter>>) {
  (facts, possible, letters) = (Facts.new(stated), possible_rows(stated), letters_of(formula))
  form = facts_to_cnf(formula, facts)
  expect form.clauses == model(letters, possible) and is_tidy(form.clauses)

  // It's satisfied just when some possible assignment agrees on the formula's letters.
  for assignment in 0..assignment_count {
    agreeing = table_where(other => {
      letters.all(letter => is_set(other, letter) == is_set(assignment, letter))
    })

    expect form.evaluate(letter => is_set(assignment, letter)) == ((agreeing & possible) != 0)
  }

  check_limits(form.clauses, limit => facts_to_cnf(formula, facts, limit).clauses)
}

test "the clauses say all that the facts do of a formula's conditions, and no more" (
  formula: Formula<Letter>,
  stated: List<Fact<Letter>>,
) {
  check_clauses(formula, stated)
}

test "so they do under fewer facts, whether it mentions few of the letters or all" {
  var rng = random.new(7)
  for formula in random_formulas(1000, depth: each(1, 2, 4)) {
    check_clauses(formula, random_facts(edit rng))
  }
}
