// Compares the forms that are made with facts against a slow model, which starts from the usual
// form and applies the rules for dropping things by truth tables.
import normalforms {
  Fact, Facts, Formula, Limit, Literal, to_cnf, to_cnf_with_helpers, to_dnf, to_dnf_with_helpers,
}
import random
import ./samples {
  Letter, check_limits, letters_of, possible_rows, random_facts, random_formulas, truth_table,
}

type Literals = List<Literal<Letter>>

type Kind = clauses | terms

fn Kind.form(self, formula: Formula<Letter>, limit: Limit, facts: Facts<Letter>) -> List<Literals> {
  match self {
    :clauses => to_cnf(formula, limit, facts).clauses
    :terms => to_dnf(formula, limit, facts).terms
  }
}

// The possible assignments that a list settles: those where a term holds, or a clause doesn't.
fn Kind.settled_by(self, list: Literals, possible: u32) -> u32 {
  parts = list.map(literal => literal.to_formula())
  possible & match self {
    :clauses => ~truth_table(:any_of(parts))
    :terms => truth_table(:all_of(parts))
  }
}

fn model(kind: Kind, formula: Formula<Letter>, possible: u32) -> List<Literals> {
  order = letters_of(formula)
  var lists = List<Literals>()
  for usual in kind.form(formula, Limit {}, Facts.new([])) {
    rows = kind.settled_by(usual, possible)
    var list = usual.map(literal => Literal {
      ..literal,
      condition: first_alike(literal.condition, order, possible),
    })

    for at in reverse 0..usual.size {
      if kind.settled_by(list[..at] + list[at + 1..], possible) == rows { _ = list.remove(at) }
    }

    if rows == 0 or lists.any(other => (rows & ~kind.settled_by(other, possible)) == 0) { continue }
    lists.retain(other => (kind.settled_by(other, possible) & ~rows) != 0)
    lists.push(list.sorted_by(literal => rank(kind, literal, order)))
  }

  lists.sorted_by(list => list.map(literal => rank(kind, literal, order)))
}

fn first_alike(letter: Letter, order: [Letter], possible: u32) -> Letter {
  rows = truth_table(:condition(letter))
  order.first_where(other => ((truth_table(:condition(other)) ^ rows) & possible) == 0) else letter
}

// A condition comes before its negation among clauses, and after it among terms.
fn rank(kind: Kind, literal: Literal<Letter>, order: [Letter]) -> Int {
  position = order.find(literal.condition) else panic("a form only has its formula's conditions")
  2 * position + Int(literal.is_negated == (kind is :clauses))
}

fn check_reduced(formula: Formula<Letter>, stated: List<Fact<Letter>>) {
  (facts, possible) = (Facts.new(stated), possible_rows(stated))
  rows = truth_table(formula) & possible
  expect (truth_table(to_cnf(formula, facts: facts).to_formula()) & possible) == rows
  expect (truth_table(to_dnf(formula, facts: facts).to_formula()) & possible) == rows

  for kind in Kind.all {
    check_limits(model(kind, formula, possible), limit => kind.form(formula, limit, facts))
  }
}

test "a form with facts is the usual one, reduced" (
  formula: Formula<Letter>,
  stated: List<Fact<Letter>>,
) {
  check_reduced(formula, stated)
}

test "so is that of a larger formula" {
  var rng = random.new(3)
  for formula in random_formulas(500, depth: each(1, 3, 5)) {
    check_reduced(formula, random_facts(edit rng))
  }
}

test "a call with helpers gives the reduced form if that fits, and else ignores the facts" {
  var rng = random.new(4)
  for formula in random_formulas(200, depth: 4) {
    (facts, within) = (Facts.new(random_facts(edit rng)), Limit { clauses: rng.below(4) })
    named_cnf = to_cnf_with_helpers(formula, expand_within: within, facts: facts)
    cnf = to_cnf(formula, facts: facts)
    if cnf.clauses.size <= within.clauses {
      expect named_cnf.definitions.is_empty() and "{named_cnf.form}" == "{cnf}"
    } else {
      usual = to_cnf_with_helpers(formula, expand_within: within)
      expect named_cnf.form == usual.form and named_cnf.definitions == usual.definitions
    }

    named_dnf = to_dnf_with_helpers(formula, expand_within: within, facts: facts)
    dnf = to_dnf(formula, facts: facts)
    if dnf.terms.size <= within.clauses {
      expect named_dnf.definitions.is_empty() and "{named_dnf.form}" == "{dnf}"
    } else {
      usual = to_dnf_with_helpers(formula, expand_within: within)
      expect named_dnf.form == usual.form and named_dnf.definitions == usual.definitions
    }
  }
}
