// Formulas for the other tests, a plain model of what they mean, and the checks that several share.
import normalforms { Extent, Fact, Formula, Limit, Literal, Nnf, TooLarge, to_nnf }
import random

// With so few conditions they often repeat, and a test can try every assignment.
pub type Letter = a | b | c | d | e

pub const a: Formula<Letter> = :condition(:a)
pub const b: Formula<Letter> = :condition(:b)
pub const c: Formula<Letter> = :condition(:c)
pub const d: Formula<Letter> = :condition(:d)
pub const e: Formula<Letter> = :condition(:e)

// An assignment is a number with one bit for each letter.
pub const assignment_count = 32

pub fn is_set(assignment: Int, letter: Letter) -> Bool { ((assignment >> Int(letter)) & 1) == 1 }

// Works on whole truth tables, whose bit n is the value under assignment n.
pub fn truth_table(formula: Formula<Letter>) -> u32 {
  match formula {
    :condition(letter) => table_where(assignment => is_set(assignment, letter))
    :constant(value) => if value { 0xffff_ffff } else { 0 }
    :negation(inner) => ~truth_table(inner)
    :all_of(parts) => {
      var rows: u32 = 0xffff_ffff
      for part in parts { rows &= truth_table(part) }
      rows
    }
    :any_of(parts) => {
      var rows: u32 = 0
      for part in parts { rows |= truth_table(part) }
      rows
    }
    :implies(premise, conclusion) => ~truth_table(premise) | truth_table(conclusion)
    :xor(left, right) => truth_table(left) ^ truth_table(right)
  }
}

pub fn table_where(holds: fn(Int) -> Bool) -> u32 {
  var rows: u32 = 0
  for assignment in 0..assignment_count {
    if holds(assignment) { rows |= u32(1) << assignment }
  }

  rows
}

// The letters that constants don't fold away, in order of first appearance.
pub fn letters_of(formula: Formula<Letter>) -> List<Letter> {
  Set.of(letters_in(to_nnf(formula))).keys()
}

fn letters_in(nnf: Nnf<Letter>) -> List<Letter> {
  match nnf {
    :literal(literal) => [literal.condition]
    :all_of(parts) | :any_of(parts) => parts.flat_map(part => letters_in(part))
  }
}

// Generated formulas are mostly tiny or collapse to a constant, so these are bushier, and have few
// constants.
pub fn random_formulas(count: Size, depth: Int) -> List<Formula<Letter>> {
  var rng = random.new(2027)
  List.filled_by(count, _ => random_formula(edit rng, depth))
}

fn random_formula(edit rng: random.Rng, depth: Int) -> Formula<Letter> {
  if rng.below(40) == 0 { return :constant(rng.below(2) == 0) }
  if depth == 0 { return :condition(random_letter(edit rng)) }

  below = depth - 1
  match rng.below(9) {
    0 => random_formula(edit rng, 0)
    1 => :negation(random_formula(edit rng, below))
    2 | 3 => :all_of(List.filled_by(1 + rng.below(3), _ => random_formula(edit rng, below)))
    4 | 5 => :any_of(List.filled_by(1 + rng.below(3), _ => random_formula(edit rng, below)))
    6 => :implies(random_formula(edit rng, below), random_formula(edit rng, below))
    7 => :negation(random_formula(edit rng, depth))
    else => :xor(random_formula(edit rng, below), random_formula(edit rng, below))
  }
}

// Up to five facts, which are mostly implications, and may have repeats and circles.
pub fn random_facts(edit rng: random.Rng) -> List<Fact<Letter>> {
  List.filled_by(rng.below(6), _ => if rng.below(4) == 0 {
    Fact.at_most_one(List.filled_by(2 + rng.below(3), _ => random_letter(edit rng)))
  } else {
    Fact.implies(random_letter(edit rng), random_letter(edit rng))
  })
}

fn random_letter(edit rng: random.Rng) -> Letter { Letter.all[rng.below(Letter.all.size)] }

// The rows of a truth table that keep every fact.
pub fn possible_rows(stated: [Fact<Letter>]) -> u32 {
  table_where(assignment => stated.all(fact => match fact {
    :implies(premise, conclusion) =>
      not is_set(assignment, premise) or is_set(assignment, conclusion)
    :at_most_one(members) => Set.of(members).count(member => is_set(assignment, member)) <= 1
  }))
}

// The calls that expand a formula, for the tests that try each of them.
pub type FlatCall = cnf | dnf | cnf_with_helpers | dnf_with_helpers

pub fn extent_of<T: Owned>(lists: [List<Literal<T>>]) -> Extent {
  Extent { clauses: lists.size, literals: lists.sum(list => list.size) }
}

// No list has a condition twice, or has all of another list's literals.
pub fn is_tidy<T: Owned + Equal>(lists: [List<Literal<T>>]) -> Bool {
  for list in lists {
    if list.any(x => list.count(y => x.condition == y.condition) > 1) { return false }
    if lists.count(other => other.all(literal => list.has(literal))) > 1 { return false }
  }

  true
}

// The whole form comes back at exactly its own size, and nothing does at one less.
pub fn check_limits(
  whole: List<List<Literal<Letter>>>,
  expand: fn(Limit) -> List<List<Literal<Letter>>> fails TooLarge,
) {
  size = extent_of(whole)
  expect expand(Limit { clauses: size.clauses, literals: size.literals }) == whole
  if Size.of(size.clauses - 1) is some(clauses) {
    expect expand(Limit { clauses }) fails :too_many_clauses(_)
  }

  if Size.of(size.literals - 1) is some(literals) {
    expect expand(Limit { literals }) fails :too_many_literals(_)
  }
}
