// The normal forms that users get back.

import ./formula { Assignment, Formula }

// A condition, or its negation.
pub data Literal<T: Owned> { condition: T, is_negated: Bool = false }

// Negation normal form: ands and ors, with negations only at the leaves.
pub type Nnf<T: Owned> = literal(Literal<T>) | all_of(List<Nnf<T>>) | any_of(List<Nnf<T>>)

// Conjunctive normal form: an and of ors. With no clauses it's true, and an empty clause is false.
pub data Cnf<T: Owned> { clauses: List<List<Literal<T>>> }

// Disjunctive normal form: an or of ands. With no terms it's false, and an empty term is true.
pub data Dnf<T: Owned> { terms: List<List<Literal<T>>> }

// Counts a literal each time that it's written, as a Limit does.
pub fn Cnf.literal_count(self) -> Int { @clauses.sum(clause => clause.size) }

pub fn Dnf.literal_count(self) -> Int { @terms.sum(term => term.size) }

pub fn Literal.evaluate(self, is_true: fn(T) -> Bool) -> Bool {
  claim every under: Assignment<T> {
    if is_true(@condition) == under.has(@condition) { result == @holds(under) }
  }

  is_true(@condition) != @is_negated
}

pub fn Cnf.evaluate(self, is_true: fn(T) -> Bool) -> Bool {
  claim every under: Assignment<T> {
    if agrees_on(@clauses, under, is_true) { result == @holds(under) }
  }

  @clauses.all(clause => clause.any(literal => literal.evaluate(is_true)))
}

pub fn Dnf.evaluate(self, is_true: fn(T) -> Bool) -> Bool {
  claim every under: Assignment<T> {
    if agrees_on(@terms, under, is_true) { result == @holds(under) }
  }

  @terms.any(term => term.all(literal => literal.evaluate(is_true)))
}

pub fn Literal.to_formula<T: Owned + Copy>(self) -> Formula<T> {
  claim every under: Assignment<T> { result.holds(under) == @holds(under) }

  if @is_negated { :negation(:condition(@condition)) } else { :condition(@condition) }
}

pub fn Nnf.to_formula<T: Owned + Copy>(self) -> Formula<T> {
  claim every under: Assignment<T> { result.holds(under) == @holds(under) }

  match self {
    :literal(literal) => literal.to_formula()
    :all_of(parts) => :all_of(parts.map(part => part.to_formula()))
    :any_of(parts) => :any_of(parts.map(part => part.to_formula()))
  }
}

pub fn Cnf.to_formula<T: Owned + Copy>(self) -> Formula<T> {
  claim every under: Assignment<T> { result.holds(under) == @holds(under) }

  :all_of(@clauses.map(clause => :any_of(clause.map(literal => literal.to_formula()))))
}

pub fn Dnf.to_formula<T: Owned + Copy>(self) -> Formula<T> {
  claim every under: Assignment<T> { result.holds(under) == @holds(under) }

  :any_of(@terms.map(term => :all_of(term.map(literal => literal.to_formula()))))
}

Literal<T: Owned + Copy + Shown> is Shown {
  fn text(self) -> Text { "{@to_formula()}" }
}

Nnf<T: Owned + Copy + Shown> is Shown {
  fn text(self) -> Text { "{@to_formula()}" }
}

Cnf<T: Owned + Copy + Shown> is Shown {
  fn text(self) -> Text { "{@to_formula()}" }
}

Dnf<T: Owned + Copy + Shown> is Shown {
  fn text(self) -> Text { "{@to_formula()}" }
}

// Whether the test gives each condition in the lists the value that the assignment does. It needn't
// have an answer for others, such as a helper that isn't defined.
pub spec fn agrees_on<T: Owned>(
  lists: [List<Literal<T>>],
  under: Assignment<T>,
  is_true: fn(T) -> Bool,
) -> Bool {
  every list in lists {
    every literal in list { is_true(literal.condition) == under.has(literal.condition) }
  }
}

// Whether no list has a condition twice, either way round, and none has all of another's literals.
pub spec fn is_tidy<T: Owned + Equal>(lists: [List<Literal<T>>]) -> Bool {
  (every list in lists { has_no_repeat(list) }) and every i in 0..lists.size {
    every j in 0..lists.size { i == j or not is_part_of(lists[i], lists[j]) }
  }
}

pub spec fn has_no_repeat<T: Owned + Equal>(list: [Literal<T>]) -> Bool {
  every j in 0..list.size {
    every i in 0..j { list[i].condition != list[j].condition }
  }
}

pub spec fn is_part_of<T: Owned + Equal>(small: [Literal<T>], large: [Literal<T>]) -> Bool {
  every literal in small { large.has(literal) }
}

pub spec fn Literal.holds(self, under: Assignment<T>) -> Bool {
  under.has(@condition) != @is_negated
}

pub spec fn Nnf.holds(self, under: Assignment<T>) -> Bool {
  match self {
    :literal(literal) => literal.holds(under)
    :all_of(parts) => every part in parts { part.holds(under) }
    :any_of(parts) => any part in parts { part.holds(under) }
  }
}

pub spec fn Nnf.literal_count(self) -> Int {
  match self {
    :literal(_) => 1
    :all_of(parts) | :any_of(parts) => parts.sum(part => part.literal_count())
  }
}

pub spec fn Cnf.holds(self, under: Assignment<T>) -> Bool {
  every clause in @clauses {
    any literal in clause { literal.holds(under) }
  }
}

pub spec fn Dnf.holds(self, under: Assignment<T>) -> Bool {
  any term in @terms {
    every literal in term { literal.holds(under) }
  }
}
