// The normal forms that users get back.

import ./formula { Formula }

// A condition, or its negation.
pub data Literal<T: Owned> { condition: T, is_negated: Bool = false }

// Negation normal form: ands and ors, with negations only at the leaves.
pub type Nnf<T: Owned> = literal(Literal<T>) | all_of(List<Nnf<T>>) | any_of(List<Nnf<T>>)

pub fn Literal.to_formula<T: Owned + Copy>(self) -> Formula<T> {
  if @is_negated { :negation(:condition(@condition)) } else { :condition(@condition) }
}

pub fn Nnf.to_formula<T: Owned + Copy>(self) -> Formula<T> {
  match self {
    :literal(literal) => literal.to_formula()
    :all_of(parts) => :all_of(parts.map(part => part.to_formula()))
    :any_of(parts) => :any_of(parts.map(part => part.to_formula()))
  }
}

Literal<T: Owned + Copy + Shown> is Shown {
  fn text(self) -> Text { "{@to_formula()}" }
}

Nnf<T: Owned + Copy + Shown> is Shown {
  fn text(self) -> Text { "{@to_formula()}" }
}
