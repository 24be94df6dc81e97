// Names subformulas with helper variables, so that what's left expands to a size that's linear in
// the circuit's. This is Tseitin's transformation.

import ./circuit { Circuit, is_literal, negated_if }
import ./growth { predict }

// Helpers are numbered from 0. They have a case of their own, so none can clash with a condition.
pub type Variable<T: Owned> = condition(T) | helper(Size)

Variable<T: Owned + Shown> is Shown {
  fn text(self) -> Text {
    match self {
      :condition(condition) => "{condition}"
      :helper(number) => "#{number}"
    }
  }
}

// Helper n stands for definitions[n], which is one operator over conditions and earlier helpers.
pub data Named<T: Owned> { root: Circuit<Variable<T>>, definitions: List<Circuit<Variable<T>>> }

// A part of the outermost and is left alone if its clauses have at most this many literals for each
// of its own. Helpers would seldom make such a part any smaller.
const harmless_growth = 2

// Names the subformulas that would make the circuit's and of ors grow. If the caller will negate
// the root, it sets is_negated, so that each helper still stands for a subformula and not its
// negation.
pub fn name_subformulas<T: Owned + Copy + Key>(circuit: Circuit<T>, is_negated: Bool) -> Named<T> {
  // A set, so that a subformula that's repeated gets one helper.
  var definitions = Set<Circuit<Variable<T>>>()
  root: Circuit<Variable<T>> = match circuit {
    :all_of(parts) => :all_of(parts.map(part => tamed(part, is_negated, edit definitions)))
    else => tamed(circuit, is_negated, edit definitions)
  }

  Named { root, definitions: definitions.into_list() }
}

pub fn without_helpers<T: Owned + Copy>(circuit: Circuit<T>) -> Circuit<Variable<T>> {
  match circuit {
    :input(condition) => :input(:condition(condition))
    :negation(inner) => :negation(without_helpers(inner))
    :all_of(parts) => :all_of(parts.map(part => without_helpers(part)))
    :xor(left, right) => :xor(without_helpers(left), without_helpers(right))
  }
}

fn tamed<T: Owned + Copy + Key>(
  part: Circuit<T>,
  is_negated: Bool,
  edit definitions: Set<Circuit<Variable<T>>>,
) -> Circuit<Variable<T>> {
  if predict(part).cnf is some(size) and size.literals <= harmless_growth * input_count(part) {
    return without_helpers(part)
  }

  with_parts_named(part, is_negated, edit definitions)
}

// Keeps the circuit's outermost operator, and replaces each of its parts with a literal.
fn with_parts_named<T: Owned + Copy + Key>(
  circuit: Circuit<T>,
  is_negated: Bool,
  edit definitions: Set<Circuit<Variable<T>>>,
) -> Circuit<Variable<T>> {
  match circuit {
    :input(condition) => :input(:condition(condition))
    :negation(inner) => :negation(with_parts_named(inner, not is_negated, edit definitions))
    :all_of(parts) => :all_of(parts.map(part => literal_for(part, is_negated, edit definitions)))
    :xor(left, right) =>
      :xor(literal_for(left, false, edit definitions), literal_for(right, false, edit definitions))
  }
}

fn literal_for<T: Owned + Copy + Key>(
  circuit: Circuit<T>,
  is_negated: Bool,
  edit definitions: Set<Circuit<Variable<T>>>,
) -> Circuit<Variable<T>> {
  gate = with_parts_named(circuit, is_negated, edit definitions)
  if is_literal(gate) { return gate }

  definition = negated_if(is_negated, gate)
  number = definitions.position(definition) else definitions.size
  definitions.put(definition)
  negated_if(is_negated, Circuit<Variable<T>>.input(:helper(number)))
}

fn input_count<T: Owned>(circuit: Circuit<T>) -> Int {
  match circuit {
    :input(_) => 1
    :negation(inner) => input_count(inner)
    :all_of(parts) => parts.sum(part => input_count(part))
    :xor(left, right) => input_count(left) + input_count(right)
  }
}
