// Names subformulas with helper variables, so that what's left expands to a size that's linear in
// the circuit's. This is Tseitin's transformation.

part proofs/naming

import ./circuit { Circuit, is_literal, negated_if }
import ./formula { Assignment }
import ./growth { predict }

// Helpers are numbered from 0. They have a case of their own, so none can clash with a condition.
pub type Variable<T: Owned> = condition(T) | helper(Size)

Variable<T: Owned + Shown> is Shown {
  fn text(self) -> Text {
    match self {
      :condition(condition) => "{condition}"
      :helper(number) => "#{number}"
    }
  }
}

// Helper n stands for definitions[n], which is one operator over conditions and earlier helpers.
pub data Named<T: Owned> { root: Circuit<Variable<T>>, definitions: List<Circuit<Variable<T>>> }

// A part of the outermost and is left alone if its clauses have at most this many literals for each
// of its own. Helpers would seldom make such a part any smaller.
const harmless_growth = 2

// Names the subformulas that would make the circuit's and of ors grow. If the caller will negate
// the root, it sets is_negated, so that each helper still stands for a subformula and not its
// negation.
pub fn name_subformulas<T: Owned + Copy + Key>(circuit: Circuit<T>, is_negated: Bool) -> Named<T> {
  claim stands_for(result.root, circuit, result.definitions) and is_ordered(result.definitions)

  // A set, so that a subformula that's repeated gets one helper.
  var definitions = Set<Circuit<Variable<T>>>()
  root: Circuit<Variable<T>> = match circuit {
    :all_of(parts) => {
      var named = List<Circuit<Variable<T>>>()
      for at, part in parts {
        invariant named.size == at and is_ordered(definitions.keys())
        invariant every i in 0..at { stands_for(named[i], parts[i], definitions.keys()) }

        spec before = definitions.keys()
        next = tamed(part, is_negated, edit definitions)
        prove every i in 0..at { stands_for(named[i], parts[i], definitions.keys()) } by {
          still_stands(named[i], parts[i], before, definitions.keys())
        }

        named.push(next)
      }

      :all_of(named)
    }
    else => tamed(circuit, is_negated, edit definitions)
  }

  Named { root, definitions: definitions.into_list() }
}

pub fn without_helpers<T: Owned + Copy>(circuit: Circuit<T>) -> Circuit<Variable<T>> {
  claim stands_for(result, circuit, [])

  match circuit {
    :input(condition) => :input(:condition(condition))
    :negation(inner) => :negation(without_helpers(inner))
    :all_of(parts) => {
      same = parts.map(part => without_helpers(part))
      proof all_stand(same, parts, [])
      :all_of(same)
    }
    :xor(left, right) => :xor(without_helpers(left), without_helpers(right))
  }
}

fn tamed<T: Owned + Copy + Key>(
  part: Circuit<T>,
  is_negated: Bool,
  edit definitions: Set<Circuit<Variable<T>>>,
) -> Circuit<Variable<T>> {
  claim grew((old definitions).keys(), definitions.keys())
  claim stands_for(result, part, definitions.keys())

  if predict(part).cnf is some(size) and size.literals <= harmless_growth * input_count(part) {
    return without_helpers(part)
  }

  with_parts_named(part, is_negated, edit definitions)
}

// Keeps the circuit's outermost operator, and replaces each of its parts with a literal.
fn with_parts_named<T: Owned + Copy + Key>(
  circuit: Circuit<T>,
  is_negated: Bool,
  edit definitions: Set<Circuit<Variable<T>>>,
) -> Circuit<Variable<T>> {
  claim grew((old definitions).keys(), definitions.keys())
  claim stands_for(result, circuit, definitions.keys())

  match circuit {
    :input(condition) => :input(:condition(condition))
    :negation(inner) => :negation(with_parts_named(inner, not is_negated, edit definitions))
    :all_of(parts) => {
      var named = List<Circuit<Variable<T>>>()
      for at, part in parts {
        invariant named.size == at and grew((old definitions).keys(), definitions.keys())

        spec before = definitions.keys()
        next = literal_for(part, is_negated, edit definitions)
        prove every i in 0..at { stands_for(named[i], parts[i], definitions.keys()) } by {
          still_stands(named[i], parts[i], before, definitions.keys())
        }

        named.push(next)
      }

      proof all_stand(named, parts, definitions.keys())
      :all_of(named)
    }
    :xor(left, right) => {
      first = literal_for(left, false, edit definitions)
      second = literal_for(right, false, edit definitions)
      :xor(first, second)
    }
  }
}

fn literal_for<T: Owned + Copy + Key>(
  circuit: Circuit<T>,
  is_negated: Bool,
  edit definitions: Set<Circuit<Variable<T>>>,
) -> Circuit<Variable<T>> {
  claim grew((old definitions).keys(), definitions.keys())
  claim stands_for(result, circuit, definitions.keys())

  gate = with_parts_named(circuit, is_negated, edit definitions)
  if is_literal(gate) { return gate }

  definition = negated_if(is_negated, gate)
  number = definitions.position(definition) else definitions.size
  spec before = definitions.keys()
  definitions.put(definition)
  prove grew(before, definitions.keys())
  negated_if(is_negated, Circuit<Variable<T>>.input(:helper(number)))
}

fn input_count<T: Owned>(circuit: Circuit<T>) -> Int {
  match circuit {
    :input(_) => 1
    :negation(inner) => input_count(inner)
    :all_of(parts) => parts.sum(part => input_count(part))
    :xor(left, right) => input_count(left) + input_count(right)
  }
}

// Whether `extended` gives every condition the value that `under` does.
pub spec fn extends<T: Owned>(extended: Assignment<Variable<T>>, under: Assignment<T>) -> Bool {
  every condition: T { extended.has(:condition(condition)) == under.has(condition) }
}

// Whether two assignments agree on every condition, and on the first `count` helpers.
pub spec fn agree<T: Owned>(
  a: Assignment<Variable<T>>,
  b: Assignment<Variable<T>>,
  count: Int,
) -> Bool {
  (every condition: T { a.has(:condition(condition)) == b.has(:condition(condition)) })
    and every number: Size {
      if number < count { a.has(:helper(number)) == b.has(:helper(number)) }
    }
}

// Whether each helper has the value of its definition.
pub spec fn obeys<T: Owned>(
  extended: Assignment<Variable<T>>,
  definitions: [Circuit<Variable<T>>],
) -> Bool {
  every number: Size {
    if number < definitions.size {
      extended.has(:helper(number)) == definitions[number].holds(extended)
    }
  }
}

// Whether each definition depends only on conditions and earlier helpers.
pub spec fn is_ordered<T: Owned>(definitions: [Circuit<Variable<T>>]) -> Bool {
  every number in 0..definitions.size { needs_only(definitions[number], number) }
}

// Whether the conditions and the first `count` helpers decide the circuit's value.
pub spec fn needs_only<T: Owned>(circuit: Circuit<Variable<T>>, count: Int) -> Bool {
  every a: Assignment<Variable<T>> {
    every b: Assignment<Variable<T>> {
      if agree(a, b, count) { circuit.holds(a) == circuit.holds(b) }
    }
  }
}

// Whether `named` has the value of `circuit` wherever the definitions are obeyed.
pub spec fn stands_for<T: Owned>(
  named: Circuit<Variable<T>>,
  circuit: Circuit<T>,
  definitions: [Circuit<Variable<T>>],
) -> Bool {
  needs_only(named, definitions.size) and every extended: Assignment<Variable<T>> {
    every under: Assignment<T> {
      if extends(extended, under) and obeys(extended, definitions) {
        named.holds(extended) == circuit.holds(under)
      }
    }
  }
}

// Whether definitions were only added at the end, and in order.
spec fn grew<T: Owned>(before: [Circuit<Variable<T>>], after: [Circuit<Variable<T>>]) -> Bool {
  before.size <= after.size
    and (every i in 0..before.size { identical(before[i], after[i]) })
    and if is_ordered(before) { is_ordered(after) }
}
