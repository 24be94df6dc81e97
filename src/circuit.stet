// A formula reduced to three operators, which is what each rewrite starts from.

import ./formula { Formula }

// An or is a negated and of negated parts. True is an empty and, and false is its negation.
pub type Circuit<T: Owned> =
  | input(T)
  | negation(Circuit<T>)
  | all_of(List<Circuit<T>>)
  | xor(Circuit<T>, Circuit<T>)

// In the result, no and is directly inside another, and there's no constant unless that's all there
// is. Folding the constants away here means that no part of a circuit expands to more than the
// whole does. Otherwise "huge or true" would be too large, although its prediction is tiny.
pub fn Circuit.of<T: Owned + Copy>(formula: Formula<T>) -> Circuit<T> {
  match formula {
    :condition(condition) => :input(condition)
    :constant(value) => constant(value)
    :negation(inner) => negated(Circuit.of(inner))
    :all_of(parts) => conjunction(parts.map(part => Circuit.of(part)))
    :any_of(parts) => negated(conjunction(parts.map(part => negated(Circuit.of(part)))))
    :implies(premise, conclusion) =>
      negated(conjunction([Circuit.of(premise), negated(Circuit.of(conclusion))]))
    :xor(left, right) => exclusive_or(Circuit.of(left), Circuit.of(right))
  }
}

pub fn negated<T: Owned>(take circuit: Circuit<T>) -> Circuit<T> {
  match take circuit {
    :negation(inner) => inner
    other => :negation(other)
  }
}

pub fn negated_if<T: Owned>(is_negated: Bool, take circuit: Circuit<T>) -> Circuit<T> {
  if is_negated { negated(circuit) } else { circuit }
}

pub fn is_literal<T: Owned>(circuit: Circuit<T>) -> Bool {
  circuit is :input(_) | :negation(:input(_))
}

fn conjunction<T: Owned>(take parts: List<Circuit<T>>) -> Circuit<T> {
  var flat = List<Circuit<T>>()
  for part in take parts {
    match take part {
      :negation(:all_of([])) => return constant(false)

      // Taking over the first list keeps a chain that nests to the left from being moved at each
      // link.
      :all_of(inner) => if flat.is_empty() { flat = inner } else { flat.append(inner) }
      other => flat.push(other)
    }
  }

  if flat.size == 1 { flat.remove(0) } else { :all_of(flat) }
}

fn exclusive_or<T: Owned>(take left: Circuit<T>, take right: Circuit<T>) -> Circuit<T> {
  if constant_value(left) is some(flips) { return negated_if(flips, right) }

  if constant_value(right) is some(flips) { return negated_if(flips, left) }

  :xor(left, right)
}

fn constant<T: Owned>(value: Bool) -> Circuit<T> {
  if value { :all_of([]) } else { :negation(:all_of([])) }
}

fn constant_value<T: Owned>(circuit: Circuit<T>) -> Bool? {
  match circuit {
    :all_of([]) => true
    :negation(:all_of([])) => false
    else => none
  }
}
