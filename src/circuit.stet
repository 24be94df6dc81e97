// A formula written with just three operators, which is what each rewrite starts from.

import ./formula { Assignment, Formula }

// An or is a negated and of negated parts. True is an empty and, and false is its negation.
pub type Circuit<T: Owned> =
  | input(T)
  | negation(Circuit<T>)
  | all_of(List<Circuit<T>>)
  | xor(Circuit<T>, Circuit<T>)

// In the result, no and is directly inside another, and there's no constant unless that's all there
// is. Folding the constants away here means that no part of a circuit expands to more than the
// whole does. Otherwise "huge or true" would be too large, although its prediction is tiny.
pub fn Circuit.of<T: Owned + Copy>(formula: Formula<T>) -> Circuit<T> {
  claim every under: Assignment<T> { result.holds(under) == formula.holds(under) }
  claim is_folded(result) and result.leaf_count() <= formula.condition_count()

  flattened(folded(formula))
}

fn folded<T: Owned + Copy>(formula: Formula<T>) -> Circuit<T> {
  claim every under: Assignment<T> { result.holds(under) == formula.holds(under) }
  claim is_folded(result) and result.leaf_count() <= formula.condition_count()

  match formula {
    :condition(condition) => :input(condition)
    :constant(value) => constant(value)
    :negation(inner) => negated(folded(inner))
    :all_of(parts) => {
      circuits = parts.map(part => folded(part))
      prove every under: Assignment<T> {
        formula.holds(under) == every part in circuits { part.holds(under) }
      }

      conjunction(circuits)
    }
    :any_of(parts) => {
      opposites = parts.map(part => negated(folded(part)))
      prove every under: Assignment<T> {
        every i in 0..parts.size { opposites[i].holds(under) != parts[i].holds(under) }
      }

      negated(conjunction(opposites))
    }
    :implies(premise, conclusion) =>
      negated(conjunction([folded(premise), negated(folded(conclusion))]))
    :xor(left, right) => exclusive_or(folded(left), folded(right))
  }
}

// Merges each and into the one that it's directly inside. This works from the top down, so a part
// is only moved once, however a chain is nested.
fn flattened<T: Owned>(take circuit: Circuit<T>) -> Circuit<T> {
  claim terminates
  claim every under: Assignment<T> { result.holds(under) == (old circuit).holds(under) }
  claim result.leaf_count() == (old circuit).leaf_count()
  claim (result is :negation(_)) == (old circuit is :negation(_))
  claim if is_simplified(old circuit) { is_simplified(result) }
  claim if is_folded(old circuit) { is_folded(result) }

  match take circuit {
    :input(condition) => :input(condition)

    // allow(deep-input): it only goes as deep as the circuit that it walks.
    :negation(inner) => :negation(flattened(inner))
    :all_of(parts) => {
      var flat = List<Circuit<T>>()
      append_flattened(parts, edit flat)
      :all_of(flat)
    }
    :xor(left, right) => :xor(flattened(left), flattened(right))
  }
}

fn append_flattened<T: Owned>(take parts: List<Circuit<T>>, edit flat: List<Circuit<T>>) {
  claim adds(old parts, old flat, flat)

  for at, part in take parts {
    invariant adds((old parts)[..at], old flat, flat)

    match take part {
      :all_of(inner) => append_flattened(inner, edit flat)
      other => flat.push(flattened(other))
    }
  }
}

pub fn negated<T: Owned>(take circuit: Circuit<T>) -> Circuit<T> {
  claim every under: Assignment<T> { result.holds(under) != (old circuit).holds(under) }
  claim if is_folded(old circuit) { is_folded(result) }
  claim result.leaf_count() == (old circuit).leaf_count()
  claim every condition: T {
    result.mentions(condition) == (old circuit).mentions(condition)
  }

  match take circuit {
    :negation(inner) => inner
    other => :negation(other)
  }
}

pub fn negated_if<T: Owned>(is_negated: Bool, take circuit: Circuit<T>) -> Circuit<T> {
  if is_negated { negated(circuit) } else { circuit }
}

pub fn is_literal<T: Owned>(circuit: Circuit<T>) -> Bool {
  circuit is :input(_) | :negation(:input(_))
}

fn conjunction<T: Owned>(take parts: List<Circuit<T>>) -> Circuit<T> {
  claim every under: Assignment<T> {
    result.holds(under) == every part in old parts { part.holds(under) }
  }

  claim if every part in old parts { is_folded(part) } { is_folded(result) }

  claim result.leaf_count() <= (old parts).sum(part => part.leaf_count())

  var kept = List<Circuit<T>>()
  for at, part in take parts {
    invariant every under: Assignment<T> {
      (every done in kept { done.holds(under) })
        == (every done in (old parts)[..at] { done.holds(under) })
    }

    invariant if every each in old parts { is_folded(each) } {
      every done in kept { is_simplified(done) }
    }

    invariant kept.sum(done => done.leaf_count())
      <= (old parts)[..at].sum(done => done.leaf_count())

    match take part {
      :negation(:all_of([])) => return constant(false)
      :all_of([]) => {}
      other => kept.push(other)
    }
  }

  if kept.size == 1 { kept.remove(0) } else { :all_of(kept) }
}

fn exclusive_or<T: Owned>(take left: Circuit<T>, take right: Circuit<T>) -> Circuit<T> {
  claim every under: Assignment<T> {
    result.holds(under) == ((old left).holds(under) != (old right).holds(under))
  }

  if constant_value(left) is some(flips) { return negated_if(flips, right) }

  if constant_value(right) is some(flips) { return negated_if(flips, left) }

  :xor(left, right)
}

fn constant<T: Owned>(value: Bool) -> Circuit<T> {
  if value { :all_of([]) } else { :negation(:all_of([])) }
}

fn constant_value<T: Owned>(circuit: Circuit<T>) -> Bool? {
  match circuit {
    :all_of([]) => true
    :negation(:all_of([])) => false
    else => none
  }
}

pub spec fn Circuit.holds(self, under: Assignment<T>) -> Bool {
  match self {
    :input(condition) => under.has(condition)
    :negation(inner) => not inner.holds(under)
    :all_of(parts) => every part in parts { part.holds(under) }
    :xor(left, right) => left.holds(under) != right.holds(under)
  }
}

// Whether the circuit has no constants, unless it is one.
pub spec fn is_folded<T: Owned>(circuit: Circuit<T>) -> Bool {
  is_simplified(circuit) or circuit is :all_of([]) | :negation(:all_of([]))
}

// Whether the circuit has no constant, no double negation and no and of just one part.
pub spec fn is_simplified<T: Owned>(circuit: Circuit<T>) -> Bool {
  match circuit {
    :input(_) => true
    :negation(inner) => inner is not :negation(_) and is_simplified(inner)
    :all_of(parts) => parts.size >= 2 and every part in parts { is_simplified(part) }
    :xor(left, right) => is_simplified(left) and is_simplified(right)
  }
}

pub spec fn Circuit.leaf_count(self) -> Int {
  claim result >= 0

  match self {
    :input(_) => 1
    :negation(inner) => inner.leaf_count()
    :all_of(parts) => parts.sum(part => part.leaf_count())
    :xor(left, right) => left.leaf_count() + right.leaf_count()
  }
}

pub spec fn Circuit.mentions(self, condition: T) -> Bool {
  match self {
    :input(own) => identical(own, condition)
    :negation(inner) => inner.mentions(condition)
    :all_of(parts) => any part in parts { part.mentions(condition) }
    :xor(left, right) => left.mentions(condition) or right.mentions(condition)
  }
}

// Whether `after` can stand for `before` along with the parts, in an and.
spec fn adds<T: Owned>(parts: [Circuit<T>], before: [Circuit<T>], after: [Circuit<T>]) -> Bool {
  (every under: Assignment<T> {
    (every part in after { part.holds(under) })
      == ((every part in before { part.holds(under) })
        and every part in parts { part.holds(under) })
  })
    and after.sum(part => part.leaf_count())
      == before.sum(part => part.leaf_count()) + parts.sum(part => part.leaf_count())
    and (if parts.is_empty() { after.size == before.size })
    and if (every part in before { is_simplified(part) })
        and every part in parts { is_simplified(part) } {
          after.size >= before.size + parts.size and every part in after { is_simplified(part) }
        }
}
