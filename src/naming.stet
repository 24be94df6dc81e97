// Names subformulas with helper variables, so that what's left expands to a size that's linear in
// the circuit's. This is Tseitin's transformation.

part proofs/naming, proofs/naming_sizes

import ./bulk { Bulk, first_parts_bulk, full_bulk, one_clause }
import ./circuit { Circuit, is_folded, is_literal, is_simplified, negated_if }
import ./formula { Assignment }
import ./growth { predict }

// Each result numbers its own helpers from 0. They have a case of their own, so none can clash with
// a condition.
pub type Variable<T: Owned> = condition(T) | helper(Size)

Variable<T: Owned + Shown> is Shown {
  fn text(self) -> Text {
    match self {
      :condition(condition) => "{condition}"
      :helper(number) => "#{number}"
    }
  }
}

// Helper n stands for definitions[n], which is one operator over conditions and earlier helpers.
pub data Named<T: Owned> { root: Circuit<Variable<T>>, definitions: List<Circuit<Variable<T>>> }

// A part of the outermost and is left alone if its clauses have at most this many literals for each
// of its own. Helpers would seldom make such a part any smaller.
const harmless_growth = 2

// Names the subformulas that would make the circuit's and of ors grow. If the caller will negate
// the root, it sets is_negated, so that each helper still stands for a subformula and not its
// negation.
pub fn name_subformulas<T: Owned + Copy + Key>(circuit: Circuit<T>, is_negated: Bool) -> Named<T> {
  claim stands_for(result.root, circuit, result.definitions) and is_ordered(result.definitions)
  claim if is_folded(circuit) { result.is_in_proportion_to(circuit) }

  // A set, so that a subformula that's repeated gets one helper.
  var definitions = Set<Circuit<Variable<T>>>()
  root: Circuit<Variable<T>> = match circuit {
    :all_of(parts) => {
      var named = List<Circuit<Variable<T>>>()
      for at, part in parts {
        invariant named.size == at and is_ordered(definitions.keys())
        invariant every i in 0..at { stands_for(named[i], parts[i], definitions.keys()) }
        invariant if is_folded(circuit) {
          are_gates(definitions.keys())
            and (every done in named { is_tame(done) })
            and named.sum(done => done.leaf_count()) + leaves_saved(definitions.keys())
              <= parts[..at].sum(done => done.leaf_count())
        }

        spec before = definitions.keys()
        next = tamed(part, is_negated, edit definitions)
        prove every i in 0..at { stands_for(named[i], parts[i], definitions.keys()) } by {
          still_stands(named[i], parts[i], before, definitions.keys())
        }

        named.push(next)
      }

      proof if is_simplified(circuit) { all_tame(named, named.size) }
      prove if is_simplified(circuit) { is_tame(Circuit<Variable<T>>.all_of(named)) }
      :all_of(named)
    }
    else => tamed(circuit, is_negated, edit definitions)
  }

  prove if is_simplified(circuit) { is_tame(root) and are_gates(definitions.keys()) }
  prove if is_simplified(circuit) {
    root.leaf_count() + leaves_saved(definitions.keys()) <= circuit.leaf_count()
  }

  prove if is_folded(circuit) and not is_simplified(circuit) {
    same_shape(root, circuit) and definitions.size == 0
  }

  Named { root, definitions: definitions.into_list() }
}

// The same, but it leaves nothing alone, so the root is one operator.
pub fn name_every_subformula<T: Owned + Copy + Key>(
  circuit: Circuit<T>,
  is_negated: Bool,
) -> Named<T> {
  claim stands_for(result.root, circuit, result.definitions) and is_ordered(result.definitions)
  claim if is_folded(circuit) { result.is_in_proportion_to(circuit) }

  var definitions = Set<Circuit<Variable<T>>>()
  root = with_parts_named(circuit, is_negated, edit definitions)
  proof if is_gate(root) { gate_bulks(root) }
  Named { root, definitions: definitions.into_list() }
}

fn without_helpers<T: Owned + Copy>(circuit: Circuit<T>) -> Circuit<Variable<T>> {
  claim stands_for(result, circuit, [])
  claim same_shape(result, circuit)

  match circuit {
    :input(condition) => :input(:condition(condition))
    :negation(inner) => :negation(without_helpers(inner))
    :all_of(parts) => {
      same = parts.map(part => without_helpers(part))
      proof all_stand(same, parts, [])
      proof same_bulks(same, parts, parts.size)
      :all_of(same)
    }
    :xor(left, right) => :xor(without_helpers(left), without_helpers(right))
  }
}

fn tamed<T: Owned + Copy + Key>(
  part: Circuit<T>,
  is_negated: Bool,
  edit definitions: Set<Circuit<Variable<T>>>,
) -> Circuit<Variable<T>> {
  claim grew((old definitions).keys(), definitions.keys())
  claim stands_for(result, part, definitions.keys())
  claim if is_simplified(part) {
    is_tame(result) and keeps_leaves(part, (old definitions).keys(), result, definitions.keys())
  }

  claim if is_folded(part) and not is_simplified(part) {
    same_shape(result, part) and definitions.size == (old definitions).size
  }

  if predict(part).cnf is some(size) and size.literals <= harmless_growth * input_count(part) {
    proof if is_simplified(part) { has_no_empty_clause(part) }
    return without_helpers(part)
  }

  named = with_parts_named(part, is_negated, edit definitions)
  proof if is_gate(named) { gate_bulks(named) }
  named
}

// Keeps the circuit's outermost operator, and replaces each of its parts with a literal.
fn with_parts_named<T: Owned + Copy + Key>(
  circuit: Circuit<T>,
  is_negated: Bool,
  edit definitions: Set<Circuit<Variable<T>>>,
) -> Circuit<Variable<T>> {
  claim grew((old definitions).keys(), definitions.keys())
  claim stands_for(result, circuit, definitions.keys())
  claim if is_simplified(circuit) {
    (is_literal(result) or is_gate(result))
      and (result is :negation(_)) == (circuit is :negation(_))
      and keeps_leaves(circuit, (old definitions).keys(), result, definitions.keys())
  }

  claim if is_folded(circuit) and not is_simplified(circuit) {
    same_shape(result, circuit) and definitions.size == (old definitions).size
  }

  match circuit {
    :input(condition) => :input(:condition(condition))
    :negation(inner) => :negation(with_parts_named(inner, not is_negated, edit definitions))
    :all_of(parts) => {
      var named = List<Circuit<Variable<T>>>()
      for at, part in parts {
        invariant named.size == at and grew((old definitions).keys(), definitions.keys())
        invariant if is_simplified(circuit) {
          (every done in named { is_literal(done) })
            and (if are_gates((old definitions).keys()) { are_gates(definitions.keys()) })
            and named.sum(done => done.leaf_count()) + leaves_saved(definitions.keys())
              <= parts[..at].sum(done => done.leaf_count()) + leaves_saved((old definitions).keys())
        }

        spec before = definitions.keys()
        next = literal_for(part, is_negated, edit definitions)
        prove every i in 0..at { stands_for(named[i], parts[i], definitions.keys()) } by {
          still_stands(named[i], parts[i], before, definitions.keys())
        }

        named.push(next)
      }

      proof all_stand(named, parts, definitions.keys())
      :all_of(named)
    }
    :xor(left, right) => {
      first = literal_for(left, false, edit definitions)
      second = literal_for(right, false, edit definitions)
      :xor(first, second)
    }
  }
}

fn literal_for<T: Owned + Copy + Key>(
  circuit: Circuit<T>,
  is_negated: Bool,
  edit definitions: Set<Circuit<Variable<T>>>,
) -> Circuit<Variable<T>> {
  claim grew((old definitions).keys(), definitions.keys())
  claim stands_for(result, circuit, definitions.keys())
  claim if is_simplified(circuit) {
    is_literal(result)
      and keeps_leaves(circuit, (old definitions).keys(), result, definitions.keys())
  }

  gate = with_parts_named(circuit, is_negated, edit definitions)
  if is_literal(gate) { return gate }

  definition = negated_if(is_negated, gate)
  proof if is_gate(definition) { gate_bulks(definition) }
  number = definitions.position(definition) else definitions.size
  spec before = definitions.keys()
  definitions.put(definition)
  prove grew(before, definitions.keys())
  negated_if(is_negated, Circuit<Variable<T>>.input(:helper(number)))
}

pub fn input_count<T: Owned>(circuit: Circuit<T>) -> Int {
  claim result == circuit.leaf_count()

  match circuit {
    :input(_) => 1
    :negation(inner) => input_count(inner)
    :all_of(parts) => parts.sum(part => input_count(part))
    :xor(left, right) => input_count(left) + input_count(right)
  }
}

// Whether `extended` gives every condition the value that `under` does.
pub spec fn extends<T: Owned>(extended: Assignment<Variable<T>>, under: Assignment<T>) -> Bool {
  every condition: T { extended.has(:condition(condition)) == under.has(condition) }
}

// Whether two assignments agree on every condition, and on the first `count` helpers.
pub spec fn agree<T: Owned>(
  a: Assignment<Variable<T>>,
  b: Assignment<Variable<T>>,
  count: Int,
) -> Bool {
  (every condition: T { a.has(:condition(condition)) == b.has(:condition(condition)) })
    and every number: Size {
      if number < count { a.has(:helper(number)) == b.has(:helper(number)) }
    }
}

// Whether each helper has the value of its definition.
pub spec fn obeys<T: Owned>(
  extended: Assignment<Variable<T>>,
  definitions: [Circuit<Variable<T>>],
) -> Bool {
  every number: Size {
    if number < definitions.size {
      extended.has(:helper(number)) == definitions[number].holds(extended)
    }
  }
}

// Whether each definition depends only on conditions and earlier helpers.
pub spec fn is_ordered<T: Owned>(definitions: [Circuit<Variable<T>>]) -> Bool {
  every number in 0..definitions.size { needs_only(definitions[number], number) }
}

// Whether the circuit only mentions conditions and the first `count` helpers, so those decide its
// value.
pub spec fn needs_only<T: Owned>(circuit: Circuit<Variable<T>>, count: Int) -> Bool {
  (every number: Size {
    if circuit.mentions(:helper(number)) { number < count }
  })
    and every a: Assignment<Variable<T>> {
      every b: Assignment<Variable<T>> {
        if agree(a, b, count) { circuit.holds(a) == circuit.holds(b) }
      }
    }
}

// Whether `named` has the value of `circuit` wherever the definitions are obeyed.
pub spec fn stands_for<T: Owned>(
  named: Circuit<Variable<T>>,
  circuit: Circuit<T>,
  definitions: [Circuit<Variable<T>>],
) -> Bool {
  needs_only(named, definitions.size) and every extended: Assignment<Variable<T>> {
    every under: Assignment<T> {
      if extends(extended, under) and obeys(extended, definitions) {
        named.holds(extended) == circuit.holds(under)
      }
    }
  }
}

// Whether definitions were only added at the end, and in order.
spec fn grew<T: Owned>(before: [Circuit<Variable<T>>], after: [Circuit<Variable<T>>]) -> Bool {
  before.size <= after.size
    and (every i in 0..before.size { identical(before[i], after[i]) })
    and if is_ordered(before) { is_ordered(after) }
}

// Whether the leaves were only shared out, between a root that hardly grows and single operators.
pub spec fn Named.is_in_proportion_to(self, circuit: Circuit<T>) -> Bool {
  @is_small() and @leaf_count() <= circuit.leaf_count()
}

pub spec fn Named.leaf_count(self) -> Int { @root.leaf_count() + leaves_saved(@definitions) }

// Whether the root hardly grows, and each definition is a single operator.
pub spec fn Named.is_small(self) -> Bool {
  are_gates(@definitions)
    and (is_tame(@root)
      or (@definitions.is_empty()
        and is_folded(@root)
        and full_bulk(@root, false).at_most(one_clause(0))))
}

// Whether the circuit's and of ors has at most twice as many clauses, and literals, as it has
// leaves.
pub spec fn is_tame<T: Owned>(circuit: Circuit<T>) -> Bool {
  most = 2 * circuit.leaf_count()
  is_simplified(circuit)
    and full_bulk(circuit, false).at_most(Bulk { clauses: most, literals: most })
}

// Whether the circuit is one operator over literals, or the negation of one.
pub spec fn is_gate<T: Owned>(circuit: Circuit<T>) -> Bool {
  if circuit is :negation(inner) { is_operator(inner) } else { is_operator(circuit) }
}

spec fn is_operator<T: Owned>(circuit: Circuit<T>) -> Bool {
  match circuit {
    :all_of(parts) => parts.size >= 2 and every part in parts { is_literal(part) }
    :xor(left, right) => is_literal(left) and is_literal(right)
    else => false
  }
}

pub spec fn are_gates<T: Owned>(definitions: [Circuit<T>]) -> Bool {
  every definition in definitions { is_gate(definition) }
}

// A helper is one leaf, in place of all of its definition's.
pub spec fn leaves_saved<T: Owned>(definitions: [Circuit<T>]) -> Int {
  definitions.sum(definition => definition.leaf_count() - 1)
}

// Whether naming `circuit` only added gates, and made no new leaves except one for each of those.
spec fn keeps_leaves<T: Owned>(
  circuit: Circuit<T>,
  before: [Circuit<Variable<T>>],
  named: Circuit<Variable<T>>,
  after: [Circuit<Variable<T>>],
) -> Bool {
  (if are_gates(before) { are_gates(after) })
    and named.leaf_count() + leaves_saved(after) <= circuit.leaf_count() + leaves_saved(before)
}

// Whether two circuits are alike in all that decides their sizes.
pub spec fn same_shape<T: Owned>(a: Circuit<Variable<T>>, b: Circuit<T>) -> Bool {
  a.leaf_count() == b.leaf_count()
    and (a is :negation(_)) == (b is :negation(_))
    and (a is :all_of([])) == (b is :all_of([]))
    and is_simplified(a) == is_simplified(b)
    and is_folded(a) == is_folded(b)
    and full_bulk(a, false) == full_bulk(b, false)
    and full_bulk(a, true) == full_bulk(b, true)
}
