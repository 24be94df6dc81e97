// Lemmas about helpers: naming more subformulas keeps the earlier names right, and definitions that
// are in order can be obeyed in exactly one way.

part of naming

proof fn still_stands<T: Owned>(
  named: Circuit<Variable<T>>,
  circuit: Circuit<T>,
  before: [Circuit<Variable<T>>],
  after: [Circuit<Variable<T>>],
) {
  require stands_for(named, circuit, before), grew(before, after)
  claim stands_for(named, circuit, after)
}

proof fn all_stand<T: Owned>(
  named: List<Circuit<Variable<T>>>,
  parts: List<Circuit<T>>,
  definitions: [Circuit<Variable<T>>],
) {
  require named.size == parts.size
  require every i in 0..parts.size { stands_for(named[i], parts[i], definitions) }
  claim stands_for(Circuit<Variable<T>>.all_of(named), Circuit<T>.all_of(parts), definitions)
}

// Gives the first `count` helpers the values of their definitions, one after the other.
pub spec fn extension<T: Owned>(
  under: Assignment<T>,
  definitions: [Circuit<Variable<T>>],
  count: Size,
) -> Assignment<Variable<T>> {
  decreases count

  if count == 0 {
    return Assignment {
      true_conditions: under.true_conditions.map(condition => Variable<T>.condition(condition)),
    }
  }

  last = Size(count - 1)
  earlier = extension(under, definitions, last)
  if last < definitions.size and definitions[last].holds(earlier) {
    Assignment { true_conditions: earlier.true_conditions + [Variable<T>.helper(last)] }
  } else {
    earlier
  }
}

pub proof fn extension_obeys<T: Owned>(
  under: Assignment<T>,
  definitions: [Circuit<Variable<T>>],
  count: Size,
) {
  require is_ordered(definitions), count <= definitions.size
  decreases count

  spec extended = extension(under, definitions, count)
  claim extends(extended, under)
  claim every number: Size {
    extended.has(:helper(number)) == (number < count and definitions[number].holds(extended))
  }

  if count > 0 {
    last = Size(count - 1)
    extension_obeys(under, definitions, last)
    earlier = extension(under, definitions, last)
    prove every variable: Variable<T> {
      extended.has(variable)
        == (earlier.has(variable)
          or (variable is :helper(n) and n == last and definitions[last].holds(earlier)))
    }
  }
}

pub proof fn obedient_agree<T: Owned>(
  a: Assignment<Variable<T>>,
  b: Assignment<Variable<T>>,
  definitions: [Circuit<Variable<T>>],
  count: Size,
) {
  require is_ordered(definitions), count <= definitions.size
  require obeys(a, definitions), obeys(b, definitions), agree(a, b, 0)
  decreases count
  claim agree(a, b, count)

  if count > 0 { obedient_agree(a, b, definitions, Size(count - 1)) }
}
