// Carries what naming proves of its circuits over to the definitions that users get.

part of helpers

proof fn met_once<T: Owned>(
  circuits: List<Circuit<Variable<T>>>,
  definitions: List<Dnf<Variable<T>>>,
) {
  require is_ordered(circuits), circuits.size == definitions.size
  require every extended: Assignment<Variable<T>> {
    meets(extended, definitions) == obeys(extended, circuits)
  }

  require circuits.size <= 1 << 48
  claim is_met_once(definitions)

  count = Size(circuits.size)
  prove every under: Assignment<T> {
    any extended: Assignment<Variable<T>> {
      extends(extended, under) and meets(extended, definitions)
    }
  } by {
    extension_obeys(under, circuits, count)
  }

  prove every a: Assignment<Variable<T>> {
    every b: Assignment<Variable<T>> {
      if agree(a, b, 0) and meets(a, definitions) and meets(b, definitions) { agree(a, b, count) }
    }
  } by {
    obedient_agree(a, b, circuits, count)
  }
}
