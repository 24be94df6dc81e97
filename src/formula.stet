// The formulas that users pass in.

// A freely nested formula over conditions of type T. An empty all_of is true, and an empty any_of
// is false.
pub type Formula<T: Owned> =
  | condition(T)
  | constant(Bool)
  | negation(Formula<T>)
  | all_of(List<Formula<T>>)
  | any_of(List<Formula<T>>)
  | implies(Formula<T>, Formula<T>)
  | xor(Formula<T>, Formula<T>)

// Says whether the formula holds, given a way to test each condition.
pub fn Formula.evaluate(self, is_true: fn(T) -> Bool) -> Bool {
  claim every under: Assignment<T> {
    if is_given_by(under, is_true) { result == @holds(under) }
  }

  match self {
    :condition(condition) => is_true(condition)
    :constant(value) => value
    :negation(inner) => not inner.evaluate(is_true)
    :all_of(parts) => {
      for part in parts {
        if not part.evaluate(is_true) { return false }
      }

      true
    }
    :any_of(parts) => {
      for part in parts {
        if part.evaluate(is_true) { return true }
      }

      false
    }
    :implies(premise, conclusion) => not premise.evaluate(is_true) or conclusion.evaluate(is_true)
    :xor(left, right) => left.evaluate(is_true) != right.evaluate(is_true)
  }
}

// Prints as in "a and (not b or c)".
Formula<T: Owned + Shown> is Shown {
  fn text(self) -> Text {
    var out = ""
    write(self, edit out, is_nested: false)
    out
  }
}

fn write<T: Owned + Shown>(formula: Formula<T>, edit out: Text, is_nested: Bool) {
  claim terminates

  match formula {
    :condition(condition) => out.add("{condition}")
    :constant(value) => out.add("{value}")
    :negation(inner) => {
      out.add("not ")

      // allow(deep-input): it only goes as deep as the formula that it walks.
      write(inner, edit out, is_nested: true)
    }
    :all_of([]) => out.add("true")
    :any_of([]) => out.add("false")
    :all_of([only]) | :any_of([only]) => write(only, edit out, is_nested)
    :all_of(parts) => write_list(parts, " and ", edit out, is_nested)
    :any_of(parts) => write_list(parts, " or ", edit out, is_nested)
    :implies(left, right) => write_pair(left, " implies ", right, edit out, is_nested)
    :xor(left, right) => write_pair(left, " xor ", right, edit out, is_nested)
  }
}

fn write_list<T: Owned + Shown>(
  parts: [Formula<T>],
  operator: Str,
  edit out: Text,
  is_nested: Bool,
) {
  if is_nested { out.add("(") }
  for at, part in parts {
    if at > 0 { out.add(operator) }
    write(part, edit out, is_nested: true)
  }

  if is_nested { out.add(")") }
}

fn write_pair<T: Owned + Shown>(
  left: Formula<T>,
  operator: Str,
  right: Formula<T>,
  edit out: Text,
  is_nested: Bool,
) {
  if is_nested { out.add("(") }
  write(left, edit out, is_nested: true)
  out.add(operator)
  write(right, edit out, is_nested: true)
  if is_nested { out.add(")") }
}

// The claims throughout the package are written in terms of these definitions.

// The conditions that are listed are true, and all others are false.
pub spec data Assignment<T: Exact> { true_conditions: List<T> }

pub spec fn Assignment.has<T: Exact>(self, condition: T) -> Bool {
  opaque
  any listed in @true_conditions { identical(listed, condition) }
}

pub spec fn is_given_by<T: Owned>(under: Assignment<T>, is_true: fn(T) -> Bool) -> Bool {
  every condition: T { is_true(condition) == under.has(condition) }
}

pub spec fn agree_on<T: Owned>(conditions: [T], a: Assignment<T>, b: Assignment<T>) -> Bool {
  every condition in conditions { a.has(condition) == b.has(condition) }
}

pub spec fn Formula.holds(self, under: Assignment<T>) -> Bool {
  match self {
    :condition(condition) => under.has(condition)
    :constant(value) => value
    :negation(inner) => not inner.holds(under)
    :all_of(parts) => every part in parts { part.holds(under) }
    :any_of(parts) => any part in parts { part.holds(under) }
    :implies(premise, conclusion) => not premise.holds(under) or conclusion.holds(under)
    :xor(left, right) => left.holds(under) != right.holds(under)
  }
}

// Counts a condition each time that it's written.
pub spec fn Formula.condition_count(self) -> Int {
  claim result >= 0

  match self {
    :condition(_) => 1
    :constant(_) => 0
    :negation(inner) => inner.condition_count()
    :all_of(parts) | :any_of(parts) => parts.sum(part => part.condition_count())
    :implies(left, right) | :xor(left, right) => left.condition_count() + right.condition_count()
  }
}
