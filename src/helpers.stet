// Flat forms that use helper variables where a plain expansion would be too large.

import ./circuit { Circuit, negated }
import ./expand { cnf_of, dnf_of }
import ./forms { Cnf, Dnf }
import ./limit { Limit, TooLarge }
import ./naming { Variable, name_subformulas, without_helpers }

// Helper n stands for definitions[n], which only mentions conditions and earlier helpers. If the
// plain expansion was small enough, there are no definitions.
pub type WithHelpers<Form: Owned, T: Owned> {
  pub readonly form: Form,
  pub readonly definitions: List<Dnf<Variable<T>>>,
}

// A definition is one operator, so it's at most twice as large as that was in the formula.
const no_limit = Limit { clauses: 1 << 56, literals: 1 << 56 }

// Extends an assignment of the conditions, by giving each helper the value of its definition.
pub fn WithHelpers.helper_values(self, is_true: fn(T) -> Bool) -> List<Bool> {
  var values = List<Bool>()
  for definition in @definitions {
    value = definition.evaluate(variable => match variable {
      :condition(condition) => is_true(condition)
      :helper(number) => values[number]
    })

    values.push(value)
  }

  values
}

pub fn cnf_with_helpers<T: Owned + Copy + Key>(
  circuit: Circuit<T>,
  limit: Limit,
  plain_limit: Limit,
) -> WithHelpers<Cnf<Variable<T>>, T> fails TooLarge {
  if plain_cnf(circuit, plain_limit) is some(form) { return WithHelpers { form, definitions: [] } }

  named = name_subformulas(circuit, is_negated: false)
  var parts: List<Circuit<Variable<T>>> = [named.root]
  for number, definition in named.definitions {
    // It's tied both ways. One way would keep the formula satisfiable, but could leave a helper
    // free.
    parts.push(:negation(:xor(:input(:helper(number)), definition)))
  }

  WithHelpers {
    form: cnf_of(Circuit<Variable<T>>.all_of(parts), limit),
    definitions: named.definitions.map(definition => dnf_of(definition, no_limit)),
  }
}

pub fn dnf_with_helpers<T: Owned + Copy + Key>(
  take circuit: Circuit<T>,
  limit: Limit,
  plain_limit: Limit,
) -> WithHelpers<Dnf<Variable<T>>, T> fails TooLarge {
  if plain_dnf(circuit, plain_limit) is some(form) { return WithHelpers { form, definitions: [] } }

  named = name_subformulas(negated(circuit), is_negated: true)
  form = dnf_of(negated(named.root), limit)
  definitions = named.definitions.map(definition => dnf_of(definition, no_limit))

  // This form means nothing without its definitions, so they count towards the limit.
  limit.check(
    clauses: form.terms.size + definitions.sum(definition => definition.terms.size),
    literals: form.literal_count() + definitions.sum(definition => definition.literal_count()),
  )

  WithHelpers { form, definitions }
}

fn plain_cnf<T: Owned + Copy + Key>(circuit: Circuit<T>, limit: Limit) -> Cnf<Variable<T>>? {
  cnf_of(without_helpers(circuit), limit) catch _ { return none }
}

fn plain_dnf<T: Owned + Copy + Key>(circuit: Circuit<T>, limit: Limit) -> Dnf<Variable<T>>? {
  dnf_of(without_helpers(circuit), limit) catch _ { return none }
}
