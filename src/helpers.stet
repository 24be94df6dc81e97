// Flat forms that use helper variables where a plain expansion would be too large.

part proofs/helpers

import ./bulk { Bulk, bulk_of, first_parts_bulk, full_bulk }
import ./circuit { Circuit, is_folded, is_reduced, negated }
import ./clause { Clause, literal_count }
import ./expand { clauses_of }
import ./facts { Facts }
import ./flat { cnf_of, dnf_of, negation_of }
import ./forms { Cnf, Dnf, Literal, is_tidy }
import ./formula { Assignment }
import ./growth { Extent, no_clauses }
import ./limit { Limit, TooLarge, has_right_number, is_for_work, is_within, room_under }
import ./naming {
  Named, Variable, agree, are_gates, extends, extension_obeys, gate_bulks, input_count, is_ordered,
  leaves_saved, needs_only, name_every_subformula, name_subformulas, obedient_agree, obeys,
}
import ./numbering { come_from, gather_conditions, spelled_out }

// Helper n stands for definitions[n], which only mentions conditions and earlier helpers. If the
// plain expansion was small enough, there are no definitions.
pub type WithHelpers<Form: Owned, T: Owned> {
  pub readonly form: Form,
  pub readonly definitions: List<Dnf<Variable<T>>>,
}
  claim are_in_order(@definitions)

// A definition is one operator, so it's at most twice as large as that was in the formula.
const no_limit = Limit { clauses: 1 << 56, literals: 1 << 56 }

// The costliest operator to give a helper is an exclusive-or, whose clauses take 350 units of work.
const work_per_condition = 500

// Extends an assignment of the conditions, by giving each helper the value of its definition.
pub fn WithHelpers.helper_values(self, is_true: fn(T) -> Bool) -> List<Bool> {
  claim never panics
  claim result.size == @definitions.size
  claim every extended: Assignment<Variable<T>> {
    if is_met_by(extended, @definitions, is_true) { has_helper_values(extended, result) }
  }

  var values = List<Bool>()
  for at, definition in @definitions {
    invariant values.size == at
    invariant every extended: Assignment<Variable<T>> {
      if is_met_by(extended, @definitions, is_true) { has_helper_values(extended, values) }
    }

    value = definition.evaluate(variable => match variable {
      :condition(condition) => is_true(condition)
      :helper(number) => values[number]
    })

    values.push(value)
  }

  values
}

pub fn cnf_with_helpers<T: Owned + Copy + Key>(
  circuit: Circuit<T>,
  limit: Limit,
  plain_limit: Limit,
  facts: Facts<T>,
) -> WithHelpers<Cnf<Variable<T>>, T> fails TooLarge {
  require plain_limit.clauses <= limit.clauses, plain_limit.literals <= limit.literals
  claim if succeeds { is_met_once(result.definitions) }
  claim if succeeds {
    every under: Assignment<T> {
      every extended: Assignment<Variable<T>> {
        if facts.allow(under) and extends(extended, under) {
          result.form.holds(extended)
            == (circuit.holds(under) and meets(extended, result.definitions))
        }
      }
    }
  }

  claim if succeeds { is_within(result.form.clauses, limit) }
  claim if succeeds {
    have_helpers_below(result.form.clauses, result.definitions.size)
  }

  claim if succeeds {
    is_tidy(result.form.clauses) and are_tidy(result.definitions)
  }

  claim if is_folded(circuit)
      and full_bulk(circuit, false).fits(plain_limit)
      and plain_limit.work is none {
    succeeds and result.definitions.is_empty()
  }

  claim if is_folded(circuit) and fails TooLarge(failure) {
    has_right_number(failure, limit) and failure is not :too_much_work(_)
  }

  spec most = cnf_allowance(circuit.leaf_count())
  claim if is_folded(circuit) and most.fits(limit) { succeeds }
  claim if is_folded(circuit) and succeeds and not result.definitions.is_empty() {
    bulk_of(result.form.clauses).at_most(most)
  }

  if plain_cnf(circuit, plain_limit, facts) is some(form) {
    proof met_once<T>([], [])
    return WithHelpers { form, definitions: [] }
  }

  named = name_subformulas(circuit, is_negated: false)
  (form, definitions) = named_cnf(named, in_proportion(limit, circuit)) catch :too_much_work(_) {
    all_named_cnf(circuit, Limit { ..limit, work: none })
  }

  WithHelpers { form, definitions }
}

// Names every subformula, which can make a smaller form than usual if one is repeated. No step on
// the way is too large, since the form is in proportion to the circuit.
pub fn last_resort_cnf<T: Owned + Copy + Key>(
  circuit: Circuit<T>,
  limit: Limit,
) -> WithHelpers<Cnf<Variable<T>>, T> fails TooLarge {
  (form, definitions) = all_named_cnf(circuit, no_limit)
  limit.check(clauses: form.clauses.size, literals: form.literal_count())
  WithHelpers { form, definitions }
}

// If the outer helpers sort first, each clause starts with the helper that it defines. So the
// search for absorbed ones only meets the clauses of that operator and its parts.
fn all_named_cnf<T: Owned + Copy + Key>(
  circuit: Circuit<T>,
  limit: Limit,
) -> (Cnf<Variable<T>>, List<Dnf<Variable<T>>>) fails TooLarge {
  named = name_every_subformula(circuit, is_negated: false)
  helpers = List.filled_by(named.definitions.size, number => Variable<T>.helper(number))
  named_cnf(named, limit, leading: helpers.reversed())
}

// Returns the form, and the definitions of its helpers.
fn named_cnf<T: Owned + Copy + Key>(
  take named: Named<T>,
  limit: Limit,
  leading: [Variable<T>] = [],
) -> (Cnf<Variable<T>>, List<Dnf<Variable<T>>>) fails TooLarge {
  spec root = (old named).root
  spec circuits = (old named).definitions
  claim if succeeds { are_written_out(circuits, result.1) }
  claim if succeeds {
    every extended: Assignment<Variable<T>> {
      result.0.holds(extended) == (root.holds(extended) and obeys(extended, circuits))
    }
  }

  claim if succeeds {
    is_within(result.0.clauses, limit) and is_tidy(result.0.clauses)
  }

  spec is_closed = needs_only(root, circuits.size) and is_ordered(circuits)
  spec leads_with_known = every variable in leading {
    variable is :helper(number) and number < circuits.size
  }

  claim if succeeds and is_closed and leads_with_known {
    have_helpers_below(result.0.clauses, circuits.size)
  }

  claim if are_gates(circuits) and fails TooLarge(failure) { has_right_number(failure, limit) }
  spec is_small = (old named).is_small()
  spec most = cnf_allowance(max((old named).leaf_count(), 0))
  claim if is_small and succeeds { bulk_of(result.0.clauses).at_most(most) }
  claim if is_small and most.fits(limit) and fails TooLarge(failure) {
    is_for_work(failure, limit.work)
  }

  var parts: List<Circuit<Variable<T>>> = [named.root]
  for number, definition in named.definitions {
    invariant every extended: Assignment<Variable<T>> {
      (every part in parts { part.holds(extended) })
        == (root.holds(extended) and obeys(extended, circuits[..number]))
    }

    // The root comes first, and then the tie of each helper to its definition.
    invariant parts.size == number + 1 and identical(parts[0], root)
    invariant every i in 0..number { is_tie(parts[i + 1], circuits[i]) }
    invariant if is_closed {
      every part in parts {
        every helper: Size {
          if part.mentions(:helper(helper)) { helper < circuits.size }
        }
      }
    }

    // It's tied both ways. One way would keep the formula satisfiable, but could leave a helper
    // free.
    parts.push(:negation(:xor(:input(:helper(number)), definition)))
  }

  proof if are_gates(circuits) { ties_are_small(parts, circuits, circuits.size) }

  // The root may be a constant, and an expansion is only known to fit if none is inside an and.
  whole: Circuit<Variable<T>> = if parts.size == 1 { parts.remove(0) } else { :all_of(parts) }
  form = fitted_cnf(whole, leading, beside: no_clauses, limit)
  (form, written_out(named.definitions))
}

pub fn dnf_with_helpers<T: Owned + Copy + Key>(
  take circuit: Circuit<T>,
  limit: Limit,
  plain_limit: Limit,
  facts: Facts<T>,
) -> WithHelpers<Dnf<Variable<T>>, T> fails TooLarge {
  require plain_limit.clauses <= limit.clauses, plain_limit.literals <= limit.literals
  claim if succeeds { is_met_once(result.definitions) }
  claim if succeeds {
    every under: Assignment<T> {
      every extended: Assignment<Variable<T>> {
        if facts.allow(under) and extends(extended, under) and meets(extended, result.definitions) {
          result.form.holds(extended) == (old circuit).holds(under)
        }
      }
    }
  }

  claim if succeeds { total_bulk(result.form, result.definitions).fits(limit) }
  claim if succeeds {
    have_helpers_below(result.form.terms, result.definitions.size)
  }

  claim if succeeds { is_tidy(result.form.terms) and are_tidy(result.definitions) }
  claim if is_folded(old circuit)
      and full_bulk(old circuit, true).fits(plain_limit)
      and plain_limit.work is none {
    succeeds and result.definitions.is_empty()
  }

  claim if is_folded(old circuit) and fails TooLarge(failure) {
    has_right_number(failure, limit) and failure is not :too_much_work(_)
  }

  spec most = dnf_allowance((old circuit).leaf_count())
  claim if is_folded(old circuit) and most.fits(limit) { succeeds }
  claim if is_folded(old circuit) and succeeds and not result.definitions.is_empty() {
    total_bulk(result.form, result.definitions).at_most(most)
  }

  if plain_dnf(circuit, plain_limit, facts) is some(form) {
    proof met_once<T>([], [])
    return WithHelpers { form, definitions: [] }
  }

  opposite = negated(circuit)
  named = name_subformulas(opposite, is_negated: true)
  (form, definitions) = named_dnf(named, in_proportion(limit, opposite)) catch :too_much_work(_) {
    named_dnf(name_every_subformula(opposite, is_negated: true), Limit { ..limit, work: none })
  }

  WithHelpers { form, definitions }
}

// A root of one operator has no step that's larger than its form, so the limit's room is enough.
pub fn last_resort_dnf<T: Owned + Copy + Key>(
  take circuit: Circuit<T>,
  limit: Limit,
) -> WithHelpers<Dnf<Variable<T>>, T> fails TooLarge {
  named = name_every_subformula(negated(circuit), is_negated: true)
  (form, definitions) = named_dnf(named, Limit { ..limit, work: none })
  WithHelpers { form, definitions }
}

// As named_cnf, for the or of ands of the root's negation.
fn named_dnf<T: Owned + Copy + Key>(
  named: Named<T>,
  limit: Limit,
) -> (Dnf<Variable<T>>, List<Dnf<Variable<T>>>) fails TooLarge {
  claim if succeeds { are_written_out(named.definitions, result.1) }
  claim if succeeds {
    every extended: Assignment<Variable<T>> {
      result.0.holds(extended) != named.root.holds(extended)
    }
  }

  claim if succeeds {
    total_bulk(result.0, result.1).fits(limit) and is_tidy(result.0.terms)
  }

  claim if succeeds and needs_only(named.root, named.definitions.size) {
    have_helpers_below(result.0.terms, named.definitions.size)
  }

  claim if are_gates(named.definitions) and fails TooLarge(failure) {
    has_right_number(failure, limit)
  }

  spec most = dnf_allowance(max(named.leaf_count(), 0))
  claim if named.is_small() and succeeds { total_bulk(result.0, result.1).at_most(most) }
  claim if named.is_small() and most.fits(limit) and fails TooLarge(failure) {
    is_for_work(failure, limit.work)
  }

  spec root_bulk = full_bulk(named.root, false)
  spec saved = leaves_saved(named.definitions)
  proof if named.is_small() { gates_are_small(named.definitions) }
  prove if named.is_small() {
    saved >= 0
      and root_bulk.clauses + 2 * saved <= most.clauses
      and root_bulk.literals + 4 * saved <= most.literals
  }

  definitions = written_out(named.definitions)

  // This form means nothing without its definitions, so they count towards the limit.
  form = fitted_cnf(named.root, leading: [], beside: extent_of(definitions), limit)
  (negation_of(form), definitions)
}

// Expands a circuit whose subformulas are named. The variables in `leading` sort before all others,
// and what's `beside` the form counts towards its limit too.
fn fitted_cnf<T: Owned + Copy + Key>(
  named: Circuit<T>,
  leading: [T],
  beside: Extent,
  limit: Limit,
) -> Cnf<T> fails TooLarge {
  claim if succeeds {
    every under: Assignment<T> { result.holds(under) == named.holds(under) }
  }

  claim if succeeds { bulk_of(result.clauses).fits_beside(beside, limit) }
  claim if succeeds { is_tidy(result.clauses) }
  claim if succeeds { come_from(result.clauses, named, leading) }
  claim if succeeds { bulk_of(result.clauses).at_most(full_bulk(named, false)) }
  claim if fails TooLarge(failure) { has_right_number(failure, limit) }
  claim if is_folded(named)
      and full_bulk(named, false).fits_beside(beside, limit)
      and fails TooLarge(failure) {
    is_for_work(failure, limit.work)
  }

  var variables = Set.of(leading)
  gather_conditions(named, edit variables)
  clauses = clauses_of(named, variables, room_under(limit), limit.work) catch failure {
    if failure is :too_much_work(_) { fail failure }

    // This form is in proportion to the circuit, so it can be finished, to see whether only that
    // step was too large.
    finished = clauses_of(named, variables, no_limit, limit.work) catch e {
      fail if e is :too_much_work(_) { e } else { failure }
    }

    check_total(finished, beside, limit)
    fail failure
  }

  // What the form passes by itself is blamed first. So if it alone has too many literals, that's
  // the failure, even though the total has too many clauses as well.
  limit.check(clauses: clauses.size, literals: literal_count(clauses))
  check_total(clauses, beside, limit)
  spelled_out(clauses, variables)
}

fn check_total(clauses: [Clause], beside: Extent, limit: Limit) fails TooLarge {
  limit.check(
    clauses: clauses.size + beside.clauses,
    literals: literal_count(clauses) + beside.literals,
  )
}

// A form with helpers isn't charged to the caller's bound, since it's the way out when that's used
// up. But although it's small, expanding it can take quadratic work. So if there's a bound, it gets
// that afresh, or work in proportion to the circuit if that's more. Past that every subformula is
// named, which needs no bound.
fn in_proportion<T: Owned>(limit: Limit, circuit: Circuit<T>) -> Limit {
  bound = limit.work else return limit
  Limit { ..limit, work: max(bound, Size(work_per_condition * input_count(circuit))) }
}

fn extent_of<T: Owned>(definitions: [Dnf<T>]) -> Extent {
  claim result.clauses == definitions.sum(dnf => dnf.terms.size)
  claim result.literals == definitions.sum(dnf => dnf.terms.sum(term => term.size))

  Extent {
    clauses: definitions.sum(definition => definition.terms.size),
    literals: definitions.sum(definition => definition.literal_count()),
  }
}

fn written_out<T: Owned + Copy + Key>(
  circuits: List<Circuit<Variable<T>>>,
) -> List<Dnf<Variable<T>>> fails TooLarge {
  claim if succeeds { are_written_out(circuits, result) }
  claim if are_gates(circuits) {
    succeeds
      and result.sum(dnf => dnf.terms.size) <= 2 * leaves_saved(circuits)
      and result.sum(dnf => dnf.terms.sum(term => term.size)) <= 4 * leaves_saved(circuits)
  }

  proof if are_gates(circuits) { gates_are_small(circuits) }
  definitions = circuits.map(circuit => dnf_of(circuit, no_limit))

  prove if is_ordered(circuits) { is_met_once(definitions) } by { met_once(circuits, definitions) }
  definitions
}

fn plain_cnf<T: Owned + Copy + Key>(
  circuit: Circuit<T>,
  limit: Limit,
  facts: Facts<T>,
) -> Cnf<Variable<T>>? {
  form = cnf_of(circuit, limit, facts) catch _ { return none }
  Cnf { clauses: as_variables(form.clauses) }
}

fn plain_dnf<T: Owned + Copy + Key>(
  circuit: Circuit<T>,
  limit: Limit,
  facts: Facts<T>,
) -> Dnf<Variable<T>>? {
  form = dnf_of(circuit, limit, facts) catch _ { return none }
  Dnf { terms: as_variables(form.terms) }
}

// Each list is dropped as soon as it's converted, so the conditions are never all held twice.
fn as_variables<T: Owned + Copy + Key>(
  take lists: List<List<Literal<T>>>,
) -> List<List<Literal<Variable<T>>>> {
  claim identical(result, (old lists).map(list => list.map(literal => as_variable(literal))))

  var converted = List<List<Literal<Variable<T>>>>()
  for list in take lists { converted.push(list.map(literal => as_variable(literal))) }

  converted
}

fn as_variable<T: Owned + Copy + Key>(literal: Literal<T>) -> Literal<Variable<T>> {
  Literal { condition: :condition(literal.condition), is_negated: literal.is_negated }
}

// Whether the definitions mean what the circuits do, and are fit to give to a user.
spec fn are_written_out<T: Owned + Equal>(
  circuits: [Circuit<Variable<T>>],
  definitions: [Dnf<Variable<T>>],
) -> Bool {
  definitions.size == circuits.size
    and are_tidy(definitions)
    and (every extended: Assignment<Variable<T>> {
      meets(extended, definitions) == obeys(extended, circuits)
    })
    and if is_ordered(circuits) { is_met_once(definitions) and are_in_order(definitions) }
}

// Whether each helper has the value of its definition.
pub spec fn meets<T: Owned>(
  extended: Assignment<Variable<T>>,
  definitions: [Dnf<Variable<T>>],
) -> Bool {
  every number: Size {
    if number < definitions.size {
      extended.has(:helper(number)) == definitions[number].holds(extended)
    }
  }
}

// Whether each assignment of the conditions extends in exactly one way that meets the definitions.
pub spec fn is_met_once<T: Owned>(definitions: [Dnf<Variable<T>>]) -> Bool {
  (every under: Assignment<T> {
    any extended: Assignment<Variable<T>> {
      extends(extended, under) and meets(extended, definitions)
    }
  })
    and every a: Assignment<Variable<T>> {
      every b: Assignment<Variable<T>> {
        if agree(a, b, 0) and meets(a, definitions) and meets(b, definitions) {
          agree(a, b, definitions.size)
        }
      }
    }
}

// The size of an or of ands, along with its helpers' definitions.
pub spec fn total_bulk<T: Owned>(form: Dnf<T>, definitions: [Dnf<T>]) -> Bulk {
  bulk_of(form.terms).plus(Bulk {
    clauses: definitions.sum(dnf => dnf.terms.size),
    literals: definitions.sum(dnf => dnf.terms.sum(term => term.size)),
  })
}

// The most that a form with helpers takes, for a formula with this many conditions. The one extra
// clause is for a constant.
pub spec fn cnf_allowance(conditions: Int) -> Bulk {
  require conditions >= 0

  Bulk { clauses: 4 * conditions + 1, literals: 12 * conditions }
}

pub spec fn dnf_allowance(conditions: Int) -> Bulk {
  require conditions >= 0

  Bulk { clauses: 2 * conditions + 1, literals: 4 * conditions }
}

pub spec fn are_tidy<T: Owned + Equal>(definitions: [Dnf<T>]) -> Bool {
  every definition in definitions { is_tidy(definition.terms) }
}

// Whether each definition only mentions conditions and earlier helpers.
pub spec fn are_in_order<T: Owned>(definitions: [Dnf<Variable<T>>]) -> Bool {
  every number, definition in definitions { have_helpers_below(definition.terms, number) }
}

pub spec fn have_helpers_below<T: Owned>(lists: [List<Literal<Variable<T>>>], count: Int) -> Bool {
  every list in lists {
    every literal in list {
      if literal.condition is :helper(number) { number < count }
    }
  }
}

// Whether the assignment gives each condition the value that `is_true` does, and meets the
// definitions.
pub spec fn is_met_by<T: Owned>(
  extended: Assignment<Variable<T>>,
  definitions: [Dnf<Variable<T>>],
  is_true: fn(T) -> Bool,
) -> Bool {
  (every condition: T { extended.has(:condition(condition)) == is_true(condition) })
    and meets(extended, definitions)
}

pub spec fn has_helper_values<T: Owned>(extended: Assignment<Variable<T>>, values: [Bool]) -> Bool {
  every number: Size {
    if number < values.size { values[number] == extended.has(:helper(number)) }
  }
}
