// Makes each form that a call with helpers may return. attempts.stet says which is tried when.

part proofs/helpers

import ./bulk { Bulk, bulk_of, first_parts_bulk, full_bulk }
import ./circuit { Circuit, is_folded, is_simplified }
import ./clause { Clause, literal_count }
import ./expand { clauses_of }
import ./facts { Facts }
import ./flat { cnf_of, dnf_of, negation_of }
import ./forms { Cnf, Dnf, Literal, is_tidy }
import ./formula { Assignment }
import ./growth { Extent, no_clauses }
import ./limit { Limit, TooLarge, has_right_number, is_for_work, room_under }
import ./naming {
  Named, Variable, agree, are_gates, extends, extension_obeys, gate_bulks, is_ordered, leaves_saved,
  needs_only, name_every_subformula, name_subformulas, obedient_agree, obeys,
}
import ./numbering { come_from, gather_conditions, spelled_out }

// Helper n stands for definitions[n], which only mentions conditions and earlier helpers. If the
// plain expansion was small enough, there are no definitions.
pub type WithHelpers<Form: Owned, T: Owned> {
  pub readonly form: Form,
  pub readonly definitions: List<Dnf<Variable<T>>>,
}
  claim are_in_order(@definitions)

// The form that the caller asked for. A DNF is made as the CNF of the formula's negation, and is
// only negated at the end, so until then the two just differ in how they define their helpers.
pub type Target = cnf | dnf

pub type Draft<T: Owned> = WithHelpers<Cnf<Variable<T>>, T>

// This is for what can't grow out of proportion to the formula, and so can always be finished: a
// definition, which is one operator, or a circuit whose subformulas are named. The latter gets it
// as room for its steps, either to find out why it was given up or as the last resort.
pub const no_limit = Limit { clauses: 1 << 56, literals: 1 << 56 }

// Extends an assignment of the conditions, by giving each helper the value of its definition.
pub fn WithHelpers.helper_values(self, is_true: fn(T) -> Bool) -> List<Bool> {
  claim never panics
  claim result.size == @definitions.size
  claim every extended: Assignment<Variable<T>> {
    if is_met_by(extended, @definitions, is_true) { has_helper_values(extended, result) }
  }

  var values = List<Bool>()
  for at, definition in @definitions {
    invariant values.size == at
    invariant every extended: Assignment<Variable<T>> {
      if is_met_by(extended, @definitions, is_true) { has_helper_values(extended, values) }
    }

    value = definition.evaluate(variable => match variable {
      :condition(condition) => is_true(condition)
      :helper(number) => values[number]
    })

    values.push(value)
  }

  values
}

// The form that to_cnf would give, or none if it would fail.
pub fn plain_draft<T: Owned + Copy + Key>(
  circuit: Circuit<T>,
  limit: Limit,
  facts: Facts<T>,
) -> Draft<T>? {
  claim if result is some(draft) {
    draft.definitions.is_empty()
      and is_well_formed(draft)
      and bulk_of(draft.form.clauses).fits(limit)
  }

  claim if result is some(draft) {
    every under: Assignment<T> {
      if facts.allow(under) { Target.cnf.agrees(draft, circuit, under) }
    }
  }

  claim if is_folded(circuit) and full_bulk(circuit, false).fits(limit) and limit.work is none {
    result is not none
  }

  form = cnf_of(circuit, limit, facts) catch _ { return none }
  proof met_once<T>([], [])
  WithHelpers { form: Cnf { clauses: as_variables(form.clauses) }, definitions: [] }
}

// Names the subformulas that would make the form grow.
pub fn usual_draft<T: Owned + Copy + Key>(
  target: Target,
  circuit: Circuit<T>,
  limit: Limit,
) -> Draft<T> fails TooLarge {
  claim if succeeds { is_well_formed(result) and target.bulk(result).fits(limit) }
  claim if succeeds {
    every under: Assignment<T> { target.agrees(result, circuit, under) }
  }

  spec most = target.allowance(circuit.leaf_count())
  claim if is_folded(circuit) and succeeds { target.bulk(result).at_most(most) }
  claim if is_folded(circuit) and fails TooLarge(failure) {
    has_right_number(failure, limit) and if most.fits(limit) { is_for_work(failure, limit.work) }
  }

  named = name_subformulas(circuit, is_negated: target is :dnf)
  (form, definitions) = match target {
    :cnf => with_ties(named, limit, room_under(limit))
    :dnf => beside_definitions(named, limit, room_under(limit))
  }

  WithHelpers { form, definitions }
}

// Names every subformula. That's always quick, so it ignores the limit's bound on work.
pub fn all_named_draft<T: Owned + Copy + Key>(
  target: Target,
  circuit: Circuit<T>,
  limit: Limit,
  room: Limit,
) -> Draft<T> fails TooLarge {
  claim if succeeds { is_well_formed(result) and target.bulk(result).fits(limit) }
  claim if succeeds {
    every under: Assignment<T> { target.agrees(result, circuit, under) }
  }

  spec most = target.allowance(circuit.leaf_count())
  claim if is_folded(circuit) and succeeds { target.bulk(result).at_most(most) }
  claim if is_folded(circuit) and room == room_under(limit) and fails TooLarge(failure) {
    has_right_number(failure, Limit { ..limit, work: none }) and not most.fits(limit)
  }

  named = name_every_subformula(circuit, is_negated: target is :dnf)
  unbounded = Limit { ..limit, work: none }
  (form, definitions) = match target {
    :cnf => {
      // If the outer helpers sort first, each clause starts with the helper that it defines. So the
      // search for absorbed ones only meets the clauses of that operator and its parts.
      helpers = List.filled_by(named.definitions.size, number => Variable<T>.helper(number))
      with_ties(named, unbounded, room, leading: helpers.reversed())
    }
    :dnf => beside_definitions(named, unbounded, room)
  }

  WithHelpers { form, definitions }
}

// Finishes a DNF.
pub fn negated_draft<T: Owned + Copy + Key>(
  take draft: Draft<T>,
) -> WithHelpers<Dnf<Variable<T>>, T> {
  WithHelpers { form, definitions } = take draft
  WithHelpers { form: negation_of(form), definitions }
}

// The root's clauses along with those that tie each helper to its definition, as a CNF has them.
// It returns the definitions too.
fn with_ties<T: Owned + Copy + Key>(
  take named: Named<T>,
  limit: Limit,
  room: Limit,
  leading: [Variable<T>] = [],
) -> (Cnf<Variable<T>>, List<Dnf<Variable<T>>>) fails TooLarge {
  spec root = (old named).root
  spec circuits = (old named).definitions
  claim if succeeds { are_written_out(circuits, result.1) }
  claim if succeeds {
    every extended: Assignment<Variable<T>> {
      result.0.holds(extended) == (root.holds(extended) and obeys(extended, circuits))
    }
  }

  claim if succeeds {
    bulk_of(result.0.clauses).fits(limit) and is_tidy(result.0.clauses)
  }

  spec is_closed = needs_only(root, circuits.size) and is_ordered(circuits)
  spec leads_with_known = every variable in leading {
    variable is :helper(number) and number < circuits.size
  }

  claim if succeeds and is_closed and leads_with_known {
    have_helpers_below(result.0.clauses, circuits.size)
  }

  spec has_usual_room = room == room_under(limit)
  claim if has_usual_room and are_gates(circuits) and fails TooLarge(failure) {
    has_right_number(failure, limit)
  }

  spec is_small = (old named).is_small()
  spec most = cnf_allowance(max((old named).leaf_count(), 0))
  claim if is_small and succeeds { bulk_of(result.0.clauses).at_most(most) }
  claim if has_usual_room and is_small and most.fits(limit) and fails TooLarge(failure) {
    is_for_work(failure, limit.work)
  }

  var parts: List<Circuit<Variable<T>>> = [named.root]
  for number, definition in named.definitions {
    invariant every extended: Assignment<Variable<T>> {
      (every part in parts { part.holds(extended) })
        == (root.holds(extended) and obeys(extended, circuits[..number]))
    }

    // The root comes first, and then the tie of each helper to its definition.
    invariant parts.size == number + 1 and identical(parts[0], root)
    invariant every i in 0..number { is_tie(parts[i + 1], circuits[i]) }
    invariant if is_closed {
      every part in parts {
        every helper: Size {
          if part.mentions(:helper(helper)) { helper < circuits.size }
        }
      }
    }

    // It's tied both ways. One way would keep the formula satisfiable, but could leave a helper
    // free.
    parts.push(:negation(:xor(:input(:helper(number)), definition)))
  }

  proof if are_gates(circuits) { ties_are_small(parts, circuits, circuits.size) }

  // The root may be a constant, and an expansion is only known to fit if none is inside an and.
  whole: Circuit<Variable<T>> = if parts.size == 1 { parts.remove(0) } else { :all_of(parts) }
  form = fitted_cnf(whole, leading, beside: no_clauses, limit, room)
  (form, written_out(named.definitions))
}

// The root's clauses alone, and the definitions, as a DNF has them.
fn beside_definitions<T: Owned + Copy + Key>(
  named: Named<T>,
  limit: Limit,
  room: Limit,
) -> (Cnf<Variable<T>>, List<Dnf<Variable<T>>>) fails TooLarge {
  claim if succeeds { are_written_out(named.definitions, result.1) }
  claim if succeeds {
    every extended: Assignment<Variable<T>> {
      result.0.holds(extended) == named.root.holds(extended)
    }
  }

  claim if succeeds {
    total_bulk(result.0.clauses, result.1).fits(limit) and is_tidy(result.0.clauses)
  }

  claim if succeeds and needs_only(named.root, named.definitions.size) {
    have_helpers_below(result.0.clauses, named.definitions.size)
  }

  spec has_usual_room = room == room_under(limit)
  claim if has_usual_room and are_gates(named.definitions) and fails TooLarge(failure) {
    has_right_number(failure, limit)
  }

  spec most = dnf_allowance(max(named.leaf_count(), 0))
  claim if named.is_small() and succeeds { total_bulk(result.0.clauses, result.1).at_most(most) }
  claim if has_usual_room and named.is_small() and most.fits(limit) and fails TooLarge(failure) {
    is_for_work(failure, limit.work)
  }

  definitions = written_out(named.definitions)

  // This form means nothing without its definitions, so they count towards the limit.
  form = fitted_cnf(named.root, leading: [], beside: extent_of(definitions), limit, room)
  (form, definitions)
}

// Expands a circuit whose subformulas are named. The variables in `leading` sort before all others,
// and what's `beside` the form counts towards its limit too.
fn fitted_cnf<T: Owned + Copy + Key>(
  named: Circuit<T>,
  leading: [T],
  beside: Extent,
  limit: Limit,
  room: Limit,
) -> Cnf<T> fails TooLarge {
  claim if succeeds {
    every under: Assignment<T> { result.holds(under) == named.holds(under) }
  }

  claim if succeeds { bulk_of(result.clauses).fits_beside(beside, limit) }
  claim if succeeds { is_tidy(result.clauses) }
  claim if succeeds { come_from(result.clauses, named, leading) }
  claim if succeeds { bulk_of(result.clauses).at_most(full_bulk(named, false)) }
  spec has_usual_room = room == room_under(limit)
  claim if has_usual_room and fails TooLarge(failure) { has_right_number(failure, limit) }
  claim if has_usual_room
      and is_folded(named)
      and full_bulk(named, false).fits_beside(beside, limit)
      and fails TooLarge(failure) {
    is_for_work(failure, limit.work)
  }

  var variables = Set.of(leading)
  gather_conditions(named, edit variables)
  clauses = clauses_of(named, variables, room, limit.work) catch failure {
    if failure is :too_much_work(_) { fail failure }

    // This form is in proportion to the circuit, so it can be finished, to see whether only that
    // step was too large.
    finished = clauses_of(named, variables, no_limit, limit.work) catch e {
      fail if e is :too_much_work(_) { e } else { failure }
    }

    check_total(finished, beside, limit)
    fail failure
  }

  // What the form passes by itself is blamed first. So if it alone has too many literals, that's
  // the failure, even though the total has too many clauses as well.
  limit.check(clauses: clauses.size, literals: literal_count(clauses))
  check_total(clauses, beside, limit)
  spelled_out(clauses, variables)
}

fn check_total(clauses: [Clause], beside: Extent, limit: Limit) fails TooLarge {
  limit.check(
    clauses: clauses.size + beside.clauses,
    literals: literal_count(clauses) + beside.literals,
  )
}

fn extent_of<T: Owned>(definitions: [Dnf<T>]) -> Extent {
  claim result.clauses == definitions.sum(dnf => dnf.terms.size)
  claim result.literals == definitions.sum(dnf => dnf.terms.sum(term => term.size))

  Extent {
    clauses: definitions.sum(definition => definition.terms.size),
    literals: definitions.sum(definition => definition.literal_count()),
  }
}

fn written_out<T: Owned + Copy + Key>(
  circuits: List<Circuit<Variable<T>>>,
) -> List<Dnf<Variable<T>>> fails TooLarge {
  claim if succeeds { are_written_out(circuits, result) }
  claim if are_gates(circuits) {
    succeeds
      and result.sum(dnf => dnf.terms.size) <= 2 * leaves_saved(circuits)
      and result.sum(dnf => dnf.terms.sum(term => term.size)) <= 4 * leaves_saved(circuits)
  }

  proof if are_gates(circuits) { gates_are_small(circuits) }
  definitions = circuits.map(circuit => definition_of(circuit))
  prove if are_gates(circuits) {
    every at in 0..circuits.size {
      definitions[at].terms.size <= 2 * (circuits[at].leaf_count() - 1)
        and definitions[at].terms.sum(term => term.size) <= 4 * (circuits[at].leaf_count() - 1)
    }
  }

  prove if is_ordered(circuits) { is_met_once(definitions) } by { met_once(circuits, definitions) }
  definitions
}

fn definition_of<T: Owned + Copy + Key>(circuit: Circuit<Variable<T>>) -> Dnf<Variable<T>>
    fails TooLarge {
  claim if is_simplified(circuit) and full_bulk(circuit, true).fits(no_limit) { succeeds }
  claim if succeeds {
    every extended: Assignment<Variable<T>> { result.holds(extended) == circuit.holds(extended) }
  }

  claim if succeeds {
    is_tidy(result.terms) and bulk_of(result.terms).at_most(full_bulk(circuit, true))
  }

  claim if succeeds {
    every count: Size {
      if needs_only(circuit, count) { have_helpers_below(result.terms, count) }
    }
  }

  dnf_of(circuit, no_limit)
}

// Each list is dropped as soon as it's converted, so the conditions are never all held twice.
fn as_variables<T: Owned + Copy + Key>(
  take lists: List<List<Literal<T>>>,
) -> List<List<Literal<Variable<T>>>> {
  claim identical(result, (old lists).map(list => list.map(literal => as_variable(literal))))

  var converted = List<List<Literal<Variable<T>>>>()
  for list in take lists { converted.push(list.map(literal => as_variable(literal))) }

  converted
}

fn as_variable<T: Owned + Copy + Key>(literal: Literal<T>) -> Literal<Variable<T>> {
  Literal { condition: :condition(literal.condition), is_negated: literal.is_negated }
}

// Whether the definitions mean what the circuits do, and are fit to give to a user.
spec fn are_written_out<T: Owned + Equal>(
  circuits: [Circuit<Variable<T>>],
  definitions: [Dnf<Variable<T>>],
) -> Bool {
  definitions.size == circuits.size
    and are_tidy(definitions)
    and (every extended: Assignment<Variable<T>> {
      meets(extended, definitions) == obeys(extended, circuits)
    })
    and if is_ordered(circuits) { is_met_once(definitions) and are_in_order(definitions) }
}

// Whether each helper has the value of its definition.
pub spec fn meets<T: Owned>(
  extended: Assignment<Variable<T>>,
  definitions: [Dnf<Variable<T>>],
) -> Bool {
  every number: Size {
    if number < definitions.size {
      extended.has(:helper(number)) == definitions[number].holds(extended)
    }
  }
}

// Whether each assignment of the conditions extends in exactly one way that meets the definitions.
pub spec fn is_met_once<T: Owned>(definitions: [Dnf<Variable<T>>]) -> Bool {
  (every under: Assignment<T> {
    any extended: Assignment<Variable<T>> {
      extends(extended, under) and meets(extended, definitions)
    }
  })
    and every a: Assignment<Variable<T>> {
      every b: Assignment<Variable<T>> {
        if agree(a, b, 0) and meets(a, definitions) and meets(b, definitions) {
          agree(a, b, definitions.size)
        }
      }
    }
}

// The size of a form's terms, along with its helpers' definitions.
pub spec fn total_bulk<T: Owned>(terms: [List<Literal<T>>], definitions: [Dnf<T>]) -> Bulk {
  bulk_of(terms).plus(Bulk {
    clauses: definitions.sum(dnf => dnf.terms.size),
    literals: definitions.sum(dnf => dnf.terms.sum(term => term.size)),
  })
}

// Whether the draft has the circuit's value, wherever its helpers have those of their definitions.
// A CNF also has to be false wherever they don't.
pub spec fn Target.agrees<T: Owned>(
  self,
  draft: Draft<T>,
  circuit: Circuit<T>,
  under: Assignment<T>,
) -> Bool {
  every extended: Assignment<Variable<T>> {
    if extends(extended, under) and (self is :cnf or meets(extended, draft.definitions)) {
      draft.form.holds(extended) == (circuit.holds(under) and meets(extended, draft.definitions))
    }
  }
}

// Whether the draft is tidy, and each of its helpers has just one value.
pub spec fn is_well_formed<T: Owned + Equal>(draft: Draft<T>) -> Bool {
  is_met_once(draft.definitions)
    and have_helpers_below(draft.form.clauses, draft.definitions.size)
    and is_tidy(draft.form.clauses)
    and are_tidy(draft.definitions)
}

// What counts towards the limit.
pub spec fn Target.bulk<T: Owned>(self, draft: Draft<T>) -> Bulk {
  match self {
    :cnf => bulk_of(draft.form.clauses)
    :dnf => total_bulk(draft.form.clauses, draft.definitions)
  }
}

pub spec fn Target.allowance(self, conditions: Int) -> Bulk {
  require conditions >= 0

  match self {
    :cnf => cnf_allowance(conditions)
    :dnf => dnf_allowance(conditions)
  }
}

// The most that a form with helpers takes, for a formula with this many conditions. The one extra
// clause is for a constant.
pub spec fn cnf_allowance(conditions: Int) -> Bulk {
  require conditions >= 0

  Bulk { clauses: 4 * conditions + 1, literals: 12 * conditions }
}

pub spec fn dnf_allowance(conditions: Int) -> Bulk {
  require conditions >= 0

  Bulk { clauses: 2 * conditions + 1, literals: 4 * conditions }
}

pub spec fn are_tidy<T: Owned + Equal>(definitions: [Dnf<T>]) -> Bool {
  every definition in definitions { is_tidy(definition.terms) }
}

// Whether each definition only mentions conditions and earlier helpers.
pub spec fn are_in_order<T: Owned>(definitions: [Dnf<Variable<T>>]) -> Bool {
  every number, definition in definitions { have_helpers_below(definition.terms, number) }
}

pub spec fn have_helpers_below<T: Owned>(lists: [List<Literal<Variable<T>>>], count: Int) -> Bool {
  every list in lists {
    every literal in list {
      if literal.condition is :helper(number) { number < count }
    }
  }
}

// Whether the assignment gives each condition the value that `is_true` does, and meets the
// definitions.
pub spec fn is_met_by<T: Owned>(
  extended: Assignment<Variable<T>>,
  definitions: [Dnf<Variable<T>>],
  is_true: fn(T) -> Bool,
) -> Bool {
  (every condition: T { extended.has(:condition(condition)) == is_true(condition) })
    and meets(extended, definitions)
}

pub spec fn has_helper_values<T: Owned>(extended: Assignment<Variable<T>>, values: [Bool]) -> Bool {
  every number: Size {
    if number < values.size { values[number] == extended.has(:helper(number)) }
  }
}
