// Multiplies a circuit out into an and of ors, or an or of ands.

part proofs/expand

import ./budget { Budget }
import ./bulk {
  Bulk, bulk_of, first_parts_bulk, full_bulk, has_clauses, one_clause, times_covers_both,
}
import ./circuit { Circuit, is_folded, is_literal, is_reduced, negated }
import ./clause {
  Clause, Values, absorbs, all_hold, any_holds, are_rising, code_of, is_negated, none_absorbed,
  number_of,
}
import ./combine { Conjunction, Disjunction, product }
import ./facts { Facts, answers_for, values_of }
import ./forms { Cnf, Dnf, Literal, is_part_of, is_tidy }
import ./formula { Assignment }
import ./growth { Extent, no_clauses }
import ./limit { Limit, TooLarge, has_right_number, is_for_work, is_within, may_stop_step }
import ./relations { Relations, unrelated }

// The conditions in `leading` sort before all others. What's `beside` the form counts towards its
// limit too. Each literal gets its own copy of a condition, which may be long, so that's left until
// the form is known to fit.
pub fn cnf_of<T: Owned + Copy + Key>(
  circuit: Circuit<T>,
  limit: Limit,
  leading: [T] = [],
  facts: Facts<T> = Facts.new([]),
  beside: Extent = no_clauses,
) -> Cnf<T> fails TooLarge {
  claim if succeeds {
    every under: Assignment<T> {
      if facts.allow(under) { result.holds(under) == circuit.holds(under) }
    }
  }

  claim if succeeds { bulk_of(result.clauses).fits_beside(beside, limit) }
  claim if succeeds { is_tidy(result.clauses) }
  claim if succeeds { come_from(result.clauses, circuit, leading) }
  claim if succeeds { bulk_of(result.clauses).at_most(full_bulk(circuit, false)) }
  claim if fails TooLarge(failure) { has_right_number(failure, limit) }
  claim if is_folded(circuit)
      and full_bulk(circuit, false).fits_beside(beside, limit)
      and fails TooLarge(failure) {
    is_for_work(failure, limit.work)
  }

  var conditions = Set.of(leading)
  gather_conditions(circuit, edit conditions)

  // A part can be larger than the whole, so a small limit still gets the default one's room to
  // work.
  usual = Limit {}
  room = Limit {
    clauses: max(limit.clauses, usual.clauses),
    literals: max(limit.literals, usual.literals),
  }

  var budget = Budget.new(limit.work)
  relations = Relations.new(answers_for(conditions, facts, edit budget), edit budget)
  clauses = clauses_of(circuit, conditions, room, relations, edit budget)
  literals = clauses.sum(clause => clause.size)
  limit.check(clauses: clauses.size, literals)
  limit.check(clauses: clauses.size + beside.clauses, literals: literals + beside.literals)
  lists = clauses.map(clause => literals_of(clause, conditions))
  proof spelling_keeps_tidy(clauses, lists, conditions)
  Cnf { clauses: lists }
}

// The size of a circuit's and of ors, with the limit as the room for each step.
pub fn extent_of_cnf<T: Owned + Copy + Key>(
  circuit: Circuit<T>,
  limit: Limit,
  leading: [T],
) -> Extent fails TooLarge {
  claim if fails TooLarge(failure) { may_stop_step(failure, false, limit, limit.work) }

  var conditions = Set.of(leading), budget = Budget.new(limit.work)
  gather_conditions(circuit, edit conditions)
  clauses = clauses_of(circuit, conditions, limit, unrelated, edit budget)
  Extent { clauses: clauses.size, literals: clauses.sum(clause => clause.size) }
}

// By De Morgan's laws, the terms of a circuit are the negated clauses of its negation.
pub fn dnf_of<T: Owned + Copy + Key>(
  take circuit: Circuit<T>,
  limit: Limit,
  facts: Facts<T> = Facts.new([]),
  beside: Extent = no_clauses,
) -> Dnf<T> fails TooLarge {
  claim if succeeds {
    every under: Assignment<T> {
      if facts.allow(under) { result.holds(under) == (old circuit).holds(under) }
    }
  }

  claim if succeeds { bulk_of(result.terms).fits_beside(beside, limit) }
  claim if succeeds { is_tidy(result.terms) }
  claim if succeeds { come_from(result.terms, old circuit, []) }
  claim if succeeds { bulk_of(result.terms).at_most(full_bulk(old circuit, true)) }
  claim if fails TooLarge(failure) { has_right_number(failure, limit) }
  claim if is_folded(old circuit)
      and full_bulk(old circuit, true).fits_beside(beside, limit)
      and fails TooLarge(failure) {
    is_for_work(failure, limit.work)
  }

  Cnf { clauses } = cnf_of(negated(circuit), limit, facts: facts, beside: beside)
  spec before = clauses
  var terms = take clauses
  for edit term in terms { negate_each(edit term) }

  proof negating_keeps_tidy(before, terms)
  Dnf { terms }
}

// What the facts say of the circuit's conditions.
pub fn cnf_of_facts<T: Owned + Copy + Key>(
  circuit: Circuit<T>,
  facts: Facts<T>,
  limit: Limit,
) -> Cnf<T> fails TooLarge {
  claim if succeeds {
    every under: Assignment<T> {
      if facts.allow(under) { result.holds(under) }
    }
  }

  claim if succeeds { is_within(result.clauses, limit) }
  claim if succeeds { is_tidy(result.clauses) }
  claim if succeeds { come_from(result.clauses, circuit, []) }
  claim if fails TooLarge(failure) { has_right_number(failure, limit) }

  claim if succeeds {
    every under: Assignment<T> {
      if result.holds(under) { can_occur(under, circuit, facts) }
    }
  }

  var conditions = Set<T>(), budget = Budget.new(limit.work)
  gather_conditions(circuit, edit conditions)
  relations = Relations.new(answers_for(conditions, facts, edit budget), edit budget)
  clauses = relations.to_clauses(limit, edit budget)
  prove every under: Assignment<T> {
    if all_hold(clauses, values_of(conditions, under)) { can_occur(under, circuit, facts) }
  }

  lists = clauses.map(clause => literals_of(clause, conditions))
  proof spelling_keeps_tidy(clauses, lists, conditions)
  Cnf { clauses: lists }
}

fn negate_each<T: Owned>(edit literals: List<Literal<T>>) {
  claim literals.size == (old literals).size
  claim are_opposite(old literals, literals)
  claim every under: Assignment<T> {
    (every literal in literals { literal.holds(under) })
      != any literal in old literals { literal.holds(under) }
  }

  for edit literal in literals { literal.is_negated = not literal.is_negated }
}

// A condition's number is its position in the set, so literals sort in order of first appearance.
fn gather_conditions<T: Owned + Copy + Key>(circuit: Circuit<T>, edit conditions: Set<T>) {
  claim every condition in conditions.keys() {
    circuit.mentions(condition)
      or any known in (old conditions).keys() { identical(known, condition) }
  }

  claim every condition: T {
    if circuit.mentions(condition) or (old conditions).has(condition) { conditions.has(condition) }
  }

  match circuit {
    :input(condition) => conditions.add(condition)
    :negation(inner) => gather_conditions(inner, edit conditions)
    :all_of(parts) => for part in parts { gather_conditions(part, edit conditions) }
    :xor(left, right) => {
      gather_conditions(left, edit conditions)
      gather_conditions(right, edit conditions)
    }
  }
}

fn literals_of<T: Owned + Copy + Key>(clause: Clause, conditions: Set<T>) -> List<Literal<T>> {
  claim spells(result, clause, conditions)
  claim every under: Assignment<T> {
    (any literal in result { literal.holds(under) })
      == any_holds(clause, values_of(conditions, under))
  }

  clause.map(code => Literal {
    condition: conditions.key_at(number_of(code)),
    is_negated: is_negated(code),
  })
}

// The clauses of a circuit, and those of its negation. A side that wasn't wanted means nothing.
data Sides { positive: List<Clause> = [], negative: List<Clause> = [] }

// An exclusive-or needs both sides of its parts. Making them in one visit keeps a chain of those
// from taking exponential time when its form is small. Elsewhere the other side may be huge.
data Wanted { positive: Bool, negative: Bool }

const both = Wanted { positive: true, negative: true }

fn clauses_of<T: Owned + Copy + Key>(
  circuit: Circuit<T>,
  conditions: Set<T>,
  room: Limit,
  relations: Relations,
  edit budget: Budget,
) -> List<Clause> fails TooLarge {
  claim budget.bound == (old budget).bound
  spec has_room = is_folded(circuit) and full_bulk(circuit, false).fits(room)
  claim if fails TooLarge(failure) { may_stop_step(failure, has_room, room, budget.bound) }
  claim if succeeds { are_rising(result) and none_absorbed(result) }
  claim if succeeds { bulk_of(result).at_most(full_bulk(circuit, false)) }
  claim if succeeds {
    every under: Assignment<T> {
      if relations.allow(values_of(conditions, under)) {
        all_hold(result, values_of(conditions, under)) == circuit.holds(under)
      }
    }
  }

  wanted = Wanted { positive: true, negative: false }
  sides = expand(circuit, wanted, conditions, room, relations, edit budget) catch failure {
    if relations.is_empty() or failure is :too_much_work(_) { fail failure }

    // Shorter clauses move the sweeps, and one may now come before the clause that would have
    // absorbed the excess. Facts must never lose a form, so this tries the steps without them.
    usual = expand(circuit, wanted, conditions, room, unrelated, edit budget) catch e {
      fail if e is :too_much_work(_) { e } else { failure }
    }

    return relations.reduced(usual.positive, edit budget)
  }

  // A lone literal is never swept.
  if is_literal(circuit) and not relations.is_empty() {
    return relations.reduced(sides.positive, edit budget)
  }

  sides.positive
}

fn expand<T: Owned + Copy + Key>(
  circuit: Circuit<T>,
  wanted: Wanted,
  conditions: Set<T>,
  room: Limit,
  relations: Relations,
  edit budget: Budget,
) -> Sides fails TooLarge {
  claim budget.bound == (old budget).bound
  spec has_room = is_folded(circuit)
    and (wanted.positive or wanted.negative)
    and bulks_of(circuit).fit(wanted, room)
  claim if fails TooLarge(failure) { may_stop_step(failure, has_room, room, budget.bound) }
  claim if succeeds {
    result.are_tidy() and result.are_at_most(bulks_of(circuit), wanted)
  }

  claim if succeeds {
    every under: Assignment<T> {
      if relations.allow(values_of(conditions, under)) {
        result.say(circuit.holds(under), wanted, values_of(conditions, under))
      }
    }
  }

  match circuit {
    :input(condition) => {
      number = conditions.position(condition) else panic("every condition has been gathered")
      Sides { positive: [[code_of(number, false)]], negative: [[code_of(number, true)]] }
    }
    :negation(inner) => {
      swapped = Wanted { positive: wanted.negative, negative: wanted.positive }
      sides = expand(inner, swapped, conditions, room, relations, edit budget)
      Sides { positive: sides.negative, negative: sides.positive }
    }
    :all_of(parts) => {
      var sides = SidesOfAnd.new(wanted, room)

      // Literals go first, since they may absorb much of what the other parts multiply out to.
      for at, part in parts {
        invariant every under: Assignment<T> {
          if relations.allow(values_of(conditions, under)) {
            sides.say(literals_hold(parts[..at], under), values_of(conditions, under))
          }
        }

        invariant sides.wanted == wanted and sides.has(room) and sides.are_tidy()
        invariant sides.are_at_most(literal_bulks(parts[..at]))

        proof literal_step(parts, at)
        if is_literal(part) {
          sides.add(
            expand(part, wanted, conditions, room, relations, edit budget),
            relations,
            edit budget,
          )
        }
      }

      proof literals_come_first(parts)
      for at, part in parts {
        invariant every under: Assignment<T> {
          if relations.allow(values_of(conditions, under)) {
            sides.say(
              literals_hold(parts, under) and every done in parts[..at] { done.holds(under) },
              values_of(conditions, under),
            )
          }
        }

        invariant sides.wanted == wanted and sides.has(room) and sides.are_tidy()
        invariant sides.are_at_most(bulks_so_far(parts, at))

        proof other_step(parts, at)
        if not is_literal(part) {
          sides.add(
            expand(part, wanted, conditions, room, relations, edit budget),
            relations,
            edit budget,
          )
        }
      }

      sides.finish(relations, edit budget)
    }
    :xor(left, right) => {
      // Both sides of each part are needed, and none of the four is larger than the whole.
      proof if has_room { xor_covers_parts(left, right, wanted, room) }
      (a, b) = (
        expand(left, both, conditions, room, relations, edit budget),
        expand(right, both, conditions, room, relations, edit budget),
      )

      // Dropping clauses from the parts can only make their products smaller.
      proof xor_keeps_order(a, b, left, right)
      sides_of_xor(a, b, wanted, room, relations, edit budget)
    }
  }
}

// An and holds if all of its parts hold, and its negation holds if any part's negation does.
type SidesOfAnd { wanted: Wanted, positive: Conjunction, negative: Disjunction }

fn SidesOfAnd.new(wanted: Wanted, room: Limit) -> SidesOfAnd {
  claim result.are_tidy()
  claim result.wanted == wanted and result.has(room) and result.are_at_most(no_parts())
  claim every values: Values { result.say(true, values) }

  SidesOfAnd { wanted, positive: Conjunction.new(room), negative: Disjunction.new(room) }
}

fn SidesOfAnd.add(edit self, take part: Sides, relations: Relations, edit budget: Budget)
    fails TooLarge {
  claim budget.bound == (old budget).bound
  claim if (old self).are_tidy() and (old part).are_tidy() { @are_tidy() }
  claim @wanted == old @wanted
  claim every room: Limit {
    if (old self).has(room) { @has(room) }
  }

  claim every so_far: Bulks {
    every next: Bulks {
      if (old self).are_at_most(so_far) and (old part).are_at_most(next, @wanted) {
        (if succeeds { @are_at_most(so_far.and_also(next)) }) and every room: Limit {
          if (old self).has(room) and fails TooLarge(failure) {
            may_stop_step(
              failure,
              so_far.fit(@wanted, room) and so_far.and_also(next).fit(@wanted, room),
              room,
              budget.bound,
            )
          }
        }
      }
    }
  }

  claim if succeeds {
    every values: Values {
      if relations.allow(values) {
        every so_far: Bool {
          every value: Bool {
            if (old self).say(so_far, values) and (old part).say(value, @wanted, values) {
              @say(so_far and value, values)
            }
          }
        }
      }
    }
  }

  if @wanted.positive {
    @positive.add_all(take part.positive, relations, edit budget)
  }

  if @wanted.negative { @negative.add(part.negative, relations, edit budget) }
}

fn SidesOfAnd.finish(take self, relations: Relations, edit budget: Budget) -> Sides fails TooLarge {
  claim budget.bound == (old budget).bound
  claim every most: Bulks {
    if (old self).are_at_most(most) {
      (if succeeds { result.are_at_most(most, old @wanted) }) and every room: Limit {
        if (old self).has(room) and fails TooLarge(failure) {
          may_stop_step(failure, most.fit(old @wanted, room), room, budget.bound)
        }
      }
    }
  }

  claim if succeeds and (old self).are_tidy() { result.are_tidy() }
  claim if succeeds {
    every values: Values {
      if relations.allow(values) {
        every value: Bool {
          if (old self).say(value, values) { result.say(value, old @wanted, values) }
        }
      }
    }
  }

  Sides {
    positive: @positive.finish(relations, edit budget),
    negative: @negative.finish(relations, edit budget),
  }
}

fn sides_of_xor(
  a: Sides,
  b: Sides,
  wanted: Wanted,
  room: Limit,
  relations: Relations,
  edit budget: Budget,
) -> Sides fails TooLarge {
  var sides = Sides {}
  if wanted.positive {
    sides.positive = differ(a, b.positive, b.negative, room, relations, edit budget)
  }

  if wanted.negative {
    sides.negative = differ(a, b.negative, b.positive, room, relations, edit budget)
  }

  sides
}

// The clauses of "(a or b) and (not a or not b)".
fn differ(
  a: Sides,
  b: [Clause],
  not_b: [Clause],
  room: Limit,
  relations: Relations,
  edit budget: Budget,
) -> List<Clause> fails TooLarge {
  claim budget.bound == (old budget).bound
  spec fits = differ_bulk(a, b, not_b).fits(room)
  claim if fails TooLarge(failure) { may_stop_step(failure, fits, room, budget.bound) }
  claim if succeeds { bulk_of(result).at_most(differ_bulk(a, b, not_b)) }
  claim if succeeds and a.are_tidy() and are_rising(b) and are_rising(not_b) {
    are_rising(result) and none_absorbed(result)
  }

  claim if succeeds {
    every values: Values {
      if relations.allow(values) {
        all_hold(result, values)
          == ((all_hold(a.positive, values) or all_hold(b, values))
            and (all_hold(a.negative, values) or all_hold(not_b, values)))
      }
    }
  }

  var all = Conjunction.new(room)
  all.add_all(product(a.positive, b, room, relations, edit budget), relations, edit budget)
  all.add_all(product(a.negative, not_b, room, relations, edit budget), relations, edit budget)
  all.finish(relations, edit budget)
}

// Whether the wanted sides are right for a circuit that has this value.
spec fn Sides.say(self, value: Bool, wanted: Wanted, values: Values) -> Bool {
  (if wanted.positive { all_hold(@positive, values) == value })
    and (if wanted.negative { all_hold(@negative, values) != value })
}

spec fn Sides.are_tidy(self) -> Bool {
  are_rising(@positive)
    and none_absorbed(@positive)
    and are_rising(@negative)
    and none_absorbed(@negative)
}

spec fn SidesOfAnd.are_tidy(self) -> Bool { @positive.is_rising() and @negative.is_tidy() }

spec fn SidesOfAnd.say(self, value: Bool, values: Values) -> Bool {
  (if @wanted.positive { @positive.holds(values) == value })
    and (if @wanted.negative { @negative.holds(values) != value })
}

spec fn literals_hold<T: Owned>(parts: [Circuit<T>], under: Assignment<T>) -> Bool {
  every part in parts {
    if is_literal(part) { part.holds(under) }
  }
}

// Whether the lists only have conditions that the circuit has, or that are among the others.
pub spec fn come_from<T: Owned>(
  lists: [List<Literal<T>>],
  circuit: Circuit<T>,
  others: [T],
) -> Bool {
  every list in lists {
    every literal in list {
      circuit.mentions(literal.condition)
        or any other in others { identical(other, literal.condition) }
    }
  }
}

// Whether some possible assignment agrees with this one on the circuit's conditions.
pub spec fn can_occur<T: Owned + Copy + Key>(
  under: Assignment<T>,
  circuit: Circuit<T>,
  facts: Facts<T>,
) -> Bool {
  any possible: Assignment<T> {
    facts.allow(possible) and every condition: T {
      if circuit.mentions(condition) { possible.has(condition) == under.has(condition) }
    }
  }
}

// Whether the literals are those that the codes stand for.
spec fn spells<T: Owned + Copy + Key>(
  literals: [Literal<T>],
  clause: Clause,
  conditions: Set<T>,
) -> Bool {
  literals.size == clause.size and every at, code in clause {
    code / 2 < conditions.size
      and identical(literals[at].condition, conditions.keys()[code / 2])
      and literals[at].is_negated == (code % 2 == 1)
  }
}

spec fn are_opposite<T: Owned>(a: [Literal<T>], b: [Literal<T>]) -> Bool {
  a.size == b.size and every at in 0..a.size {
    identical(a[at].condition, b[at].condition) and a[at].is_negated != b[at].is_negated
  }
}
