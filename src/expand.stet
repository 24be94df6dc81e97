// Multiplies a circuit out into clauses, over its conditions' numbers.

part proofs/expand

import ./budget { Budget }
import ./bulk {
  Bulk, bulk_of, first_parts_bulk, full_bulk, has_clauses, one_clause, times_covers_both,
}
import ./circuit { Circuit, is_folded, is_literal, is_simplified }
import ./clause { Clause, Values, all_hold, are_rising, code_of, none_absorbed }
import ./combine { Conjunction, Disjunction, product }
import ./facts { Facts, values_of }
import ./formula { Assignment }
import ./limit { Limit, TooLarge, may_stop_step }
import ./relations { Relations, unrelated }

// The clauses of a circuit, and those of its negation. A side that wasn't wanted means nothing.
data Sides { positive: List<Clause> = [], negative: List<Clause> = [] }

// An exclusive-or needs both sides of its parts. Making them in one visit keeps a chain of those
// from taking exponential time when its form is small. Elsewhere the other side may be huge.
data Wanted { positive: Bool, negative: Bool }

const both = Wanted { positive: true, negative: true }

// The conditions have to include the circuit's. Each step has to fit the room, and all of the work,
// including the reasoning from facts, has to fit the bound.
pub fn clauses_of<T: Owned + Copy + Key>(
  circuit: Circuit<T>,
  conditions: Set<T>,
  room: Limit,
  bound: Size?,
  facts: Facts<T> = Facts.new([]),
) -> List<Clause> fails TooLarge {
  spec has_room = is_folded(circuit) and full_bulk(circuit, false).fits(room)
  claim if fails TooLarge(failure) { may_stop_step(failure, has_room, room, bound) }
  claim if succeeds { are_rising(result) and none_absorbed(result) }
  claim if succeeds { bulk_of(result).at_most(full_bulk(circuit, false)) }
  claim if succeeds {
    every under: Assignment<T> {
      if facts.allow(under) {
        all_hold(result, values_of(conditions, under)) == circuit.holds(under)
      }
    }
  }

  var budget = Budget.new(bound)
  relations = Relations.among(conditions, facts, edit budget)
  wanted = Wanted { positive: true, negative: false }
  sides = expand(circuit, wanted, conditions, room, relations, edit budget) catch failure {
    if relations.is_empty() or failure is :too_much_work(_) { fail failure }

    // Shorter clauses move the sweeps, and one may now come before the clause that would have
    // absorbed the excess. Facts must never lose a form, so this tries the steps without them.
    usual = expand(circuit, wanted, conditions, room, unrelated, edit budget) catch e {
      fail if e is :too_much_work(_) { e } else { failure }
    }

    return relations.reduced(usual.positive, edit budget)
  }

  // A lone literal is never swept.
  if is_literal(circuit) and not relations.is_empty() {
    return relations.reduced(sides.positive, edit budget)
  }

  sides.positive
}

fn expand<T: Owned + Copy + Key>(
  circuit: Circuit<T>,
  wanted: Wanted,
  conditions: Set<T>,
  room: Limit,
  relations: Relations,
  edit budget: Budget,
) -> Sides fails TooLarge {
  claim budget.bound == (old budget).bound
  spec has_room = is_folded(circuit)
    and (wanted.positive or wanted.negative)
    and bulks_of(circuit).fit(wanted, room)
  claim if fails TooLarge(failure) { may_stop_step(failure, has_room, room, budget.bound) }
  claim if succeeds {
    result.are_tidy() and result.are_at_most(bulks_of(circuit), wanted)
  }

  claim if succeeds {
    every under: Assignment<T> {
      if relations.allow(values_of(conditions, under)) {
        result.say(circuit.holds(under), wanted, values_of(conditions, under))
      }
    }
  }

  match circuit {
    :input(condition) => {
      number = conditions.position(condition) else panic("every condition has been gathered")
      Sides { positive: [[code_of(number, false)]], negative: [[code_of(number, true)]] }
    }
    :negation(inner) => {
      swapped = Wanted { positive: wanted.negative, negative: wanted.positive }
      sides = expand(inner, swapped, conditions, room, relations, edit budget)
      Sides { positive: sides.negative, negative: sides.positive }
    }
    :all_of(parts) => {
      var sides = SidesOfAnd.new(wanted, room)

      // Literals go first, since they may absorb much of what the other parts multiply out to.
      for at, part in parts {
        invariant every under: Assignment<T> {
          if relations.allow(values_of(conditions, under)) {
            sides.say(literals_hold(parts[..at], under), values_of(conditions, under))
          }
        }

        invariant sides.wanted == wanted and sides.has(room) and sides.are_tidy()
        invariant sides.are_at_most(literal_bulks(parts[..at]))

        proof literal_step(parts, at)
        if is_literal(part) {
          sides.add(
            expand(part, wanted, conditions, room, relations, edit budget),
            relations,
            edit budget,
          )
        }
      }

      proof literals_come_first(parts)
      for at, part in parts {
        invariant every under: Assignment<T> {
          if relations.allow(values_of(conditions, under)) {
            sides.say(
              literals_hold(parts, under) and every done in parts[..at] { done.holds(under) },
              values_of(conditions, under),
            )
          }
        }

        invariant sides.wanted == wanted and sides.has(room) and sides.are_tidy()
        invariant sides.are_at_most(bulks_so_far(parts, at))

        proof other_step(parts, at)
        if not is_literal(part) {
          sides.add(
            expand(part, wanted, conditions, room, relations, edit budget),
            relations,
            edit budget,
          )
        }
      }

      sides.finish(relations, edit budget)
    }
    :xor(left, right) => {
      // Both sides of each part are needed, and none of the four is larger than the whole.
      proof if has_room { xor_covers_parts(left, right, wanted, room) }
      (a, b) = (
        expand(left, both, conditions, room, relations, edit budget),
        expand(right, both, conditions, room, relations, edit budget),
      )

      // Dropping clauses from the parts can only make their products smaller.
      proof xor_keeps_order(a, b, left, right)
      sides_of_xor(a, b, wanted, room, relations, edit budget)
    }
  }
}

// An and holds if all of its parts hold, and its negation holds if any part's negation does.
type SidesOfAnd { wanted: Wanted, positive: Conjunction, negative: Disjunction }

fn SidesOfAnd.new(wanted: Wanted, room: Limit) -> SidesOfAnd {
  claim result.are_tidy()
  claim result.wanted == wanted and result.has(room) and result.are_at_most(no_parts())
  claim every values: Values { result.say(true, values) }

  SidesOfAnd { wanted, positive: Conjunction.new(room), negative: Disjunction.new(room) }
}

fn SidesOfAnd.add(edit self, take part: Sides, relations: Relations, edit budget: Budget)
    fails TooLarge {
  claim budget.bound == (old budget).bound
  claim if (old self).are_tidy() and (old part).are_tidy() { @are_tidy() }
  claim @wanted == old @wanted
  claim every room: Limit {
    if (old self).has(room) { @has(room) }
  }

  claim every so_far: Bulks {
    every next: Bulks {
      if (old self).are_at_most(so_far) and (old part).are_at_most(next, @wanted) {
        (if succeeds { @are_at_most(so_far.and_also(next)) }) and every room: Limit {
          if (old self).has(room) and fails TooLarge(failure) {
            may_stop_step(
              failure,
              so_far.fit(@wanted, room) and so_far.and_also(next).fit(@wanted, room),
              room,
              budget.bound,
            )
          }
        }
      }
    }
  }

  claim if succeeds {
    every values: Values {
      if relations.allow(values) {
        every so_far: Bool {
          every value: Bool {
            if (old self).say(so_far, values) and (old part).say(value, @wanted, values) {
              @say(so_far and value, values)
            }
          }
        }
      }
    }
  }

  if @wanted.positive {
    @positive.add_all(take part.positive, relations, edit budget)
  }

  if @wanted.negative { @negative.add(part.negative, relations, edit budget) }
}

fn SidesOfAnd.finish(take self, relations: Relations, edit budget: Budget) -> Sides fails TooLarge {
  claim budget.bound == (old budget).bound
  claim every most: Bulks {
    if (old self).are_at_most(most) {
      (if succeeds { result.are_at_most(most, old @wanted) }) and every room: Limit {
        if (old self).has(room) and fails TooLarge(failure) {
          may_stop_step(failure, most.fit(old @wanted, room), room, budget.bound)
        }
      }
    }
  }

  claim if succeeds and (old self).are_tidy() { result.are_tidy() }
  claim if succeeds {
    every values: Values {
      if relations.allow(values) {
        every value: Bool {
          if (old self).say(value, values) { result.say(value, old @wanted, values) }
        }
      }
    }
  }

  Sides {
    positive: @positive.finish(relations, edit budget),
    negative: @negative.finish(relations, edit budget),
  }
}

fn sides_of_xor(
  a: Sides,
  b: Sides,
  wanted: Wanted,
  room: Limit,
  relations: Relations,
  edit budget: Budget,
) -> Sides fails TooLarge {
  var sides = Sides {}
  if wanted.positive {
    sides.positive = xor_clauses(a, b.positive, b.negative, room, relations, edit budget)
  }

  if wanted.negative {
    sides.negative = xor_clauses(a, b.negative, b.positive, room, relations, edit budget)
  }

  sides
}

// The clauses of "(a or b) and (not a or not b)".
fn xor_clauses(
  a: Sides,
  b: [Clause],
  not_b: [Clause],
  room: Limit,
  relations: Relations,
  edit budget: Budget,
) -> List<Clause> fails TooLarge {
  claim budget.bound == (old budget).bound
  spec fits = xor_bulk(a, b, not_b).fits(room)
  claim if fails TooLarge(failure) { may_stop_step(failure, fits, room, budget.bound) }
  claim if succeeds { bulk_of(result).at_most(xor_bulk(a, b, not_b)) }
  claim if succeeds and a.are_tidy() and are_rising(b) and are_rising(not_b) {
    are_rising(result) and none_absorbed(result)
  }

  claim if succeeds {
    every values: Values {
      if relations.allow(values) {
        all_hold(result, values)
          == ((all_hold(a.positive, values) or all_hold(b, values))
            and (all_hold(a.negative, values) or all_hold(not_b, values)))
      }
    }
  }

  var all = Conjunction.new(room)
  all.add_all(product(a.positive, b, room, relations, edit budget), relations, edit budget)
  all.add_all(product(a.negative, not_b, room, relations, edit budget), relations, edit budget)
  all.finish(relations, edit budget)
}

// Whether the wanted sides are right for a circuit that has this value.
spec fn Sides.say(self, value: Bool, wanted: Wanted, values: Values) -> Bool {
  (if wanted.positive { all_hold(@positive, values) == value })
    and (if wanted.negative { all_hold(@negative, values) != value })
}

spec fn Sides.are_tidy(self) -> Bool {
  are_rising(@positive)
    and none_absorbed(@positive)
    and are_rising(@negative)
    and none_absorbed(@negative)
}

spec fn SidesOfAnd.are_tidy(self) -> Bool { @positive.is_rising() and @negative.is_tidy() }

spec fn SidesOfAnd.say(self, value: Bool, values: Values) -> Bool {
  (if @wanted.positive { @positive.holds(values) == value })
    and (if @wanted.negative { @negative.holds(values) != value })
}

spec fn literals_hold<T: Owned>(parts: [Circuit<T>], under: Assignment<T>) -> Bool {
  every part in parts {
    if is_literal(part) { part.holds(under) }
  }
}
