// Takes the and, or the or, of lists of clauses. Each list stands for the and of its clauses, and
// is sorted, with none absorbed or implied by another, since each sweep reduces it by the
// `relations`. Every step fails if what's left would need more than its `room`, or if it needs more
// work than is left in its budget.
//
// Merges and sweeps are charged. Copying a list needn't be, since it was paid for when it was
// swept, and is only used by the operator that's next above it.

part proofs/combine

import ./budget { Budget, clause_cost }
import ./bulk { Bulk, bulk_of, one_clause, times_keeps_order }
import ./clause {
  Clause, Code, Values, all_hold, any_holds, are_rising, clause_of, has_subset, is_rising, merged,
  none_absorbed,
}
import ./limit { Limit, TooLarge, may_stop_step }
import ./relations { Relations }

// Below this many literals, looking for absorbed clauses before the end isn't worth the time.
const first_sweep = 1 << 16

// Collects clauses. It drops the absorbed ones each time that it has doubled, so it never holds
// much more than twice its room. Many of them may come unchanged from the list `before`.
pub type Conjunction {
  pub readonly room: Limit,
  before: [Clause],
  clauses: List<Clause> = [],
  literals: Int = 0,
  next_sweep: Int = first_sweep,
}

pub fn Conjunction.new(room: Limit, before: [Clause] = []) -> Conjunction {
  claim every values: Values { result.holds(values) }
  claim result.is_rising()
  claim result.room == room and result.bulk() == Bulk { clauses: 0, literals: 0 }

  Conjunction { room, before }
}

pub fn Conjunction.add_all(
  edit self,
  take clauses: List<Clause>,
  relations: Relations,
  edit budget: Budget,
) fails TooLarge {
  claim budget.bound == (old budget).bound
  claim if (old self).is_rising() and are_rising(old clauses) { @is_rising() }
  spec most = (old self).bulk().plus(bulk_of(old clauses))
  claim @room == old @room and @bulk().at_most(most)
  claim if fails TooLarge(failure) {
    may_stop_step(failure, most.fits(@room), @room, budget.bound)
  }

  claim if succeeds {
    every values: Values {
      if relations.allow(values) {
        @holds(values) == ((old self).holds(values) and all_hold(old clauses, values))
      }
    }
  }

  @literals += clauses.sum(clause => clause.size)
  @clauses.append(clauses)
  if @literals > @next_sweep { @sweep(relations, edit budget) }
}

pub fn Conjunction.finish(take self, relations: Relations, edit budget: Budget) -> List<Clause>
    fails TooLarge {
  claim budget.bound == (old budget).bound
  spec fits = (old self).bulk().fits(old @room)
  claim if fails TooLarge(failure) { may_stop_step(failure, fits, old @room, budget.bound) }
  claim if succeeds { bulk_of(result).at_most((old self).bulk()) }
  claim if succeeds and (old self).is_rising() { are_rising(result) and none_absorbed(result) }
  claim if succeeds {
    every values: Values {
      if relations.allow(values) { all_hold(result, values) == (old self).holds(values) }
    }
  }

  @sweep(relations, edit budget)
  take @clauses
}

fn Conjunction.add(edit self, take clause: Clause, relations: Relations, edit budget: Budget)
    fails TooLarge {
  claim budget.bound == (old budget).bound
  claim if (old self).is_rising() and is_rising(old clause) { @is_rising() }
  spec most = (old self).bulk().plus(one_clause((old clause).size))
  claim @room == old @room and @bulk().at_most(most)
  claim if fails TooLarge(failure) {
    may_stop_step(failure, most.fits(@room), @room, budget.bound)
  }

  claim if succeeds {
    every values: Values {
      if relations.allow(values) {
        @holds(values) == ((old self).holds(values) and any_holds(old clause, values))
      }
    }
  }

  @literals += clause.size
  @clauses.push(clause)
  if @literals > @next_sweep { @sweep(relations, edit budget) }
}

fn Conjunction.sweep(edit self, relations: Relations, edit budget: Budget) fails TooLarge {
  claim budget.bound == (old budget).bound
  claim if (old self).is_rising() { @is_rising() and none_absorbed(@clauses) }
  claim @room == old @room and @bulk().at_most((old self).bulk())
  spec fits = (old self).bulk().fits(old @room)
  claim if fails TooLarge(failure) { may_stop_step(failure, fits, @room, budget.bound) }
  claim if succeeds {
    every values: Values {
      if relations.allow(values) { @holds(values) == (old self).holds(values) }
    }
  }

  @clauses = relations.reduced(replace(edit @clauses, []), edit budget, @before)
  @literals = @clauses.sum(clause => clause.size)
  @room.check_step(clauses: @clauses.size, literals: @literals)
  @next_sweep = max(2 * @literals, first_sweep)
}

// Multiplies lists of clauses together. Lists of just one clause are gathered in `pending` and
// multiplied in at once, or a long or of literals would take quadratic time.
pub type Disjunction {
  pub readonly room: Limit,
  clauses: List<Clause> = [[]],
  pending: List<Code> = [],
}

pub fn Disjunction.new(room: Limit) -> Disjunction {
  claim every values: Values { not result.holds(values) }
  claim result.is_tidy()
  claim result.room == room and result.bulk() == one_clause(0) and result.has_none_pending()

  Disjunction { room }
}

pub fn Disjunction.add(edit self, clauses: [Clause], relations: Relations, edit budget: Budget)
    fails TooLarge {
  claim budget.bound == (old budget).bound
  claim if (old self).is_tidy() and are_rising(clauses) { @is_tidy() }
  spec most = (old self).bulk().times(bulk_of(clauses))
  claim @room == old @room
  spec fits = (old self).bulk().fits(old @room) and most.fits(old @room)
  claim if fails TooLarge(failure) { may_stop_step(failure, fits, @room, budget.bound) }
  claim if succeeds { @bulk().at_most(most) }
  claim if succeeds {
    every values: Values {
      if relations.allow(values) {
        @holds(values) == ((old self).holds(values) or all_hold(clauses, values))
      }
    }
  }

  if clauses is [only] {
    @pending.extend(only)
  } else {
    @flush(relations, edit budget)
    proof times_keeps_order(
      bulk_of(@clauses),
      (old self).bulk(),
      bulk_of(clauses),
      bulk_of(clauses),
    )
    @clauses = product(@clauses, clauses, @room, relations, edit budget)
  }
}

pub fn Disjunction.finish(take self, relations: Relations, edit budget: Budget) -> List<Clause>
    fails TooLarge {
  claim budget.bound == (old budget).bound
  spec fits = (old self).has_none_pending() or (old self).bulk().fits(old @room)
  claim if fails TooLarge(failure) { may_stop_step(failure, fits, old @room, budget.bound) }
  claim if succeeds { bulk_of(result).at_most((old self).bulk()) }
  claim if succeeds and (old self).is_tidy() { are_rising(result) and none_absorbed(result) }
  claim if succeeds {
    every values: Values {
      if relations.allow(values) { all_hold(result, values) == (old self).holds(values) }
    }
  }

  @flush(relations, edit budget)
  take @clauses
}

fn Disjunction.flush(edit self, relations: Relations, edit budget: Budget) fails TooLarge {
  claim budget.bound == (old budget).bound
  claim if succeeds {
    every values: Values {
      if relations.allow(values) { all_hold(@clauses, values) == (old self).holds(values) }
    }
  }

  claim if (old self).is_tidy() { @is_tidy() }
  claim @pending.is_empty() and @room == old @room
  spec fits = (old self).has_none_pending() or (old self).bulk().fits(old @room)
  claim if fails TooLarge(failure) { may_stop_step(failure, fits, @room, budget.bound) }
  claim if succeeds { bulk_of(@clauses).at_most((old self).bulk()) }

  if @pending.is_empty() { return }
  @clauses = match clause_of(replace(edit @pending, [])) {
    some(clause) => product(@clauses, [clause], @room, relations, edit budget)
    none => []
  }
}

// The or of two lists: each clause of one merged with each clause of the other.
pub fn product(
  left: [Clause],
  right: [Clause],
  room: Limit,
  relations: Relations,
  edit budget: Budget,
) -> List<Clause> fails TooLarge {
  claim budget.bound == (old budget).bound
  spec most = bulk_of(left).times(bulk_of(right))
  claim if fails TooLarge(failure) { may_stop_step(failure, most.fits(room), room, budget.bound) }
  claim if succeeds { bulk_of(result).at_most(most) }
  claim if succeeds and are_rising(left) and are_rising(right) {
    are_rising(result) and none_absorbed(result)
  }

  claim if succeeds {
    every values: Values {
      if relations.allow(values) {
        all_hold(result, values) == (all_hold(left, values) or all_hold(right, values))
      }
    }
  }

  var all = Conjunction.new(room, before: if left.size >= right.size { left } else { right })
  rows = pass_shared(left, right, edit all, relations, edit budget)

  // All of `left` follows from `right`, which would only add clauses that are absorbed.
  if rows.is_empty() { return all.finish(relations, edit budget) }

  spec left_shared = all.bulk()
  columns = pass_shared(right, left, edit all, relations, edit budget)
  proof sharing_saves(
    bulk_of(left),
    bulk_of(right),
    left_shared,
    bulk_of(rows),
    all.bulk(),
    bulk_of(columns),
  )
  spec shared = all
  for i, row in rows {
    invariant every values: Values {
      if relations.allow(values) {
        all.holds(values)
          == (shared.holds(values) and (all_hold(rows[..i], values) or all_hold(columns, values)))
      }
    }

    invariant all.room == room
      and all.bulk().plus(bulk_of(rows[i..]).times(bulk_of(columns))).at_most(most)

    proof first_row_apart(rows[i..], bulk_of(columns))
    spec later_rows = bulk_of(rows[i + 1..]).times(bulk_of(columns))
    spec earlier = all
    for j, column in columns {
      invariant every values: Values {
        if relations.allow(values) {
          all.holds(values)
            == (earlier.holds(values)
              and (any_holds(row, values) or all_hold(columns[..j], values)))
        }
      }

      invariant if are_rising(left) and are_rising(right) { all.is_rising() }
      invariant all.room == room
        and all.bulk()
          .plus(later_rows)
          .plus(one_clause(row.size).times(bulk_of(columns[j..])))
          .at_most(most)

      proof first_column_apart(row.size, columns[j..])

      // A merge that cancels leaves nothing to sweep, so each is charged here.
      budget.spend(clause_cost + row.size + column.size)
      if merged(row, column) is some(clause) { all.add(clause, relations, edit budget) }
    }
  }

  all.finish(relations, edit budget)
}

// A clause that contains one from the other side is in the product as it is, and absorbs all of its
// own merges. This adds those to `all` and returns the rest, so that what two sides share is never
// multiplied out.
fn pass_shared(
  clauses: [Clause],
  others: [Clause],
  edit all: Conjunction,
  relations: Relations,
  edit budget: Budget,
) -> List<Clause> fails TooLarge {
  claim budget.bound == (old budget).bound
  claim if succeeds and (old all).is_rising() and are_rising(clauses) {
    all.is_rising() and are_rising(result)
  }

  spec most = (old all).bulk().plus(bulk_of(clauses))
  claim all.room == (old all).room
  spec fits = others.is_empty() or most.fits((old all).room)
  claim if fails TooLarge(failure) { may_stop_step(failure, fits, all.room, budget.bound) }
  claim if succeeds { bulk_of(result).at_most(bulk_of(clauses)) }
  claim if succeeds { all.bulk().plus(bulk_of(result)).at_most(most) }
  claim if others.is_empty() { all.bulk() == (old all).bulk() }
  claim if succeeds {
    every values: Values {
      if relations.allow(values) {
        passes_only_shared(clauses, others, result, old all, all, values)
      }
    }
  }

  var rest = List<Clause>()
  for at, clause in clauses {
    // The prover can find this one, but only by a long search.
    invariant every values: Values {
      if relations.allow(values) {
        passes_only_shared(clauses[..at], others, rest, old all, all, values)
      }
    }

    invariant all.bulk().plus(bulk_of(rest)).at_most((old all).bulk().plus(bulk_of(clauses[..at])))

    if has_subset(others, clause, clause.size, edit budget) {
      all.add(clause, relations, edit budget)
    } else {
      rest.push(clause)
    }
  }

  rest
}

pub spec fn Conjunction.bulk(self) -> Bulk { bulk_of(@clauses) }

pub spec fn Disjunction.bulk(self) -> Bulk { bulk_of(@clauses).times(one_clause(@pending.size)) }

pub spec fn Disjunction.has_none_pending(self) -> Bool { @pending.is_empty() }

pub spec fn Conjunction.is_rising(self) -> Bool { are_rising(@clauses) }

pub spec fn Disjunction.is_tidy(self) -> Bool { are_rising(@clauses) and none_absorbed(@clauses) }

pub spec fn Conjunction.holds(self, values: Values) -> Bool { all_hold(@clauses, values) }

pub spec fn Disjunction.holds(self, values: Values) -> Bool {
  all_hold(@clauses, values) or any_holds(@pending, values)
}

// Of `clauses`, those that aren't in `rest` were added between `before` and `after`, and follow
// from `others`.
spec fn passes_only_shared(
  clauses: [Clause],
  others: [Clause],
  rest: [Clause],
  before: Conjunction,
  after: Conjunction,
  values: Values,
) -> Bool {
  (after.holds(values) and all_hold(rest, values))
      == (before.holds(values) and all_hold(clauses, values))
    and (if after.holds(values) { before.holds(values) })
    and (if before.holds(values) and all_hold(others, values) { after.holds(values) })
}
