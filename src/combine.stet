// Takes the and, or the or, of lists of clauses. Each list stands for the and of its clauses, and
// is sorted, with none absorbed. Every step fails if it would need more than its `room`.

import ./clause {
  Clause, Code, Values, all_hold, any_holds, are_rising, is_rising, none_absorbed, clause_of,
  has_subset, merged, without_absorbed,
}
import ./limit { Limit, TooLarge }

// Below this many literals, looking for absorbed clauses before the end isn't worth the time.
const first_sweep = 1 << 16

// Collects clauses. It drops the absorbed ones each time that it has doubled, so it never holds
// much more than twice its room.
pub type Conjunction {
  room: Limit,
  clauses: List<Clause> = [],
  literals: Int = 0,
  next_sweep: Int = first_sweep,
}
  claim are_rising(@clauses)

pub fn Conjunction.new(room: Limit) -> Conjunction {
  claim every values: Values { result.holds(values) }

  Conjunction { room }
}

pub fn Conjunction.add_all(edit self, take clauses: List<Clause>) fails TooLarge {
  proved require are_rising(clauses)
  claim if succeeds {
    every values: Values {
      @holds(values) == ((old self).holds(values) and all_hold(old clauses, values))
    }
  }

  @literals += clauses.sum(clause => clause.size)
  @clauses.append(clauses)
  if @literals > @next_sweep { @sweep() }
}

pub fn Conjunction.finish(take self) -> List<Clause> fails TooLarge {
  claim if succeeds { are_rising(result) and none_absorbed(result) }
  claim if succeeds {
    every values: Values { all_hold(result, values) == (old self).holds(values) }
  }

  @sweep()
  take @clauses
}

fn Conjunction.add(edit self, take clause: Clause) fails TooLarge {
  proved require is_rising(clause)
  claim if succeeds {
    every values: Values {
      @holds(values) == ((old self).holds(values) and any_holds(old clause, values))
    }
  }

  @literals += clause.size
  @clauses.push(clause)
  if @literals > @next_sweep { @sweep() }
}

fn Conjunction.sweep(edit self) fails TooLarge {
  claim none_absorbed(@clauses)
  claim if succeeds {
    every values: Values { @holds(values) == (old self).holds(values) }
  }

  @clauses = without_absorbed(replace(edit @clauses, []))
  @literals = @clauses.sum(clause => clause.size)
  @room.check(clauses: @clauses.size, literals: @literals)
  @next_sweep = max(2 * @literals, first_sweep)
}

// Multiplies lists of clauses together. Lists of just one clause are gathered in `pending` and
// multiplied in at once, or a long or of literals would take quadratic time.
pub type Disjunction { room: Limit, clauses: List<Clause> = [[]], pending: List<Code> = [] }
  claim are_rising(@clauses) and none_absorbed(@clauses)

pub fn Disjunction.new(room: Limit) -> Disjunction {
  claim every values: Values { not result.holds(values) }

  Disjunction { room }
}

pub fn Disjunction.add(edit self, clauses: [Clause]) fails TooLarge {
  proved require are_rising(clauses)
  claim if succeeds {
    every values: Values {
      @holds(values) == ((old self).holds(values) or all_hold(clauses, values))
    }
  }

  if clauses is [only] {
    @pending.extend(only)
  } else {
    @flush()
    @clauses = product(@clauses, clauses, @room)
  }
}

pub fn Disjunction.finish(take self) -> List<Clause> fails TooLarge {
  claim if succeeds { are_rising(result) and none_absorbed(result) }
  claim if succeeds {
    every values: Values { all_hold(result, values) == (old self).holds(values) }
  }

  @flush()
  take @clauses
}

fn Disjunction.flush(edit self) fails TooLarge {
  claim if succeeds {
    every values: Values { all_hold(@clauses, values) == (old self).holds(values) }
  }

  claim @pending.is_empty()

  if @pending.is_empty() { return }
  @clauses = match clause_of(replace(edit @pending, [])) {
    some(clause) => product(@clauses, [clause], @room)
    none => []
  }
}

// The or of two lists: each clause of one merged with each clause of the other.
pub fn product(left: [Clause], right: [Clause], room: Limit) -> List<Clause> fails TooLarge {
  proved require are_rising(left), are_rising(right)
  claim if succeeds { are_rising(result) and none_absorbed(result) }
  claim if succeeds {
    every values: Values {
      all_hold(result, values) == (all_hold(left, values) or all_hold(right, values))
    }
  }

  var all = Conjunction.new(room)
  rows = pass_shared(left, right, edit all)
  columns = pass_shared(right, left, edit all)
  spec shared = all
  for i, row in rows {
    invariant every values: Values {
      all.holds(values)
        == (shared.holds(values) and (all_hold(rows[..i], values) or all_hold(columns, values)))
    }

    spec earlier = all
    for j, column in columns {
      invariant every values: Values {
        all.holds(values)
          == (earlier.holds(values) and (any_holds(row, values) or all_hold(columns[..j], values)))
      }

      if merged(row, column) is some(clause) { all.add(clause) }
    }
  }

  all.finish()
}

// A clause that contains one from the other side is in the product as it is, and absorbs all of its
// own merges. This adds those to `all` and returns the rest, so that what two sides share is never
// multiplied out.
fn pass_shared(clauses: [Clause], others: [Clause], edit all: Conjunction) -> List<Clause>
    fails TooLarge {
  proved require are_rising(clauses)
  claim if succeeds { are_rising(result) }
  claim if succeeds {
    every values: Values { is_split(clauses, others, result, old all, all, values) }
  }

  var rest = List<Clause>()
  for clause in clauses {
    if has_subset(others, clause, clause.size) { all.add(clause) } else { rest.push(clause) }
  }

  rest
}

pub spec fn Conjunction.holds(self, values: Values) -> Bool { all_hold(@clauses, values) }

pub spec fn Disjunction.holds(self, values: Values) -> Bool {
  all_hold(@clauses, values) or any_holds(@pending, values)
}

// Of `clauses`, those that aren't in `rest` were added between `before` and `after`, and follow
// from `others`.
spec fn is_split(
  clauses: [Clause],
  others: [Clause],
  rest: [Clause],
  before: Conjunction,
  after: Conjunction,
  values: Values,
) -> Bool {
  (after.holds(values) and all_hold(rest, values))
      == (before.holds(values) and all_hold(clauses, values))
    and (if after.holds(values) { before.holds(values) })
    and (if before.holds(values) and all_hold(others, values) { after.holds(values) })
}
