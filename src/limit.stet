// How large a form may get, how much work it may take, and the failures for passing those.

// The terms of an or of ands count as its clauses, and a literal counts each time that it's
// written. `work` bounds the work of expanding, in units of about one literal that's merged, sorted
// or searched for. README.md recommends a bound for strangers' formulas. None of these counts the
// size of a condition, which a form copies for each literal.
pub data Limit { clauses: Size = 10_000, literals: Size = 1_000_000, work: Size? = none }

// Each case holds the number that would have been passed. The first two are of a whole form. The
// others say that an expansion was given up, and nothing about the size of its form.
pub type TooLarge =
  | too_many_clauses(Size)
  | too_many_literals(Size)
  | too_many_clauses_in_step(Size)
  | too_many_literals_in_step(Size)
  | too_much_work(Size)

// This is only for clauses that are sure to be in the form. Later ones may absorb those of a step.
internal fn Limit.check(self, clauses: Int, literals: Int) fails TooLarge {
  if clauses > @clauses { fail :too_many_clauses(@clauses) }
  if literals > @literals { fail :too_many_literals(@literals) }
}

internal fn Limit.check_step(self, clauses: Int, literals: Int) fails TooLarge {
  if clauses > @clauses { fail :too_many_clauses_in_step(@clauses) }
  if literals > @literals { fail :too_many_literals_in_step(@literals) }
}

// How large each step of an expansion may be. A part can be larger than the whole, so a small limit
// still gets the default one's room.
pub fn room_under(limit: Limit) -> Limit {
  usual = Limit {}
  Limit {
    clauses: max(limit.clauses, usual.clauses),
    literals: max(limit.literals, usual.literals),
  }
}

// The limit that a form meets if it meets both.
pub fn tighter(a: Limit, b: Limit) -> Limit {
  work: Size? = if a.work is some(one) and b.work is some(other) {
    min(one, other)
  } else {
    a.work else b.work
  }

  Limit { clauses: min(a.clauses, b.clauses), literals: min(a.literals, b.literals), work }
}

TooLarge is Shown {
  fn text(self) -> Text {
    match self {
      :too_many_clauses(most) =>
        "the form would pass the limit of {most.with_noun("clause", "clauses")}"
      :too_many_literals(most) =>
        "the form would pass the limit of {most.with_noun("literal", "literals")}"
      :too_many_clauses_in_step(most) =>
        "a step on the way would pass {most.with_noun("clause", "clauses")}"
      :too_many_literals_in_step(most) =>
        "a step on the way would pass {most.with_noun("literal", "literals")}"
      :too_much_work(most) =>
        "expanding would pass the bound of {most.with_noun("unit", "units")} of work"
    }
  }
}

// Whether there's a bound on work, and the failure names it.
pub spec fn is_for_work(failure: TooLarge, bound: Size?) -> Bool {
  failure is :too_much_work(most) and bound == most
}

// Whether a step may fail like this: for work, or for its room unless it's known to fit. It may
// never blame the form.
pub spec fn may_stop_step(failure: TooLarge, fits: Bool, room: Limit, bound: Size?) -> Bool {
  match failure {
    :too_many_clauses(_) | :too_many_literals(_) => false
    :too_many_clauses_in_step(most) => not fits and most == room.clauses
    :too_many_literals_in_step(most) => not fits and most == room.literals
    :too_much_work(most) => bound == most
  }
}

// Whether the failure holds the number that README.md says it does.
pub spec fn has_right_number(failure: TooLarge, limit: Limit) -> Bool {
  match failure {
    :too_many_clauses(most) => most == limit.clauses
    :too_many_literals(most) => most == limit.literals
    :too_many_clauses_in_step(most) => most == max(limit.clauses, 10_000)
    :too_many_literals_in_step(most) => most == max(limit.literals, 1_000_000)
    :too_much_work(most) => limit.work == most
  }
}
