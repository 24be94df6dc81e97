// Counts the work of an expansion, and stops it at the caller's bound.

import ./limit { TooLarge, is_for_work }

// A unit of work is about what it takes to handle one literal. Making a clause takes this many
// more.
pub const clause_cost = 8

// Other modules can't read what's left, so a bound can stop an expansion but never steer it.
pub type Budget { pub readonly bound: Size?, left: Size }

pub fn Budget.new(bound: Size?) -> Budget {
  claim result.bound == bound

  Budget { bound, left: bound else 0 }
}

pub fn Budget.spend(edit self, work: Size) fails TooLarge {
  claim @bound == old @bound
  claim if fails TooLarge(failure) { is_for_work(failure, @bound) }

  bound = @bound else return
  if work > @left { fail :too_much_work(bound) }
  @left -= work
}
