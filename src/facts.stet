// What a user has said about how their conditions are related.

import ./formula { Assignment, is_given_by }

// The first condition implies the second, or at most one of the list holds. It may be that none
// does, and a condition that's listed twice only counts once.
pub type Fact<T: Owned> = implies(T, T) | at_most_one(List<T>)

// Make this once, and pass it to any number of rewrites.
pub type Facts<T: Owned + Key> { stated: List<Fact<T>> }

pub fn Facts.new<T: Owned + Copy + Key>(take stated: List<Fact<T>>) -> Facts<T> {
  claim every under: Assignment<T> {
    result.allow(under) == every fact in old stated { fact.holds(under) }
  }

  Facts { stated }
}

// Says whether an assignment keeps every fact, given a way to test each condition.
pub fn Facts.is_possible(self, is_true: fn(T) -> Bool) -> Bool {
  claim every under: Assignment<T> {
    if is_given_by(under, is_true) { result == @allow(under) }
  }

  @stated.all(fact => is_kept(fact, is_true))
}

fn is_kept<T: Owned + Key>(fact: Fact<T>, is_true: fn(T) -> Bool) -> Bool {
  claim every under: Assignment<T> {
    if is_given_by(under, is_true) { result == fact.holds(under) }
  }

  match fact {
    :implies(premise, conclusion) => not is_true(premise) or is_true(conclusion)
    :at_most_one(members) => {
      first = members.find_where(is_true) else return true
      members.all(member => member == members[first] or not is_true(member))
    }
  }
}

pub spec fn Fact.holds(self, under: Assignment<T>) -> Bool {
  match self {
    :implies(premise, conclusion) => if under.has(premise) { under.has(conclusion) }
    :at_most_one(members) => every a in members {
      every b in members {
        if under.has(a) and under.has(b) { identical(a, b) }
      }
    }
  }
}

// Whether the assignment is possible.
pub spec fn Facts.allow(self, under: Assignment<T>) -> Bool {
  every fact in @stated { fact.holds(under) }
}
