// Rewrites the questions along a chain of facts, so that each literal only answers a few of them.
//
// Along a chain, each question has a side that's inside the one before, and the literals at the far
// end answer them all. Such questions make a *ladder*, where whether two literals clash only
// depends on which of them is on the higher step. Asking which half of the ladder each is in, and
// then which half of that, settles this for n steps with at most log n answers from each literal.

import ./budget { Budget }
import ./clause { Code }
import ./limit { TooLarge, is_for_work }

// The literals that make each choice for one question. Those on different sides clash.
pub type Split = List<List<Code>>

// Each literal of the side clashes with each of its rivals.
data Rivalry { side: List<Code>, rivals: List<Code> }

// Shorter sides can't be nested deeply enough to matter.
const long_side = 8

// One round is enough for a plain chain. The others are for what's left where chains cross.
const most_rounds = 8

// The work of putting a literal on a ladder, which takes a few lookups.
const ladder_cost = 8

// The work only depends on which splits there are, and not on their order.
pub fn with_fewer_answers(take splits: List<Split>, edit budget: Budget) -> List<Split>
    fails TooLarge {
  claim budget.bound == (old budget).bound
  claim if fails TooLarge(failure) { is_for_work(failure, budget.bound) }
  claim if succeeds {
    every a: Code {
      every b: Code { set_apart(result, a, b) == set_apart(old splits, a, b) }
    }
  }

  var done = List<Split>(), waiting = List<Rivalry>()
  for at, split in take splits {
    invariant every a: Code {
      every b: Code {
        (set_apart(done, a, b) or are_rivals(waiting, a, b)) == set_apart((old splits)[..at], a, b)
      }
    }

    rest = without_long_sides(split, edit waiting)
    if rest.size > 1 { done.push(rest) }
  }

  for _ in 0..most_rounds {
    invariant every a: Code {
      every b: Code {
        (set_apart(done, a, b) or are_rivals(waiting, a, b)) == set_apart(old splits, a, b)
      }
    }

    budget.spend(ladder_cost * waiting.sum(rivalry => rivalry.side.size + rivalry.rivals.size))
    groups = grouped(waiting.take())
    for at, group in groups {
      invariant every a: Code {
        every b: Code {
          (set_apart(done, a, b)
              or are_rivals(waiting, a, b)
              or any later in groups[at..] { are_rivals(later, a, b) })
            == set_apart(old splits, a, b)
        }
      }

      add_group(group, edit done, edit waiting)
    }
  }

  add_unchanged(waiting, edit done)
  done
}

// Sets each long side against all that remain. A side that's only a small share of its list stays,
// or the list would be taken in pairs.
fn without_long_sides(take sides: Split, edit rivalries: List<Rivalry>) -> Split {
  claim every a: Code {
    every b: Code {
      (are_split(result, a, b) or are_rivals(rivalries, a, b))
        == (are_split(old sides, a, b) or are_rivals(old rivalries, a, b))
    }
  }

  while sides.size > 1 and sides.find_max_by(side => side.size) is some(at) {
    invariant every a: Code {
      every b: Code {
        (are_split(sides, a, b) or are_rivals(rivalries, a, b))
          == (are_split(old sides, a, b) or are_rivals(old rivalries, a, b))
      }
    }

    decreases sides.size

    if sides[at].size < max(long_side, sides.sum(side => side.size) / 4) { break }
    side = sides.remove(at)
    rivalries.push(Rivalry { side, rivals: sides.flatten() })
  }

  sides
}

// Gathers the sides that share a literal, since those are likely to be nested. Each joins the
// largest group that it can, and each group is in order of size.
fn grouped(take rivalries: List<Rivalry>) -> List<List<Rivalry>> {
  claim every a: Code {
    every b: Code {
      (any group in result { are_rivals(group, a, b) }) == are_rivals(old rivalries, a, b)
    }
  }

  rivalries.sort_by(rivalry => (rivalry.side.size, rivalry.side[..], rivalry.rivals[..]))
  var groups = Map<Code, List<Rivalry>>()
  spec sorted = rivalries
  for at, rivalry in take rivalries {
    invariant every a: Code {
      every b: Code {
        (any _, group in groups { are_rivals(group, a, b) }) == are_rivals(sorted[..at], a, b)
      }
    }

    // Sides that slide along a chain keep their middle literal for longer than one at an end.
    side = rivalry.side
    known = side.filter(code => groups.has(code))
    shared = known.max_by(code => groups[code].size) else side[side.size / 2]
    groups.get_or_insert(shared, []).push(rivalry)
  }

  groups.values()
}

// Makes a ladder of the group, and leaves what doesn't fit on that for the next round. If that's
// most of it, the sides weren't nested after all.
fn add_group(group: [Rivalry], edit done: List<Split>, edit waiting: List<Rivalry>) {
  claim every a: Code {
    every b: Code {
      (set_apart(done, a, b) or are_rivals(waiting, a, b))
        == (set_apart(old done, a, b) or are_rivals(old waiting, a, b) or are_rivals(group, a, b))
    }
  }

  var ladder = Ladder {}, left_over = List<Rivalry>()
  for at, rivalry in reverse group {
    invariant ladder.is_valid()
    invariant every a: Code {
      every b: Code {
        (ladder.is_above(a, b) or ladder.is_above(b, a) or are_rivals(left_over, a, b))
          == are_rivals(group[at..], a, b)
      }
    }

    side = ladder.add_step(rivalry)
    if not side.is_empty() { left_over.push(Rivalry { side, rivals: rivalry.rivals }) }
  }

  if 4 * length_of(left_over) > 3 * length_of(group) { return add_unchanged(group, edit done) }

  add_halves(ladder.members.into_list(), ladder.rivals.into_list(), 0, ladder.height + 1, edit done)
  waiting.append(left_over)
}

fn length_of(rivalries: [Rivalry]) -> Int { rivalries.sum(rivalry => rivalry.side.size) }

fn add_unchanged(rivalries: [Rivalry], edit done: List<Split>) {
  claim every a: Code {
    every b: Code {
      set_apart(done, a, b) == (set_apart(old done, a, b) or are_rivals(rivalries, a, b))
    }
  }

  for rivalry in rivalries { add_pair(rivalry.side, rivalry.rivals, edit done) }
}

fn add_pair(take side: List<Code>, take rivals: List<Code>, edit done: List<Split>) {
  claim every a: Code {
    every b: Code {
      set_apart(done, a, b) == (set_apart(old done, a, b) or are_across(old side, old rivals, a, b))
    }
  }

  if not (side.is_empty() or rivals.is_empty()) { done.push([side, rivals]) }
}

// A member's step is how many sides in a row it was in, and a rival's is how many came before its
// first. So a member clashes with the rivals that are below it.
type Ladder { height: Size = 0, members: Map<Code, Size> = Map(), rivals: Map<Code, Size> = Map() }

// Returns the part of the side that doesn't fit, since it wasn't in every side so far.
fn Ladder.add_step(edit self, rivalry: Rivalry) -> List<Code> {
  claim if (old self).is_valid() { @is_valid() }
  claim if (old self).is_valid() {
    every a: Code {
      every b: Code {
        (@is_above(a, b) or (result.has(a) and rivalry.rivals.has(b)))
          == ((old self).is_above(a, b) or (rivalry.side.has(a) and rivalry.rivals.has(b)))
      }
    }
  }

  for at, code in rivalry.rivals {
    invariant every b: Code {
      @rivals.get(b)
        == if (old @rivals).has(b) or not rivalry.rivals[..at].has(b) {
          (old @rivals).get(b)
        } else {
          @height
        }
    }

    _ = @rivals.get_or_insert(code, @height)
  }

  var left_out = List<Code>()
  for at, code in rivalry.side {
    invariant every a: Code {
      spec is_done = rivalry.side[..at].has(a)
      spec fits = ((old @members).get(a) else 0) >= @height
      left_out.has(a) == (is_done and not fits)
        and if is_done and fits {
          @members.get(a) is some(step) and step == @height + 1
        } else {
          @members.get(a) == (old @members).get(a)
        }
    }

    if (@members.get(code) else 0) >= @height {
      @members[code] = @height + 1
    } else {
      left_out.push(code)
    }
  }

  @height += 1
  left_out
}

// Sets each member against the rivals that are below it, where all of their steps are in from..to.
fn add_halves(
  members: [(Code, Size)],
  rivals: [(Code, Size)],
  from: Size,
  to: Size,
  edit done: List<Split>,
) {
  decreases to - from
  claim if are_within(members, from, to) and are_within(rivals, from, to) {
    every a: Code {
      every b: Code {
        set_apart(done, a, b)
          == (set_apart(old done, a, b)
            or is_higher(members, rivals, a, b)
            or is_higher(members, rivals, b, a))
      }
    }
  }

  if to - from <= 1 or members.is_empty() or rivals.is_empty() { return }

  middle = (from + to) / 2
  (low_members, high_members) = cut_at(members, middle)
  (low_rivals, high_rivals) = cut_at(rivals, middle)
  add_pair(high_members.map(member => member.0), low_rivals.map(rival => rival.0), edit done)
  add_halves(low_members, low_rivals, from, middle, edit done)
  add_halves(high_members, high_rivals, middle, to, edit done)
}

fn cut_at(places: [(Code, Size)], step: Size) -> (List<(Code, Size)>, List<(Code, Size)>) {
  (places.filter(place => place.1 < step), places.filter(place => place.1 >= step))
}

// Whether they're on different sides.
pub spec fn are_split(sides: [List<Code>], a: Code, b: Code) -> Bool {
  opaque
  any i in 0..sides.size {
    any j in 0..sides.size { i != j and sides[i].has(a) and sides[j].has(b) }
  }
}

// Whether one of the questions makes them clash.
pub spec fn set_apart(splits: [Split], a: Code, b: Code) -> Bool {
  any sides in splits { are_split(sides, a, b) }
}

spec fn are_across(side: [Code], rivals: [Code], a: Code, b: Code) -> Bool {
  (side.has(a) and rivals.has(b)) or (side.has(b) and rivals.has(a))
}

spec fn are_rivals(rivalries: [Rivalry], a: Code, b: Code) -> Bool {
  any rivalry in rivalries { are_across(rivalry.side, rivalry.rivals, a, b) }
}

spec fn Ladder.is_valid(self) -> Bool {
  (every _, step in @members { step <= @height }) and every _, step in @rivals { step < @height }
}

spec fn Ladder.is_above(self, member: Code, rival: Code) -> Bool {
  @members.get(member) is some(high) and @rivals.get(rival) is some(low) and low < high
}

spec fn is_higher(members: [(Code, Size)], rivals: [(Code, Size)], a: Code, b: Code) -> Bool {
  any member in members {
    any rival in rivals { member.0 == a and rival.0 == b and rival.1 < member.1 }
  }
}

spec fn are_within(places: [(Code, Size)], from: Int, to: Int) -> Bool {
  every place in places { from <= place.1 < to }
}
