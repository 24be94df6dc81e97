// Rewrites the questions along a chain of facts, so that each literal only answers a few of them.
//
// Along a chain, each question has a camp that's inside the one before, and the literals at the far
// end answer them all. In the example in answers.stet, three questions have a camp that's long
// enough to matter. Each makes a *rivalry*, of that camp against the rest of its split:
//
//   p0 to p9  against  not p9
//   p0 to p8  against  not p8
//   p0 to p7  against  not p7
//
// Those make a *ladder*, which holds the camps' literals, or *allies*, and their *rivals*. An ally
// clashes with just the rivals on lower rungs:
//
//   Rung  Allies    Rivals
//   3     p0 to p7
//   2     p8        not p7
//   1     p9        not p8
//   0               not p9
//
// So one question can set the upper half's allies against the lower half's rivals, and then each
// half is treated alike. That gives three new splits:
//
//   p0 to p8  against  not p8, not p9
//   p9        against  not p9
//   p0 to p7  against  not p7
//
// The same literals clash, but p0 is in two of these, where it was in all three. With n rungs, each
// literal is in about log n at most.

import ./budget { Budget }
import ./clause { Code }
import ./limit { TooLarge, is_for_work }

// The literals that make each choice for one question. Those in different camps clash.
pub type Split = List<List<Code>>

// Each literal of the camp clashes with each of its rivals.
data Rivalry { camp: List<Code>, rivals: List<Code> }

// Shorter camps can't be nested deeply enough to matter.
const long_camp = 8

// One round is enough for a plain chain. The others are for what's left where chains cross.
const most_rounds = 8

// The work of putting a literal on a ladder, which takes a few lookups.
const ladder_cost = 8

// The work only depends on which splits there are, and not on their order.
pub fn with_fewer_answers(take splits: List<Split>, edit budget: Budget) -> List<Split>
    fails TooLarge {
  claim budget.bound == (old budget).bound
  claim if fails TooLarge(failure) { is_for_work(failure, budget.bound) }
  claim if succeeds {
    every a: Code {
      every b: Code { set_apart(result, a, b) == set_apart(old splits, a, b) }
    }
  }

  var done = List<Split>(), waiting = List<Rivalry>()
  for at, split in take splits {
    invariant every a: Code {
      every b: Code {
        (set_apart(done, a, b) or are_rivals(waiting, a, b)) == set_apart((old splits)[..at], a, b)
      }
    }

    rest = without_long_camps(split, edit waiting)
    if rest.size > 1 { done.push(rest) }
  }

  for _ in 0..most_rounds {
    invariant every a: Code {
      every b: Code {
        (set_apart(done, a, b) or are_rivals(waiting, a, b)) == set_apart(old splits, a, b)
      }
    }

    budget.spend(ladder_cost * waiting.sum(rivalry => rivalry.camp.size + rivalry.rivals.size))
    groups = grouped(waiting.take())
    for at, group in groups {
      invariant every a: Code {
        every b: Code {
          (set_apart(done, a, b)
              or are_rivals(waiting, a, b)
              or any later in groups[at..] { are_rivals(later, a, b) })
            == set_apart(old splits, a, b)
        }
      }

      add_group(group, edit done, edit waiting)
    }
  }

  add_unchanged(waiting, edit done)
  done
}

// Sets each long camp against all that remain. A camp that's only a small share of its list stays,
// or the list would be taken in pairs.
fn without_long_camps(take camps: Split, edit rivalries: List<Rivalry>) -> Split {
  claim every a: Code {
    every b: Code {
      (are_split(result, a, b) or are_rivals(rivalries, a, b))
        == (are_split(old camps, a, b) or are_rivals(old rivalries, a, b))
    }
  }

  while camps.size > 1 and camps.find_max_by(camp => camp.size) is some(at) {
    invariant every a: Code {
      every b: Code {
        (are_split(camps, a, b) or are_rivals(rivalries, a, b))
          == (are_split(old camps, a, b) or are_rivals(old rivalries, a, b))
      }
    }

    decreases camps.size

    if camps[at].size < max(long_camp, camps.sum(camp => camp.size) / 4) { break }
    camp = camps.remove(at)
    rivalries.push(Rivalry { camp, rivals: camps.flatten() })
  }

  camps
}

// Gathers the camps that share a literal, since those are likely to be nested. Each joins the
// largest group that it can, and each group is in order of size.
fn grouped(take rivalries: List<Rivalry>) -> List<List<Rivalry>> {
  claim every a: Code {
    every b: Code {
      (any group in result { are_rivals(group, a, b) }) == are_rivals(old rivalries, a, b)
    }
  }

  rivalries.sort_by(rivalry => (rivalry.camp.size, rivalry.camp[..], rivalry.rivals[..]))
  var groups = Map<Code, List<Rivalry>>()
  spec sorted = rivalries
  for at, rivalry in take rivalries {
    invariant every a: Code {
      every b: Code {
        (any _, group in groups { are_rivals(group, a, b) }) == are_rivals(sorted[..at], a, b)
      }
    }

    // Camps that slide along a chain keep their middle literal for longer than one at an end.
    camp = rivalry.camp
    known = camp.filter(code => groups.has(code))
    shared = known.max_by(code => groups[code].size) else camp[camp.size / 2]
    groups.get_or_insert(shared, []).push(rivalry)
  }

  groups.values()
}

// Makes a ladder of the group, and leaves what doesn't fit on that for the next round.
fn add_group(group: [Rivalry], edit done: List<Split>, edit waiting: List<Rivalry>) {
  claim every a: Code {
    every b: Code {
      (set_apart(done, a, b) or are_rivals(waiting, a, b))
        == (set_apart(old done, a, b) or are_rivals(old waiting, a, b) or are_rivals(group, a, b))
    }
  }

  var ladder = Ladder {}, left_over = List<Rivalry>()
  for at, rivalry in reverse group {
    invariant ladder.is_valid()
    invariant every a: Code {
      every b: Code {
        (ladder.is_above(a, b) or ladder.is_above(b, a) or are_rivals(left_over, a, b))
          == are_rivals(group[at..], a, b)
      }
    }

    camp = ladder.add_rung(rivalry)
    if not camp.is_empty() { left_over.push(Rivalry { camp, rivals: rivalry.rivals }) }
  }

  // What's left over has to be paid for again, and brings more questions. So a ladder is only kept
  // if it takes a quarter of the camps' literals. Then each round has at most three quarters as
  // many as the one before, and camps that weren't nested after all are only tried once.
  if 4 * length_of(left_over) > 3 * length_of(group) { return add_unchanged(group, edit done) }

  add_halves(ladder.allies.into_list(), ladder.rivals.into_list(), 0, ladder.height + 1, edit done)
  waiting.append(left_over)
}

fn length_of(rivalries: [Rivalry]) -> Int { rivalries.sum(rivalry => rivalry.camp.size) }

fn add_unchanged(rivalries: [Rivalry], edit done: List<Split>) {
  claim every a: Code {
    every b: Code {
      set_apart(done, a, b) == (set_apart(old done, a, b) or are_rivals(rivalries, a, b))
    }
  }

  for rivalry in rivalries { add_pair(rivalry.camp, rivalry.rivals, edit done) }
}

fn add_pair(take camp: List<Code>, take rivals: List<Code>, edit done: List<Split>) {
  claim every a: Code {
    every b: Code {
      set_apart(done, a, b) == (set_apart(old done, a, b) or are_across(old camp, old rivals, a, b))
    }
  }

  if not (camp.is_empty() or rivals.is_empty()) { done.push([camp, rivals]) }
}

// An ally's rung is how many camps in a row it was in, and a rival's is how many came before its
// first. So an ally clashes with the rivals that are below it.
type Ladder { height: Size = 0, allies: Map<Code, Size> = Map(), rivals: Map<Code, Size> = Map() }

// Returns the part of the camp that doesn't fit, since it wasn't in every camp so far.
fn Ladder.add_rung(edit self, rivalry: Rivalry) -> List<Code> {
  claim if (old self).is_valid() { @is_valid() }
  claim if (old self).is_valid() {
    every a: Code {
      every b: Code {
        (@is_above(a, b) or (result.has(a) and rivalry.rivals.has(b)))
          == ((old self).is_above(a, b) or (rivalry.camp.has(a) and rivalry.rivals.has(b)))
      }
    }
  }

  for at, code in rivalry.rivals {
    invariant every b: Code {
      @rivals.get(b)
        == if (old @rivals).has(b) or not rivalry.rivals[..at].has(b) {
          (old @rivals).get(b)
        } else {
          @height
        }
    }

    _ = @rivals.get_or_insert(code, @height)
  }

  var left_out = List<Code>()
  for at, code in rivalry.camp {
    invariant every a: Code {
      spec is_done = rivalry.camp[..at].has(a)
      spec fits = ((old @allies).get(a) else 0) >= @height
      left_out.has(a) == (is_done and not fits)
        and if is_done and fits {
          @allies.get(a) is some(rung) and rung == @height + 1
        } else {
          @allies.get(a) == (old @allies).get(a)
        }
    }

    if (@allies.get(code) else 0) >= @height {
      @allies[code] = @height + 1
    } else {
      left_out.push(code)
    }
  }

  @height += 1
  left_out
}

// Sets each ally against the rivals that are below it, where all of their rungs are in from..to.
fn add_halves(
  allies: [(Code, Size)],
  rivals: [(Code, Size)],
  from: Size,
  to: Size,
  edit done: List<Split>,
) {
  decreases to - from
  claim if are_within(allies, from, to) and are_within(rivals, from, to) {
    every a: Code {
      every b: Code {
        set_apart(done, a, b)
          == (set_apart(old done, a, b)
            or is_higher(allies, rivals, a, b)
            or is_higher(allies, rivals, b, a))
      }
    }
  }

  if to - from <= 1 or allies.is_empty() or rivals.is_empty() { return }

  middle = (from + to) / 2
  (low_allies, high_allies) = cut_at(allies, middle)
  (low_rivals, high_rivals) = cut_at(rivals, middle)
  add_pair(high_allies.map(ally => ally.0), low_rivals.map(rival => rival.0), edit done)
  add_halves(low_allies, low_rivals, from, middle, edit done)
  add_halves(high_allies, high_rivals, middle, to, edit done)
}

fn cut_at(places: [(Code, Size)], rung: Size) -> (List<(Code, Size)>, List<(Code, Size)>) {
  (places.filter(place => place.1 < rung), places.filter(place => place.1 >= rung))
}

// Whether they're in different camps.
pub spec fn are_split(camps: [List<Code>], a: Code, b: Code) -> Bool {
  opaque
  any i in 0..camps.size {
    any j in 0..camps.size { i != j and camps[i].has(a) and camps[j].has(b) }
  }
}

// Whether one of the questions makes them clash.
pub spec fn set_apart(splits: [Split], a: Code, b: Code) -> Bool {
  any camps in splits { are_split(camps, a, b) }
}

spec fn are_across(camp: [Code], rivals: [Code], a: Code, b: Code) -> Bool {
  (camp.has(a) and rivals.has(b)) or (camp.has(b) and rivals.has(a))
}

spec fn are_rivals(rivalries: [Rivalry], a: Code, b: Code) -> Bool {
  any rivalry in rivalries { are_across(rivalry.camp, rivalry.rivals, a, b) }
}

spec fn Ladder.is_valid(self) -> Bool {
  (every _, rung in @allies { rung <= @height }) and every _, rung in @rivals { rung < @height }
}

spec fn Ladder.is_above(self, ally: Code, rival: Code) -> Bool {
  @allies.get(ally) is some(high) and @rivals.get(rival) is some(low) and low < high
}

spec fn is_higher(allies: [(Code, Size)], rivals: [(Code, Size)], a: Code, b: Code) -> Bool {
  any ally in allies {
    any rival in rivals { ally.0 == a and rival.0 == b and rival.1 < ally.1 }
  }
}

spec fn are_within(places: [(Code, Size)], from: Int, to: Int) -> Bool {
  every place in places { from <= place.1 < to }
}
