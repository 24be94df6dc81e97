// Filters of ranges that can be drawn in any length, for test/growth.sh to count the work of
// rewriting them. Each function that it calls says whether the form was right.
import normalforms { Fact, Facts, Formula, to_cnf, to_dnf }
import random

type Day = before(Int) | from(Int) | on(Int) | room(Int)
type Filter = Formula<Day>

// What the facts speak of: just "before", both "before" and "from", or single days as well.
type Scale = one_chain | two_chains | with_days

fn Scale.facts(self, days: Size, edit rng: random.Rng) -> Facts<Day> {
  var stated = List<Fact<Day>>()
  for day in 0..days {
    stated.push(:implies(:before(day), :before(day + 1)))
    if self is :one_chain { continue }
    stated.push(:implies(:from(day + 1), :from(day)))
    stated.push(:at_most_one([:before(day), :from(day)]))
    if self is :with_days {
      stated.push(:at_most_one([:before(day), :on(day), :from(day + 1)]))
    }
  }

  rng.shuffle(edit stated)
  Facts.new(stated)
}

// The days from `first` up to `end`, written in any way that the facts speak of.
fn Scale.range(self, first: Int, end: Int, edit rng: random.Rng) -> List<Filter> {
  if self is :with_days and rng.below(3) == 0 { return [:condition(:on(first))] }
  if self is :one_chain or rng.below(2) == 0 {
    [:negation(:condition(:before(first))), :condition(:before(end))]
  } else {
    [:condition(:from(first)), :negation(:condition(:from(end)))]
  }
}

// Bands along one chain, in any order. Band n is around the day 8n + 2, and overlaps no other.
fn any_band(count: Size, edit rng: random.Rng) -> Filter {
  var bands = List.filled_by(count, n => {
    Filter.all_of(Scale.one_chain.range(8 * n + rng.below(3), 8 * n + 3 + rng.below(3), edit rng))
  })

  rng.shuffle(edit bands)
  :any_of(bands)
}

// There's a gap on either side of each band.
fn finds_gaps(seed: u64, count: Size) -> Bool {
  var rng = random.new(seed)
  (filter, facts) = (any_band(count, edit rng), Scale.one_chain.facts(8 * count, edit rng))
  to_cnf(filter, facts: facts).clauses.size == count + 1
}

// Two chains cross at every link, as when the sale price is under each threshold that the list
// price is. Each band starts on one and ends on the other.
fn finds_gaps_across(count: Size) -> Bool {
  facts = Facts.new(List
    .filled_by(2 * count, n => n + 1)
    .flat_map(n => [Fact.implies(n, n + 1), Fact.implies(-n, -n - 1), Fact.implies(n, -n)]))
  filter = Formula<Int>.any_of(List.filled_by(count, n => {
    Formula<Int>.all_of([:negation(:condition(-2 * n - 1)), :condition(2 * n + 2)])
  }))

  to_cnf(filter, facts: facts).clauses.size == count + 1
}

expect finds_gaps_across(20)

// Each band of one list overlaps just one of the other.
fn finds_overlaps(seed: u64, count: Size) -> Bool {
  var rng = random.new(seed)
  filter: Filter = :all_of([any_band(count, edit rng), any_band(count, edit rng)])
  to_dnf(filter, facts: Scale.one_chain.facts(8 * count, edit rng)).terms.size == count
}

// Each booking has its own room, so the facts leave the form as it is.
fn keeps_bookings(scale: Scale, seed: u64, days: Size) -> Bool {
  var rng = random.new(seed)
  filter: Filter = :any_of(List.filled_by(4 * days, n => {
    first = rng.below(days)
    Filter.all_of(
      scale.range(first, first + 1 + rng.below(7), edit rng) + [Filter.condition(:room(n))]
    )
  }))

  to_dnf(filter, facts: scale.facts(days + 8, edit rng)) == to_dnf(filter)
}

test "bands have their gaps and overlaps, in any order" (seed: u64) {
  expect finds_gaps(seed, 12) and finds_overlaps(seed, 12)
}

test "bookings stay as they are" (scale: Scale, seed: u64) {
  expect keeps_bookings(scale, seed, 20)
}
