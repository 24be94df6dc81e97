// Shows that no step of an expansion is larger than the prediction for the whole.

part of expand

// Bounds on the clauses of a circuit, and on those of its negation.
spec data Bulks { positive: Bulk, negative: Bulk }

spec fn bulks_of<T: Owned>(circuit: Circuit<T>) -> Bulks {
  Bulks { positive: full_bulk(circuit, false), negative: full_bulk(circuit, true) }
}

spec fn Bulks.and_also(self, other: Bulks) -> Bulks {
  Bulks { positive: @positive.plus(other.positive), negative: @negative.times(other.negative) }
}

spec fn Bulks.at_most(self, other: Bulks) -> Bool {
  @positive.at_most(other.positive) and @negative.at_most(other.negative)
}

spec fn Bulks.fit(self, wanted: Wanted, room: Limit) -> Bool {
  (if wanted.positive { @positive.fits(room) }) and (if wanted.negative { @negative.fits(room) })
}

spec fn Sides.are_at_most(self, most: Bulks, wanted: Wanted) -> Bool {
  (if wanted.positive { bulk_of(@positive).at_most(most.positive) })
    and (if wanted.negative { bulk_of(@negative).at_most(most.negative) })
}

// A side that isn't wanted stays as it started, so it always has room.
spec fn SidesOfAnd.are_at_most(self, most: Bulks) -> Bool {
  @positive.bulk().at_most(if @wanted.positive { most.positive } else { no_parts().positive })
    and if @wanted.negative {
      @negative.bulk().at_most(most.negative)
    } else {
      @negative.has_none_pending()
    }
}

spec fn SidesOfAnd.has(self, room: Limit) -> Bool {
  @positive.room == room and @negative.room == room
}

spec fn xor_bulk(a: Sides, b: [Clause], not_b: [Clause]) -> Bulk {
  bulk_of(a.positive).times(bulk_of(b)).plus(bulk_of(a.negative).times(bulk_of(not_b)))
}

spec fn no_parts() -> Bulks {
  Bulks { positive: Bulk { clauses: 0, literals: 0 }, negative: one_clause(0) }
}

// The and of just those parts that are literals.
spec fn literal_bulks<T: Owned>(parts: [Circuit<T>]) -> Bulks {
  count = parts.count(part => is_literal(part))
  Bulks { positive: Bulk { clauses: count, literals: count }, negative: one_clause(count) }
}

spec fn first_bulks<T: Owned>(parts: [Circuit<T>], count: Int) -> Bulks {
  Bulks {
    positive: first_parts_bulk(parts, count, false),
    negative: first_parts_bulk(parts, count, true),
  }
}

// The and of the parts before `at`, and of the literals among the rest.
spec fn bulks_so_far<T: Owned>(parts: [Circuit<T>], at: Int) -> Bulks {
  opaque

  require 0 <= at <= parts.size

  first_bulks(parts, at).and_also(literal_bulks(parts[at..]))
}

proof fn literals_come_first<T: Owned>(parts: [Circuit<T>]) {
  claim bulks_so_far(parts, 0) == literal_bulks(parts)
  claim bulks_so_far(parts, parts.size) == first_bulks(parts, parts.size)
}

proof fn takes_part<T: Owned>(parts: [Circuit<T>], at: Int) {
  require 0 <= at < parts.size

  spec before = bulks_so_far(parts, at)
  claim bulks_so_far(parts, at + 1)
    == if is_literal(parts[at]) { before } else { before.and_also(bulks_of(parts[at])) }

  prove parts[at..].count(part => is_literal(part))
    == Int(is_literal(parts[at])) + parts[at + 1..].count(part => is_literal(part))
  prove first_bulks(parts, at + 1) == first_bulks(parts, at).and_also(bulks_of(parts[at]))
  times_regroups(
    first_parts_bulk(parts, at, true),
    full_bulk(parts[at], true),
    literal_bulks(parts[at + 1..]).negative,
  )
}

proof fn times_regroups(a: Bulk, b: Bulk, c: Bulk) {
  claim a.times(b).times(c) == a.times(b.times(c)) and a.times(b).times(c) == a.times(c).times(b)
}

// Without constants, each part can only add to the whole.
proof fn only_grows<T: Owned>(parts: [Circuit<T>], at: Int) {
  require 0 <= at <= parts.size, every part in parts { is_simplified(part) }
  decreases parts.size - at
  claim bulks_so_far(parts, at).at_most(first_bulks(parts, parts.size))

  if at < parts.size {
    only_grows(parts, at + 1)
    takes_part(parts, at)
    has_clauses(parts[at])
    times_covers_both(bulks_so_far(parts, at).negative, full_bulk(parts[at], true))
  }
}

proof fn never_empty<T: Owned>(parts: [Circuit<T>], at: Int) {
  require 0 <= at <= parts.size, every part in parts { is_simplified(part) }
  decreases at
  claim bulks_so_far(parts, at).negative.clauses >= 1

  if at > 0 {
    never_empty(parts, at - 1)
    has_clauses(parts[at - 1])
  }
}

proof fn literal_step<T: Owned>(parts: [Circuit<T>], at: Int) {
  require 0 <= at < parts.size

  spec before = literal_bulks(parts[..at])
  spec after = literal_bulks(parts[..at + 1])
  claim after == if is_literal(parts[at]) { before.and_also(bulks_of(parts[at])) } else { before }
  claim before.at_most(after) and if is_literal(parts[at]) { bulks_of(parts[at]).at_most(after) }
  claim if every part in parts { is_simplified(part) } {
    after.at_most(first_bulks(parts, parts.size))
  }

  literals_come_first(parts)
  if every part in parts { is_simplified(part) } { only_grows(parts, 0) }
}

proof fn other_step<T: Owned>(parts: [Circuit<T>], at: Int) {
  require 0 <= at < parts.size

  spec before = bulks_so_far(parts, at)
  spec after = bulks_so_far(parts, at + 1)
  spec whole = first_bulks(parts, parts.size)
  claim after == if is_literal(parts[at]) { before } else { before.and_also(bulks_of(parts[at])) }
  claim if not is_literal(parts[at]) and every part in parts { is_simplified(part) } {
    before.at_most(whole) and after.at_most(whole) and bulks_of(parts[at]).at_most(whole)
  }

  takes_part(parts, at)
  if every part in parts { is_simplified(part) } {
    only_grows(parts, at + 1)
    never_empty(parts, at)
  }
}

// Either side of an exclusive-or is at least as large as both sides of both of its parts.
proof fn xor_covers_parts<T: Owned>(
  left: Circuit<T>,
  right: Circuit<T>,
  wanted: Wanted,
  room: Limit,
) {
  require is_simplified(left), is_simplified(right), wanted.positive or wanted.negative
  require bulks_of(Circuit<T>.xor(left, right)).fit(wanted, room)
  claim bulks_of(left).fit(both, room) and bulks_of(right).fit(both, room)

  // A product is at least as large as one side if the other has a clause, and both do.
  has_clauses(left)
  has_clauses(right)
  times_covers_both(full_bulk(left, false), full_bulk(right, not wanted.positive))
  times_covers_both(full_bulk(left, true), full_bulk(right, wanted.positive))
}

proof fn xor_keeps_order<T: Owned>(a: Sides, b: Sides, left: Circuit<T>, right: Circuit<T>) {
  require a.are_at_most(bulks_of(left), both), b.are_at_most(bulks_of(right), both)

  spec whole = bulks_of(Circuit<T>.xor(left, right))
  claim xor_bulk(a, b.positive, b.negative).at_most(whole.positive)
  claim xor_bulk(a, b.negative, b.positive).at_most(whole.negative)
}
