// Carries what's proved of numbered clauses over to the literals that users get.

part of expand

proof fn spelling_keeps_tidy<T: Owned + Copy + Key>(
  clauses: [Clause],
  lists: [List<Literal<T>>],
  conditions: Set<T>,
) {
  require are_rising(clauses), none_absorbed(clauses), lists.size == clauses.size
  require every at in 0..lists.size { spells(lists[at], clauses[at], conditions) }
  claim is_tidy(lists)

  prove every i in 0..lists.size {
    every j in 0..lists.size {
      if is_part_of(lists[i], lists[j]) { absorbs(clauses[i], clauses[j]) }
    }
  }
}

proof fn negating_keeps_tidy<T: Owned + Equal>(
  before: [List<Literal<T>>],
  after: [List<Literal<T>>],
) {
  require is_tidy(before), before.size == after.size
  require every at in 0..before.size { are_opposite(before[at], after[at]) }
  claim is_tidy(after)

  prove every i in 0..after.size {
    every j in 0..after.size {
      if is_part_of(after[i], after[j]) { is_part_of(before[i], before[j]) }
    }
  }
}
