// Shows that the clauses which are made from relations are tidy, and rule out every clash.

part of fact_clauses

// Whether the clause is against one literal that never holds, or against two in order that can.
spec fn is_tidy_clause(relations: Relations, clause: [Code]) -> Bool {
  match clause {
    [only] => not is_live(relations, opposite_of(only))
    [first, second] => first / 2 < second / 2
      and is_live(relations, opposite_of(first))
      and is_live(relations, opposite_of(second))
    else => false
  }
}

spec fn is_live(relations: Relations, code: Int) -> Bool {
  0 <= code < relations.stand_ins.size and relations.stand_ins[code] is not none
}

spec fn can_all_hold(relations: Relations, index: Index) -> Bool {
  every code: Code {
    if index.has(code) { is_live(relations, code) }
  }
}

spec fn are_all_in(relations: Relations, index: Index) -> Bool {
  every code in 0..relations.answers.size {
    if is_live(relations, code) { index.covers(code, relations.answers) }
  }
}

// Whether the literal is false, or else can hold and clashes with no later one that does.
spec fn is_settled(relations: Relations, code: Int, values: Values) -> Bool {
  opaque
  if 0 <= code < relations.answers.size and code_holds(code, values) {
    is_live(relations, code) and every later in 0..relations.answers.size {
      if later / 2 > code / 2 and is_live(relations, later) and code_holds(later, values) {
        not clash(relations.answers[code], relations.answers[later])
      }
    }
  }
}

proof fn settled_literals_agree(relations: Relations, values: Values) {
  require relations.is_complete()
  require every code in 0..relations.answers.size {
    is_settled(relations, opposite_of(code), values)
  }

  claim are_consistent(relations.answers, values)

  prove every code in 0..relations.answers.size {
    is_settled(relations, opposite_of(opposite_of(code)), values)
      and is_settled(relations, code, values)
  }
}
