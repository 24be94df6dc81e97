// Shows that the clauses which are made from relations are tidy, and rule out every clash.

part of relations

// Whether the clause is against one literal that never holds, or against two in order that can.
spec fn Relations.is_tidy(self, clause: [Code]) -> Bool {
  match clause {
    [only] => not @is_live(opposite_of(only))
    [first, second] =>
      first / 2 < second / 2 and @is_live(opposite_of(first)) and @is_live(opposite_of(second))
    else => false
  }
}

spec fn Relations.is_live(self, code: Int) -> Bool {
  0 <= code < @stand_ins.size and @stand_ins[code] is not none
}

spec fn Relations.can_all_hold(self, index: Index) -> Bool {
  every code: Code {
    if index.has(code) { @is_live(code) }
  }
}

spec fn Relations.are_all_in(self, index: Index) -> Bool {
  every code in 0..@answers.size {
    if @is_live(code) { index.covers(code, @answers) }
  }
}

// Whether the literal is false, or else can hold and clashes with no later one that does.
spec fn Relations.is_settled(self, code: Int, values: Values) -> Bool {
  opaque
  if 0 <= code < @answers.size and code_holds(code, values) {
    @is_live(code) and every later in 0..@answers.size {
      if later / 2 > code / 2 and @is_live(later) and code_holds(later, values) {
        not clash(@answers[code], @answers[later])
      }
    }
  }
}

proof fn settled_literals_agree(relations: Relations, values: Values) {
  require relations.is_complete()
  require every code in 0..relations.answers.size {
    relations.is_settled(opposite_of(code), values)
  }

  claim are_consistent(relations.answers, values)

  prove every code in 0..relations.answers.size {
    relations.is_settled(opposite_of(opposite_of(code)), values)
      and relations.is_settled(code, values)
  }
}
