import normalforms { Extent, Formula, Prediction, predict }
import ./shapes { any_pair, parity }

test "an or of pairs doubles its and of ors with each pair" {
  expect predict(any_pair(10)) == Prediction {
    nnf_literals: 20,
    cnf: Extent { clauses: 1024, literals: 10_240 },
    dnf: Extent { clauses: 10, literals: 20 },
  }
}

test "a negation swaps the two flat forms" {
  plain = predict(any_pair(4))
  expect predict(:negation(any_pair(4))) == Prediction { ..plain, cnf: plain.dnf, dnf: plain.cnf }
}

test "a chain of exclusive-ors doubles every form" {
  flat = Extent { clauses: 8, literals: 32 }
  expect predict(parity(4)) == Prediction { nnf_literals: 22, cnf: flat, dnf: flat }
}

test "a size that's too large for an Int is none, and doesn't spoil the others" {
  expect predict(any_pair(57)).cnf == Extent { clauses: 1 << 57, literals: 57 * (1 << 57) }
  expect predict(any_pair(58)).cnf is none
  expect predict(any_pair(58)).dnf == Extent { clauses: 58, literals: 116 }
  expect predict(parity(100)) == Prediction { nnf_literals: none, cnf: none, dnf: none }
}

test "a constant cancels any growth beside it" {
  formula: Formula<Int> = :any_of([parity(100), :xor(:constant(false), :all_of([]))])
  expect predict(formula) == Prediction {
    nnf_literals: 0,
    cnf: Extent { clauses: 0, literals: 0 },
    dnf: Extent { clauses: 1, literals: 0 },
  }
}
