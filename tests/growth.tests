// Formulas that can be made in any length, for test/growth.sh to count the work of rewriting them.
// Each function that it calls says whether the form was right.
import normalforms { Formula, to_dnf }

type Rule = Formula<Int>

// "If 2 then 3, else if 4 then 5, else ...", whose or of ands has a term for each branch.
fn expands_if_else(length: Size) -> Bool {
  var rule: Rule = :condition(0)
  for n in 1..length {
    guard: Rule = :condition(2 * n)
    rule = :any_of([:all_of([guard, :condition(2 * n + 1)]), :all_of([:negation(guard), rule])])
  }

  to_dnf(rule).terms.size == length
}

expect expands_if_else(10)
