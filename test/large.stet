// Runs large formulas of each awkward shape through the built package, and checks the forms' sizes.
import normalforms {
  Formula, Limit, predict, to_cnf, to_cnf_with_helpers, to_dnf, to_dnf_with_helpers, to_nnf,
}
import ../tests/shapes { any_pair, any_pair_of, conditions, in_turn, nested, parity }
import ./timing { timed }

type Rule = Formula<Int>

const roomy = Limit { clauses: 1 << 20, literals: 1 << 25 }

fn main() {
  timed("2^18 clauses of one size", 1 << 18, () => to_cnf(any_pair(18), roomy).clauses.size)

  mixed: Rule = :any_of(List.filled_by(17, n => {
    Rule.all_of([:condition(3 * n), :any_of(conditions(3 * n + 1, 3 * n + 3))])
  }))

  timed("2^17 clauses of mixed sizes", 1 << 17, () => to_cnf(mixed, roomy).clauses.size)

  wide: Rule = :any_of(conditions(0, 1_000_000))
  timed("one clause of a million", 1_000_000, () => to_cnf(wide).literal_count())
  timed("a million terms of one", 1_000_000, () => to_dnf(wide, roomy).terms.size)
  timed("a million negated", 1_000_000, () => if to_nnf(Rule.negation(wide)) is :all_of(parts) {
    parts.size
  } else {
    0
  })

  // Its definition is past the default limit on literals.
  long: Rule = :xor(:all_of(conditions(0, 1_000_001)), :condition(-1))
  timed(
    "a helper for an and of over a million",
    1_000_001,
    () => to_dnf_with_helpers(long, roomy, expand_within: Limit {}).definitions[0].literal_count(),
  )

  pairs = any_pair(100_000)
  timed(
    "helpers for an and of ors",
    300_001,
    () => to_cnf_with_helpers(pairs, roomy, expand_within: Limit {}).form.clauses.size,
  )
  timed(
    "helpers for an or of ands",
    100_000,
    () => to_dnf_with_helpers(
      Rule.negation(pairs),
      roomy,
      expand_within: Limit {},
    ).definitions.size,
  )

  shared = any_pair_of(5000, n => (0, n + 1))
  timed("5,000 alternatives that share a condition", 2, () => to_cnf(shared).clauses.size)

  canceling: Rule = :xor(parity(14), :negation(parity(14)))
  timed("2^27 merges that all cancel", 0, () => to_cnf(canceling).clauses.size)

  depth = 50_000
  ands = nested(depth, (take rule, n) => :all_of([rule, :condition(n)]))
  timed("deep ands", depth, () => to_cnf(ands, roomy).clauses.size)
  xors = parity(depth)
  timed(
    "deep exclusive-ors",
    depth - 2,
    () => to_cnf_with_helpers(xors, roomy, expand_within: Limit {}).definitions.size,
  )
  turns = in_turn(1000)
  timed("deep ands and ors in turn", 500, () => to_cnf(turns).clauses.size)
}
