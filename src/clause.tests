import random

// The literals of four conditions, so that clauses often overlap.
type SmallCode = Int where 0 <= it < 8

fn plain_clause(codes: [Code]) -> Clause? {
  if codes.any(code => codes.has(code ^ 1)) { return none }
  Set.of(codes).keys().sorted()
}

fn plain_without_absorbed(clauses: [Clause]) -> List<Clause> {
  distinct = Set.of(clauses).keys().sorted()
  distinct.filter(clause => {
    not distinct.any(other => other != clause and other.all(code => clause.has(code)))
  })
}

fn widened(codes: [SmallCode]) -> List<Code> { codes.map(code => Code(code)) }

test "a clause has each literal once, and never a condition both ways" (codes: List<SmallCode>) {
  expect clause_of(widened(codes)) == plain_clause(widened(codes))
}

test "merging gives the literals of both" (a: List<SmallCode>, b: List<SmallCode>) {
  left = plain_clause(widened(a.first_items(3))) else return
  right = plain_clause(widened(b.first_items(3))) else return
  expect merged(left, right) == plain_clause(left + right)
}

test "exactly the absorbed clauses are dropped" (lists: List<List<SmallCode>>) {
  clauses = lists.filter_map(codes => plain_clause(widened(codes)))
  var budget = Budget.new(none)
  expect without_absorbed(clauses, edit budget) == plain_without_absorbed(clauses)
}

test "the same holds of many longer clauses" {
  var rng = random.new(1), budget = Budget.new(none)
  for _ in 0..40 {
    lists = List.filled_by(200, _ => List.filled_by(3 + rng.below(6), _ => Code(rng.below(20))))
    clauses = lists.filter_map(codes => plain_clause(codes))
    expect without_absorbed(clauses, edit budget) == plain_without_absorbed(clauses)
  }
}

test "the empty clause absorbs all others" {
  var budget = Budget.new(none)
  expect without_absorbed([[0, 2], [], [5]], edit budget) == [[]]
}

test "galloping finds the first item that fails the test" {
  for size in 0..40 {
    items = List.filled_by(size, n => n)
    for point in 0..=size { expect gallop(items, n => n < point) == point }
  }
}
