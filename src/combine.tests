import ./clause { without_absorbed }
import ./relations { unrelated }

type SmallCode = Int where 0 <= it < 8

fn swept(clauses: List<Clause>) -> List<Clause> {
  var budget = Budget.new(none)
  without_absorbed(clauses, edit budget)
}

fn unbounded_product(left: [Clause], right: [Clause], room: Limit) -> List<Clause> {
  var budget = Budget.new(none)
  product(left, right, room, unrelated, edit budget)
}

fn clause_list(lists: [List<SmallCode>]) -> List<Clause> {
  swept(lists.filter_map(codes => clause_of(codes.first_items(3).map(code => Code(code)))))
}

fn plain_product(left: [Clause], right: [Clause]) -> List<Clause> {
  swept(left.flat_map(a => right.filter_map(b => clause_of(a + b))))
}

// One clause for each of `count` conditions.
fn singles(first: Size, count: Size) -> List<Clause> {
  List.filled_by(count, n => [Code(2 * (first + n))])
}

test "an or is the product of all of its parts" (parts: List<List<List<SmallCode>>>) {
  var disjunction = Disjunction.new(Limit {}), expected: List<Clause> = [[]]
  var budget = Budget.new(none)
  for part in parts {
    disjunction.add(clause_list(part), unrelated, edit budget)
    expected = plain_product(expected, clause_list(part))
  }

  expect disjunction.finish(unrelated, edit budget) == expected
}

test "a product may fill its room, but not pass it" {
  (left, right) = (singles(0, 3), singles(3, 4))
  expect unbounded_product(left, right, Limit { clauses: 12, literals: 24 }).size == 12
  expect unbounded_product(left, right, Limit { clauses: 11 }) fails :too_many_clauses_in_step(11)
  expect unbounded_product(left, right, Limit { literals: 23 }) fails :too_many_literals_in_step(23)
}

test "a product of 100 million clauses is given up early" {
  expect unbounded_product(
    singles(0, 10_000),
    singles(10_000, 10_000),
    Limit {},
  ) fails :too_many_clauses_in_step(10_000)
}

test "clauses that come one at a time are refused at the first sweep past the room" {
  var conjunction = Conjunction.new(Limit { clauses: 1000 }), budget = Budget.new(none)
  for clause in singles(0, first_sweep) { conjunction.add(clause, unrelated, edit budget) }
  expect conjunction.add([1], unrelated, edit budget) fails :too_many_clauses_in_step(1000)
}

test "what both sides share isn't multiplied out" {
  expect unbounded_product(singles(0, 9999), singles(1, 9999), Limit {}).size == 9999
}

test "a side that follows from the other is the whole product" {
  expect unbounded_product([[0, 2]], [[0], [4]], Limit { clauses: 1, literals: 2 }) == [[0, 2]]
  expect unbounded_product([[0], [4]], [[0, 2]], Limit { clauses: 1, literals: 2 }) == [[0, 2]]
}

test "repeated clauses don't use up the room, or the memory" {
  var conjunction = Conjunction.new(Limit { clauses: 1000 }), budget = Budget.new(none)
  for _ in 0..150 {
    conjunction.add_all(singles(0, 1000), unrelated, edit budget)
  }

  expect conjunction.clauses.size <= first_sweep
  expect conjunction.finish(unrelated, edit budget) == singles(0, 1000)
}
