import random

const code_count = 48

// Whether each pair of literals is in different camps of any split.
fn clashes(splits: [Split]) -> List<Bool> {
  var table = List.filled(code_count * code_count, false)
  for camps in splits {
    for i, camp in camps {
      others = (camps[..i] + camps[i + 1..]).flatten()
      for a in camp {
        for b in others { table[a * code_count + b] = true }
      }
    }
  }

  table
}

fn run_of(from: Int, to: Int) -> List<Code> { List.filled_by(to - from, n => Code(from + n)) }

// One camp starts at either end of the literals, so many are nested. Some have holes, which keep
// parts of them off a ladder. The other camps may overlap it, as when a literal never holds.
fn drawn_split(edit rng: random.Rng) -> Split {
  cut = rng.below(code_count)
  var camp = if rng.below(2) == 0 { run_of(0, cut + 1) } else { run_of(cut, code_count) }
  if rng.below(4) == 0 { camp.retain(_ => rng.below(5) > 0) }
  [camp] + List.filled_by(1 + rng.below(2), _ => {
    from = rng.below(code_count)
    run_of(from, min(from + if rng.below(8) == 0 { 12 } else { 1 }, code_count))
  })
}

test "the same literals clash afterwards" (seed: u64) {
  var rng = random.new(seed), budget = Budget.new(none)
  splits = List.filled_by(rng.below(30), _ => drawn_split(edit rng))
  expect clashes(with_fewer_answers(splits, edit budget)) == clashes(splits)
}

test "the order of the splits doesn't change what they become" (seed: u64) {
  var rng = random.new(seed), budget = Budget.new(none)
  var splits = List.filled_by(rng.below(30), _ => drawn_split(edit rng))
  first = with_fewer_answers(splits, edit budget).sorted()
  rng.shuffle(edit splits)
  expect with_fewer_answers(splits, edit budget).sorted() == first
}

test "along a chain of 500, no literal answers more than 16 questions" {
  var budget = Budget.new(none), counts = Map<Code, Int>()
  chain: List<Split> = List.filled_by(500, n => [run_of(0, n + 1), run_of(500 + n, 501 + n)])
  for code in with_fewer_answers(chain, edit budget).flatten().flatten() { counts.increment(code) }
  expect counts.values().max() is some(most) and most <= 16
}

test "a long list stays as one question, and takes no work" {
  var budget = Budget.new(0)
  list: Split = List.filled_by(100, n => run_of(10 * n, 10 * n + 10))
  expect with_fewer_answers([list], edit budget) == [list]
}
