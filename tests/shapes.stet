// Formulas of any size, for both the tests here and the scripts in test/.
import normalforms { Formula }
import random

pub fn conditions(from: Int, to: Int) -> List<Formula<Int>> {
  List.filled_by(to - from, n => Formula<Int>.condition(from + n))
}

// The or of `count` ands, each of the two conditions that `pair` gives for its number.
pub fn any_pair_of<T: Owned + Copy>(count: Size, pair: fn(Int) -> (T, T)) -> Formula<T> {
  :any_of(List.filled_by(count, n => {
    (one, other) = pair(n)
    Formula<T>.all_of([:condition(one), :condition(other)])
  }))
}

// "(0 and 1) or (2 and 3) or ...", whose and of ors has 2^count clauses.
pub fn any_pair(count: Size, first: Int = 0) -> Formula<Int> {
  any_pair_of(count, n => (first + 2 * n, first + 2 * n + 1))
}

// Starts with the condition 0, and wraps that in a level for each later number below `length`.
pub fn nested(length: Size, wrap: fn(take Formula<Int>, Int) -> Formula<Int>) -> Formula<Int> {
  var formula: Formula<Int> = :condition(0)
  for n in 1..length { formula = wrap(take formula, n) }
  formula
}

// "((0 xor 1) xor 2) xor ...", for which every normal form doubles with each condition.
pub fn parity(count: Size) -> Formula<Int> {
  nested(count, (take inner, n) => :xor(inner, :condition(n)))
}

// "If 2 then 3, else if 4 then 5, else ... 0", whose or of ands has a term for each outcome.
pub fn if_else(branches: Size) -> Formula<Int> {
  nested(branches + 1, (take rest, n) => branch(branches + 1 - n, rest))
}

// The same with its branches in the opposite order, so that it ends "else if 2 then 3, else 0".
pub fn falling_if_else(branches: Size) -> Formula<Int> {
  nested(branches + 1, (take rest, n) => branch(n, rest))
}

fn branch(n: Int, take rest: Formula<Int>) -> Formula<Int> {
  :any_of([:all_of(conditions(2 * n, 2 * n + 2)), :all_of([:negation(:condition(2 * n)), rest])])
}

// "((0 or 1) and 2) or 3", and so on.
pub fn in_turn(count: Size) -> Formula<Int> {
  nested(count, (take inner, n) => {
    parts: List<Formula<Int>> = [inner, :condition(n)]
    if n % 2 == 0 { :all_of(parts) } else { :any_of(parts) }
  })
}

// "((pairs or p) and r) or ((pairs or q) and r)", which merges two lists of similar clauses.
pub fn similar_halves(pair_count: Size) -> Formula<Int> {
  :any_of(conditions(-2, 0).map(own => {
    Formula<Int>.all_of([:any_of([any_pair(pair_count), own]), :condition(-3)])
  }))
}

// An and of ors that's flat already. Each long clause has all but the last literal of every other
// clause, so it takes a long search to find that none is absorbed.
pub fn overlapping_clauses(count: Size) -> Formula<Int> {
  var rng = random.new(1)
  :all_of(List.filled_by(count, n => {
    shared = conditions(0, 24).filter(_ => n % 2 == 0 or rng.below(2) == 0)
    Formula<Int>.any_of(shared + conditions(24 + n, 25 + n))
  }))
}
