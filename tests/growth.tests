// Formulas that can be made in any length, for test/growth.sh to count the work of rewriting them.
// Each function that it calls says whether the form was right.
import normalforms {
  Fact, Facts, Formula, Limit, predict, to_cnf, to_cnf_with_helpers, to_dnf, to_dnf_with_helpers,
  to_nnf,
}
import random
import ./samples { FlatCall }
import ./shapes {
  conditions, falling_if_else, if_else, in_turn, overlapping_clauses, parity, similar_halves,
}

type Rule = Formula<Int>

// Its or of ands has a term for each outcome.
fn expands_if_else(length: Size) -> Bool {
  to_dnf(falling_if_else(length - 1)).terms.size == length
}

expect expands_if_else(10)

fn literal(edit rng: random.Rng, number: Int) -> Rule {
  if rng.below(2) == 0 { :condition(number) } else { :negation(:condition(number)) }
}

// Each level adds one term to the or of ands, and one literal to each of the terms inside it.
fn decision_list(seed: u64, length: Size) -> Rule {
  var rng = random.new(seed), rule: Rule = :condition(0)
  for n in 1..length {
    (guard, outcome) = (literal(edit rng, 2 * n), literal(edit rng, 2 * n + 1))
    rule = match rng.below(4) {
      0 => :any_of([:all_of([guard, outcome]), :all_of([:negation(guard), rule])])
      1 => :any_of([:all_of([guard, rule]), :all_of([:negation(guard), outcome])])
      2 => :implies(outcome, :all_of([guard, rule]))
      else => :any_of([outcome, :negation(:implies(guard, :negation(rule)))])
    }
  }

  rule
}

// The terms of the rule, or the clauses of its negation, which are as many.
fn term_count(call: FlatCall, rule: Rule, limit: Limit = Limit {}) -> Int {
  match call {
    :cnf => to_cnf(:negation(rule), limit).clauses.size
    :dnf => to_dnf(rule, limit).terms.size
    :cnf_with_helpers => to_cnf_with_helpers(:negation(rule), limit).form.clauses.size
    :dnf_with_helpers => to_dnf_with_helpers(rule, limit).form.terms.size
  }
}

fn expands_decision_list(call: FlatCall, seed: u64, length: Size) -> Bool {
  term_count(call, decision_list(seed, length)) == length
}

test "a decision list has a term for each of its levels" (call: FlatCall, seed: u64) {
  expect expands_decision_list(call, seed, 10)
}

// "... and (2 and (1 and 0))", as a recursive parser or a fold from the right builds it.
fn predicts_right_chain(length: Size) -> Bool {
  var rule: Rule = :condition(0)
  for n in 1..length { rule = :all_of([:condition(n), rule]) }
  predict(rule).nnf_literals == length
}

expect predicts_right_chain(10)

// The or of `length` conditions, with each link written and nested in any way that means the same.
fn or_chain(seed: u64, length: Size) -> Rule {
  var rng = random.new(seed), rule: Rule = :condition(0)
  for n in 1..length {
    rule = match rng.below(5) {
      0 => :negation(:negation(rule))
      1 => :all_of([rule])
      2 => :all_of([:constant(true), rule])
      3 => :xor(rule, :constant(false))
      else => rule
    }

    next = literal(edit rng, n)
    rule = match rng.below(5) {
      0 => :any_of([rule, next])
      1 => :any_of([next, rule])
      2 => :implies(next, rule)
      3 => :implies(:negation(rule), next)
      else => :negation(:all_of([next, :negation(rule)]))
    }
  }

  rule
}

type Call = predict | nnf | flat(FlatCall)

fn flattens_or_chain(call: Call, seed: u64, length: Size) -> Bool {
  rule = or_chain(seed, length)
  match call {
    :predict => predict(rule).nnf_literals == length
    :nnf => to_nnf(rule) is :any_of(parts) and parts.size == length
    :flat(flat) => term_count(flat, rule) == length
  }
}

test "a chain of one operator becomes a flat list" (call: Call, seed: u64) {
  expect flattens_or_chain(call, seed, 30)
}

// With no bound, the work of each one's or of ands grows much faster than its length.
type SlowShape =
  | if_else
  | in_turn
  | shared_start
  | similar_halves
  | canceling
  | overlapping
  | nested_overlapping

fn slow_rule(shape: SlowShape, scale: Size) -> Rule {
  match shape {
    :if_else => if_else(150 * scale)
    :in_turn => in_turn(500 * scale)
    :shared_start =>
      :all_of(conditions(1, 1000 * scale).map(other => Rule.any_of([:condition(0), other])))
    :similar_halves => :negation(similar_halves(8 + scale))
    :canceling => :xor(parity(9 + scale), parity(9 + scale))
    :overlapping => :negation(overlapping_clauses(3000 * scale))
    :nested_overlapping =>
      :negation(:any_of(conditions(0, 24) + [overlapping_clauses(2000 * scale)]))
  }
}

// The plain calls fail for work, and the others give a form.
fn stops_at_bound(call: FlatCall, shape: SlowShape, scale: Size) -> Bool {
  is_plain = call is :cnf | :dnf
  _ = term_count(call, slow_rule(shape, scale), Limit { clauses: 1 << 20, work: 500_000 }) catch e {
    return is_plain and e == :too_much_work(500_000)
  }

  not is_plain
}

test "a bound stops each slow shape" {
  expect stops_at_bound(each(FlatCall.all), each(SlowShape.all), scale: 1)
}

fn brands(count: Size) -> Fact<Int> { :at_most_one(List.filled_by(count, n => n)) }

// The catalog has a list of brands, and as many categories that all imply the condition -1.
fn filters_beside_catalog(size: Size) -> Bool {
  facts = Facts.new([brands(size)] + List.filled_by(size, n => Fact<Int>.implies(-2 - n, -1)))
  rule: Rule = :all_of([:any_of(conditions(0, 2)), :any_of(conditions(1, 3))] + conditions(-2, 0))
  List.filled_by(500, _ => to_dnf(rule, facts: facts)).all(form => "{form}" == "1 and -2")
}

expect filters_beside_catalog(10)

fn expands_every_brand(count: Size) -> Bool {
  to_dnf(Rule.any_of(conditions(0, count)), facts: Facts.new([brands(count)])).terms.size == count
}

expect expands_every_brand(10)
