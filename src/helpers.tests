import normalforms { to_cnf_with_helpers, to_dnf_with_helpers }
import random
import ../tests/shapes { conditions }
import ./circuit { negated }
import ./formula { Formula }

type Rule = Formula<Int>

// Each new part is made of earlier ones, so lists and other subformulas are often repeated.
fn rule_with_repeats(edit rng: random.Rng) -> Rule {
  var parts = conditions(0, 6)
  parts.push(:all_of(conditions(10, 12 + rng.below(30))))
  parts.push(:any_of(conditions(50, 52 + rng.below(30))))
  for _ in 0..rng.below(4) { parts.push(joined(edit rng, parts)) }
  outermost = List.filled_by(1 + rng.below(10), _ => joined(edit rng, parts))
  if rng.below(2) == 0 { :all_of(outermost) } else { :any_of(outermost) }
}

fn joined(edit rng: random.Rng, parts: [Rule]) -> Rule {
  (one, other) = (parts[rng.below(6)], parts[6 + rng.below(parts.size - 6)])
  match rng.below(6) {
    0 => :xor(one, other)
    1 => :implies(other, one)
    2 | 3 => :all_of([one, other])
    else => :any_of([one, other])
  }
}

// Each call's limit is exactly the size of its form with every subformula named.
fn check_accepted(rule: Rule, work: Size?, within: Limit?) {
  circuit = Circuit.of(rule)
  cnf = all_named_draft(:cnf, circuit, no_limit, room: no_limit).form
  cnf_limit = Limit { clauses: cnf.clauses.size, literals: Size(cnf.literal_count()), work }
  expect to_cnf_with_helpers(rule, cnf_limit, within) succeeds

  dnf = negated_draft(all_named_draft(:dnf, negated(circuit), no_limit, room: no_limit))
  total = extent_of([dnf.form] + dnf.definitions)
  dnf_limit = Limit { clauses: Size(total.clauses), literals: Size(total.literals), work }
  expect to_dnf_with_helpers(rule, dnf_limit, within) succeeds
}

test "a formula that fits with every subformula named is never refused" {
  var rng = random.new(5)
  bounds: List<Size?> = [none, 0, 50_000_000]
  for _ in 0..200 {
    within: Limit? = if rng.below(2) == 0 { Limit { clauses: rng.below(20) } } else { none }
    check_accepted(rule_with_repeats(edit rng), bounds[rng.below(3)], within)
  }
}

test "nor is one that only fits once a large step is absorbed" {
  // The long list's helper has to hold, which absorbs 10,001 of the clauses that define it.
  shared: Rule = :all_of(conditions(100, 200))
  parts = conditions(0, 10).map(own => Rule.any_of([own, shared]))
  check_accepted(:all_of(parts + [Rule.any_of(conditions(1000, 11_001))]), none, none)
}
