// Calls with one long condition, for test/copies.sh to count how many copies of it they hold.
import normalforms {
  Formula, Limit, Literal, Nnf, Variable, to_cnf, to_cnf_with_helpers, to_dnf, to_dnf_with_helpers,
  to_nnf,
}
import ./samples { FlatCall }
import ./shapes { any_pair_of }

type Rule = Formula<Text>

// How a call with helpers ends. On each route, the long condition is in hundreds of clauses.
type Route =
  | plain
  | back_to_plain
  | named
  | too_many_clauses
  | too_many_with_definitions
  | too_large_step
  | absorbed_step

fn tags(name: Str, count: Size) -> List<Rule> {
  List.filled_by(count, n => Rule.condition("{name}{n}"))
}

fn tag_pairs(count: Size) -> Rule { any_pair_of(count, n => ("p{n}_0", "p{n}_1")) }

// It hardly grows, so it's expanded even beside helpers.
fn spread(long: Rule, count: Size) -> Rule { :any_of([long, :all_of(tags("id", count))]) }

// The rule, its limit and its expand_within.
fn Route.input(self, long: Rule) -> (Rule, Limit, Limit?) {
  match self {
    :plain => (:any_of([long, tag_pairs(9)]), Limit {}, none)
    :back_to_plain => (
      :all_of([spread(long, 500), tag_pairs(2), tag_pairs(3)]),
      Limit { clauses: 504 },
      Limit { work: 0 },
    )
    :named => (:all_of([spread(long, 500), tag_pairs(14)]), Limit {}, none)
    :too_many_clauses => (spread(long, 500), Limit { clauses: 499 }, none)
    :too_many_with_definitions =>
      (:all_of([spread(long, 500), tag_pairs(14)]), Limit { clauses: 501 }, none)
    :too_large_step => (spread(long, 10_001), Limit {}, none)
    :absorbed_step => {
      others: Rule = :any_of([:condition("own"), :all_of(tags("other", 10_001))])
      (:all_of([spread(long, 500), :condition("own"), others]), Limit {}, none)
    }
  }
}

// How many literals of the long condition are in the call's result. A refusal has none.
fn long_literals(call: FlatCall, route: Route, length: Size) -> Int {
  long = "x".repeat(length)
  (rule, limit, within) = route.input(:condition(long))
  named: Variable<Text> = :condition(long)
  {
    match call {
      :cnf => count_in(to_cnf(rule, limit).clauses, long)
      :dnf => count_in(to_dnf(:negation(rule), limit).terms, long)
      :cnf_with_helpers => {
        result = to_cnf_with_helpers(rule, limit, within)
        count_in(result.form.clauses, named)
          + result.definitions.sum(dnf => count_in(dnf.terms, named))
      }
      :dnf_with_helpers => {
        result = to_dnf_with_helpers(:negation(rule), limit, within)
        count_in(result.form.terms, named)
          + result.definitions.sum(dnf => count_in(dnf.terms, named))
      }
    }
  } catch _ {
    0
  }
}

fn long_literals_in_nnf(route: Route, length: Size) -> Int {
  long = "x".repeat(length)
  var rule = route.input(:condition(long)).0
  for tag in tags("link", 8) { rule = :xor(rule, tag) }
  count_in_tree(to_nnf(rule, Limit { literals: 200_000 }), long) catch _ { 0 }
}

fn count_in<T: Owned + Equal>(lists: [List<Literal<T>>], condition: T) -> Int {
  lists.sum(list => list.count(literal => literal.condition == condition))
}

fn count_in_tree(nnf: Nnf<Text>, condition: Str) -> Int {
  match nnf {
    :literal(literal) => Int(literal.condition == condition)
    :all_of(parts) | :any_of(parts) => parts.sum(part => count_in_tree(part, condition))
  }
}

test "each route gives a form with hundreds of the long condition's literals, or a refusal" {
  call = each(FlatCall.cnf_with_helpers, FlatCall.dnf_with_helpers)
  expect Route.all.map(route => long_literals(call, route, length: 1))
    == [512, 500, 500, 0, 0, 0, 0]
}

test "equal texts are one condition, though they were frozen apart" {
  names: List<Text> = ["red", "sale", "red"]
  rule = Formula<Frozen<Text>>.all_of(names.map(name => :condition(Frozen.of(name))))
  expect to_dnf(rule).terms.flatten().map(literal => "{literal.condition.value}") == ["red", "sale"]
}
