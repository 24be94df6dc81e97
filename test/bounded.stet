// Runs each slow or memory-hungry shape through the built package, under the bound that README.md
// recommends. It checks the answers, and logs the times for MEASUREMENTS.md. To measure the
// memory of one shape, give its name as the argument.
import normalforms { Formula, Limit, to_cnf, to_cnf_with_helpers, to_dnf, to_dnf_with_helpers }
import ../tests/shapes {
  any_pair, any_pair_of, falling_if_else, in_turn, nested, overlapping_clauses, parity,
  similar_halves,
}
import ./timing { chosen, timed }

type Rule = Formula<Int>

const recommended = 50_000_000
const bounded = Limit { work: recommended }
const out_of_work = "expanding would pass the bound of 50,000,000 units of work"
const too_large = "the form would pass the limit of 10,000 clauses"

fn cnf(rule: Rule, limit: Limit = bounded) -> Text { "{to_cnf(rule, limit).clauses.size} clauses" }

fn named_cnf(rule: Rule, limit: Limit = bounded, within: Limit? = none) -> Text {
  named = to_cnf_with_helpers(rule, limit, within)
  "{named.definitions.size} helpers, {named.form.clauses.size} clauses"
}

type Shape =
  | ordinary
  | if_else
  | in_turn
  | ten_starts
  | similar_halves
  | canceling
  | held_levels
  | overlapping

fn Shape.run(self) {
  match self {
    :ordinary => {
      (pairs, branches) = (to_cnf(any_pair(13)), to_dnf(falling_if_else(200)))
      timed(
        self,
        "true",
        () => "{to_cnf(any_pair(13), bounded) == pairs and pairs.clauses.size == 8192}",
      )
      timed(
        self,
        "true",
        () => "{to_dnf(falling_if_else(200), bounded) == branches and branches.terms.size == 201}",
      )
    }
    :if_else => {
      rule = falling_if_else(2000)
      timed(self, out_of_work, () => "{to_dnf(rule, bounded).terms.size} terms")
      timed(
        self,
        "5997 helpers",
        () => "{to_dnf_with_helpers(rule, bounded).definitions.size} helpers",
      )
    }
    :in_turn => {
      rule = in_turn(4000)
      timed(self, out_of_work, () => cnf(rule))
      timed(self, too_large, () => named_cnf(rule))
      timed(
        self,
        "3998 helpers, 11995 clauses",
        () => named_cnf(rule, Limit { clauses: 100_000 }, Limit { work: 0 }),
      )
    }
    :ten_starts => {
      rule = any_pair_of(1000, n => (n % 10, 10 + n))
      timed(self, out_of_work, () => cnf(rule))
      timed(self, "1000 helpers, 3001 clauses", () => named_cnf(rule))
    }
    :similar_halves => {
      rule = similar_halves(13)
      timed(self, out_of_work, () => cnf(rule))
      timed(self, "17 helpers, 76 clauses", () => named_cnf(rule))
    }
    :canceling => {
      rule: Rule = :xor(parity(14), :negation(parity(14)))
      timed(self, "expanding would pass the bound of 500,000 units of work", () => cnf(rule, Limit {
        work: recommended / 100,
      }))

      // Its two sides fit this bound, so only the merges that cancel can pass it.
      timed(self, out_of_work, () => cnf(rule))
      timed(self, "14 helpers, 58 clauses", () => named_cnf(rule))
    }
    :held_levels => {
      // Each level holds 8,192 clauses while those inside it are expanded.
      rule = nested(1000, (take inner, n) => :all_of([
        any_pair(13, first: 26 * n),
        :any_of([:condition(-n), inner]),
      ]))
      timed(self, out_of_work, () => cnf(rule))
      timed(self, too_large, () => named_cnf(rule))
    }
    :overlapping => {
      rule = overlapping_clauses(4000)
      timed(self, out_of_work, () => cnf(rule))
      timed(self, "4000 helpers, 8000 clauses", () => named_cnf(rule))
    }
  }
}

fn main() {
  for shape in chosen(Shape.all) { shape.run() }
}
