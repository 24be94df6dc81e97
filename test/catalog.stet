// Runs filters beside large facts through the built package, under the bound that README.md
// recommends. It checks the answers, and logs the times. To measure the memory of one shape, give
// its name as the argument.
import normalforms { Fact, Facts, Limit, facts_to_cnf, to_cnf, to_dnf }
import random
import ../tests/shapes { any_pair_of }
import ../tests/shop { Filter, chain, has, has_all, has_any, numbered }
import ./timing { chosen, timed }

const bounded = Limit { work: 50_000_000 }
const out_of_work = "expanding would pass the bound of 50,000,000 units of work"
const too_many = "the form would pass the limit of 10,000 clauses"

// Only the work can stop a call under this.
const roomy = Limit { ..bounded, clauses: 1 << 40, literals: 1 << 40 }

fn catalog() -> List<Fact<Text>> {
  shop: List<Fact<Text>> = [
    :at_most_one(["red", "blue", "green"]),
    :implies("teal", "blue"),
    :implies("teal", "green"),
    :at_most_one(numbered("brand", 1, 10_000)),
  ]

  shop
    + chain(["price<10", "price<20", "price<50"])
    + chain(["sofa", "couch", "sofa"])
    + chain(numbered("weight", 1, 1000))
}

fn thirteen_pairs() -> Filter { any_pair_of(13, n => ("a{n + 1}", "b{n + 1}")) }

fn cnf(filter: Filter, facts: Facts<Text>) -> Text {
  "{to_cnf(filter, bounded, facts).clauses.size} clauses"
}

fn dnf(filter: Filter, facts: Facts<Text>) -> Text {
  "{to_dnf(filter, bounded, facts).terms.size} terms"
}

fn told(filter: Filter, facts: Facts<Text>, limit: Limit = bounded) -> Text {
  "{facts_to_cnf(filter, facts, limit).clauses.size} clauses of facts"
}

type Shape =
  | small_filter
  | pairs
  | every_brand
  | every_weight
  | brand_pairs
  | brands_both_ways
  | long_chain
  | shared_chain
  | many_lists
  | tangle
  | told_small_filter
  | told_brands
  | told_most_brands
  | told_overlapping_lists

fn Shape.run(self) {
  match self {
    :small_filter => {
      facts = Facts.new(catalog())
      filter: Filter = :all_of([
        has_any(["red", "blue"]),
        has_any(["blue", "green"]),
        has("price<10"),
        has("price<50"),
        has("weight1"),
      ])
      timed(self, "1000 times", () => {
        forms = List.filled_by(1000, _ => to_dnf(filter, bounded, facts))
        "{forms.count(form => "{form}" == "blue and price<10 and weight1")} times"
      })
    }
    :pairs => {
      (facts, usual) = (Facts.new(catalog()), to_cnf(thirteen_pairs()))
      timed(self, "true", () => {
        "{to_cnf(thirteen_pairs(), bounded, facts) == usual and usual.clauses.size == 8192}"
      })

      // Each of its conditions is related to another, but no clause to another clause.
      related = Facts<Text>.new([:at_most_one(numbered("a", 1, 13) + numbered("b", 1, 13))])
      timed(self, "8192 clauses", () => cnf(thirteen_pairs(), related))
    }
    :every_brand => {
      (filter, facts) = (has_any(numbered("brand", 1, 10_000)), Facts.new(catalog()))
      timed(self, "10000 terms", () => dnf(filter, facts))
      timed(self, "10000 clauses", () => cnf(:negation(filter), facts))
      timed(self, "1 clauses", () => cnf(filter, facts))
    }
    :every_weight => {
      (filter, facts) = (has_any(numbered("weight", 1, 1000)), Facts.new(catalog()))
      timed(self, "weight1000", () => "{to_dnf(filter, bounded, facts)}")
      timed(self, "weight1000", () => "{to_cnf(filter, bounded, facts)}")
      timed(self, too_many, () => told(filter, facts))
    }
    :brand_pairs => {
      // Of its 25 million merges, none can hold.
      (brands, facts) = (numbered("brand", 1, 10_000), Facts.new(catalog()))
      filter: Filter = :all_of([has_any(brands[..5000]), has_any(brands[5000..])])
      timed(self, out_of_work, () => dnf(filter, facts))
    }
    :brands_both_ways => {
      // Each brand implies that 9,999 others don't hold.
      facts = Facts.new(catalog())
      filter: Filter = :xor(has_any(numbered("brand", 1, 10_000)), :condition("sale"))
      timed(self, out_of_work, () => dnf(filter, facts))
    }
    :long_chain => {
      weights = numbered("weight", 1, 100_000)
      (filter, facts) = (has_any(weights), Facts.new(chain(weights)))
      timed(self, out_of_work, () => dnf(filter, facts))
      timed(self, out_of_work, () => dnf(has_any(weights.last_items(1900)), facts))
      timed(self, out_of_work, () => told(filter, facts))
    }
    :shared_chain => {
      // Each of the filter's conditions leads to a million others, which are scattered in memory.
      starts = numbered("start", 1, 1000)
      var stated = chain(numbered("link", 1, 1_000_000)), rng = random.new(1)
      stated.append(starts.map(start => Fact<Text>.implies(start, "link1")))
      rng.shuffle(edit stated)
      facts = Facts.new(stated)
      timed(self, out_of_work, () => dnf(has_any(starts), facts))
      timed(self, out_of_work, () => told(has_any(starts), facts))
    }
    :many_lists => {
      // Each "a" leads to 100,000 lists, and so does each "b", which it rules out.
      (lows, highs) = (numbered("low", 1, 100_000), numbered("high", 1, 100_000))
      facts = Facts.new(
        chain(numbered("a", 1, 13) + lows)
          + chain(numbered("b", 1, 13) + highs)
          + List.filled_by(lows.size, at => Fact<Text>.at_most_one([lows[at], highs[at]]))
      )
      timed(self, "0 terms", () => dnf(has_all(["a1", "b1"]), facts))
      timed(self, out_of_work, () => dnf(thirteen_pairs(), facts))
      timed(self, "1 clauses of facts", () => told(has_any(["a1", "b1"]), facts))
    }
    :tangle => {
      // Each of 300 conditions implies about a third of 300 others, in no pattern.
      var rng = random.new(1)
      (lows, highs) = (numbered("low", 1, 300), numbered("high", 1, 300))
      facts = Facts.new(lows.flat_map(low => {
        highs.filter(_ => rng.below(3) == 0).map(high => Fact<Text>.implies(low, high))
      }))

      filter: Filter = :any_of(List.filled_by(20_000, n => {
        side = if n % 2 == 0 { lows } else { highs }
        Filter.all_of(List.filled_by(8, _ => Filter.condition(side[rng.below(300)])))
      }))

      timed(self, out_of_work, () => dnf(filter, facts))
    }
    :told_small_filter => {
      facts = Facts.new(catalog())
      filter: Filter = :all_of([
        has_any(["red", "blue"]),
        has_any(["blue", "green"]),
        has("price<10"),
        has("price<50"),
      ])
      timed(self, "1000 times", () => {
        forms = List.filled_by(1000, _ => facts_to_cnf(filter, facts, bounded))
        "{forms.count(form => form.clauses.size == 4)} times"
      })
    }
    :told_brands => {
      (brands, facts) = (numbered("brand", 1, 10_000), Facts.new(catalog()))
      timed(self, "9870 clauses of facts", () => told(has_any(brands[..141]), facts))
      timed(self, too_many, () => told(has_any(brands), facts))
      timed(self, too_many, () => told(has_any(brands), facts, Limit {}))
    }
    :told_most_brands => {
      (brands, facts) = (numbered("brand", 1, 10_000), Facts.new(catalog()))
      timed(self, "2643850 clauses of facts", () => told(has_any(brands[..2300]), facts, roomy))
      timed(self, out_of_work, () => told(has_any(brands), facts, roomy))
    }
    :told_overlapping_lists => {
      // Each of 5,000 lists has about half of 140 brands, so each pair is found many times over.
      var rng = random.new(1)
      brands = numbered("brand", 1, 140)
      facts = Facts.new(List.filled_by(5000, _ => {
        Fact<Text>.at_most_one(brands.filter(_ => rng.below(2) == 0))
      }))

      timed(self, out_of_work, () => told(has_any(brands), facts))
    }
  }
}

fn main() {
  for shape in chosen(Shape.all) { shape.run() }
}
