// Stating facts, and the forms that are made with them.
import normalforms { Facts }
import ./shop { shop }

fn is_possible(true_ones: List<Text>, facts: Facts<Text> = shop()) -> Bool {
  facts.is_possible(condition => true_ones.has(condition))
}

test "an assignment is possible if it keeps every fact" {
  expect not is_possible(["price<10", "price<50"])
  expect is_possible(["price<10", "price<20", "price<50"])
  expect not is_possible(["red", "blue"])
  expect is_possible(["red"]) and is_possible([]) and is_possible(["sale"])
}

test "a condition that's listed twice can still hold" {
  facts = Facts<Text>.new([:at_most_one(["red", "red", "blue", "red"]), :at_most_one([])])
  expect is_possible(["red"], facts) and not is_possible(["red", "blue"], facts)
}
