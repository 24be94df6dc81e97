// The facts of a shop, and a way to write its filters.
import normalforms { Fact, Facts, Formula }

pub type Filter = Formula<Text>

pub fn shop_facts() -> List<Fact<Text>> {
  [
    :at_most_one(["red", "blue", "green"]),
    :implies("price<10", "price<20"),
    :implies("price<20", "price<50"),
    :implies("teal", "blue"),
    :implies("teal", "green"),
    :implies("sofa", "couch"),
    :implies("couch", "sofa"),
  ]
}

pub fn shop() -> Facts<Text> { Facts.new(shop_facts()) }

pub fn has(condition: Str) -> Filter { :condition(condition) }

pub fn lacks(condition: Str) -> Filter { :negation(:condition(condition)) }

pub fn has_all(conditions: List<Text>) -> Filter {
  :all_of(conditions.map(condition => has(condition)))
}

pub fn has_any(conditions: List<Text>) -> Filter {
  :any_of(conditions.map(condition => has(condition)))
}
