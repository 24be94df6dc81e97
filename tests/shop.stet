// The facts of a shop, and a way to write its filters, for the tests here and the scripts in test/.
import normalforms { Fact, Facts, Formula }

pub type Filter = Formula<Text>

pub fn shop_facts() -> List<Fact<Text>> {
  [
    :at_most_one(["red", "blue", "green"]),
    :implies("price<10", "price<20"),
    :implies("price<20", "price<50"),
    :implies("navy", "blue"),
    :implies("teal", "blue"),
    :implies("teal", "green"),
    :implies("sofa", "couch"),
    :implies("couch", "sofa"),
  ]
}

pub fn shop() -> Facts<Text> { Facts.new(shop_facts()) }

pub fn has(condition: Str) -> Filter { :condition(condition) }

pub fn lacks(condition: Str) -> Filter { :negation(:condition(condition)) }

pub fn has_all(conditions: [Text]) -> Filter {
  :all_of(conditions.map(condition => has(condition)))
}

pub fn has_any(conditions: [Text]) -> Filter {
  :any_of(conditions.map(condition => has(condition)))
}

// "name1", "name2" and so on, with both ends.
pub fn numbered(name: Str, first: Int, last: Int) -> List<Text> {
  List.filled_by(last + 1 - first, n => "{name}{first + n}")
}

// Each condition implies the next.
pub fn chain(conditions: [Text]) -> List<Fact<Text>> {
  List.filled_by(conditions.size - 1, at => Fact.implies(conditions[at], conditions[at + 1]))
}

// "(c1 implies q1) and ... and (c20 implies q20)".
pub fn twenty_rules() -> Filter {
  :all_of(List.filled_by(20, n => Filter.implies(has("c{n + 1}"), has("q{n + 1}"))))
}

pub fn rising_qs() -> Facts<Text> { Facts.new(chain(numbered("q", 1, 20))) }
