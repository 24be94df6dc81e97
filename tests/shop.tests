// The facts of a shop, and a way to write its filters.
import normalforms { Fact, Facts, Formula }

pub type Filter = Formula<Text>

pub fn shop_facts() -> List<Fact<Text>> {
  [
    :at_most_one(["red", "blue", "green"]),
    :implies("price<10", "price<20"),
    :implies("price<20", "price<50"),
    :implies("teal", "blue"),
    :implies("teal", "green"),
    :implies("sofa", "couch"),
    :implies("couch", "sofa"),
  ]
}

pub fn shop() -> Facts<Text> { Facts.new(shop_facts()) }
