// A bookshop's search box lets people nest filters freely, but its database takes only a flat list
// of at most 30 alternatives.
import normalforms { Formula, Limit }

type Filter = tagged(Text) | cheaper_than(Int) | in_stock

Filter is Shown {
  fn text(self) -> Text {
    match self {
      :tagged(tag) => "tag:{tag}"
      :cheaper_than(dollars) => "price<{dollars}"
      :in_stock => "in_stock"
    }
  }
}

type Search = Formula<Filter>

const database_limit = Limit { clauses: 30 }

fn tagged(tag: Str) -> Search { :condition(:tagged(tag)) }

fn run_query(search: Search) {
  dnf = normalforms.to_dnf(search, database_limit) catch e {
    Console.print("Refused: {e}")
    return
  }

  for term in dnf.terms { Console.print("Query: {term}") }
}

fn main() {
  in_stock: Search = :condition(:in_stock)
  expensive: Search = :negation(:condition(:cheaper_than(20)))
  simple: Search = :all_of([
    :any_of([tagged("poetry"), tagged("drama")]),
    :negation(:all_of([expensive, :negation(in_stock)])),
    :implies(tagged("drama"), in_stock),
  ])

  Console.print("Search: {simple}")
  Console.print("NNF: {normalforms.to_nnf(simple)}")
  Console.print("CNF: {normalforms.to_cnf(simple)}")
  run_query(simple)

  // Each choice between two tags doubles the number of alternatives.
  choices = [
    ("new", "rare"),
    ("en", "fr"),
    ("cloth", "paper"),
    ("art", "maps"),
    ("signed", "boxed"),
  ]
  picky: Search =
    :all_of(choices.map(((one, other)) => Search.any_of([tagged(one), tagged(other)])))
  Console.print("\nSearch: {picky}")
  if normalforms.predict(picky).dnf is some(size) {
    Console.print("Predicted: up to {size.clauses} alternatives")
  }

  run_query(picky)
  named = normalforms.to_dnf_with_helpers(picky, database_limit)
  for number, definition in named.definitions { Console.print("Let #{number} = {definition}") }
  Console.print("Query: {named.form}")
}
