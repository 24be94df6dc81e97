import ./formula { Formula }
import ./nnf { push_negations }

const a: Formula<Char> = :condition('a')
const b: Formula<Char> = :condition('b')
const c: Formula<Char> = :condition('c')
const d: Formula<Char> = :condition('d')

// The root, and then each helper's definition.
fn described(formula: Formula<Char>) -> List<Text> {
  named = name_subformulas(Circuit.of(formula), is_negated: false)
  ([named.root] + named.definitions).map(circuit => "{push_negations(circuit, is_negated: false)}")
}

test "each nested operator gets a helper, innermost first" {
  formula: Formula<Char> =
    :any_of([:all_of([a, b, :any_of([c, :negation(d)])]), :xor(a, d), :all_of([b, c, d])])
  expect described(formula) == [
    "#1 or #2 or #3",
    "c or not d",
    "a and b and #0",
    "(a and not d) or (not a and d)",
    "b and c and d",
  ]
}

test "so does each side of an exclusive-or, as it's written" {
  expect described(:xor(:all_of([a, b]), :any_of([c, d])))
    == ["(#0 and not #1) or (not #0 and #1)", "a and b", "c or d"]
}

test "a repeated subformula gets one helper" {
  pair: Formula<Char> = :all_of([a, b])
  expect described(:any_of([pair, :all_of([c, d]), pair]))
    == ["#0 or #1 or #0", "a and b", "c and d"]
}

test "a part that hardly grows is left alone" {
  formula: Formula<Char> = :all_of([:implies(a, :all_of([b, c, d])), :any_of([c, d])])
  expect described(formula) == ["(not a or (b and c and d)) and (c or d)"]
}
