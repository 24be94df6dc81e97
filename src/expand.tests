import ./growth { Extent, predict }
import ../tests/samples { Letter, random_formulas }
import ./formula { Formula }
import ./numbering { conditions_of }
import ./relations { unrelated }

// The public calls never give an expansion less room than the default limit, which small formulas
// come nowhere near. So this gives it just what was predicted.
fn check_room(formula: Formula<Letter>) {
  circuit = Circuit.of(formula)
  conditions = conditions_of(circuit)
  var budget = Budget.new(none)
  prediction = predict(circuit)
  for (is_positive, predicted) in [(true, prediction.cnf), (false, prediction.dnf)] {
    Extent { clauses, literals } = predicted else continue
    room = Limit {
      clauses: Size.of(clauses) else continue,
      literals: Size.of(literals) else continue,
    }

    wanted = Wanted { positive: is_positive, negative: not is_positive }
    expect expand(circuit, wanted, conditions, room, unrelated, edit budget) succeeds
  }
}

test "no step needs more room than is predicted for the whole" (formula: Formula<Letter>) {
  check_room(formula)
}

test "nor does a step of a larger formula" {
  for formula in random_formulas(300, depth: each(1, 2, 3, 4)) { check_room(formula) }
}
