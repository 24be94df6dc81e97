// The order in which a call with helpers tries its forms. It's the same for a CNF and a DNF.

import ./bulk { full_bulk }
import ./circuit { Circuit, is_folded }
import ./facts { Facts }
import ./formula { Assignment }
import ./helpers {
  Draft, Target, all_named_draft, is_well_formed, no_limit, plain_draft, usual_draft,
}
import ./limit { Limit, TooLarge, has_right_number, room_under, tighter }
import ./naming { input_count }

// The costliest operator to give a helper is an exclusive-or, whose clauses take 350 units of work.
const work_per_condition = 500

// For a DNF, pass the formula's negation, and negate the result.
pub fn first_that_fits<T: Owned + Copy + Key>(
  target: Target,
  circuit: Circuit<T>,
  limit: Limit,
  expand_within: Limit,
  facts: Facts<T>,
) -> Draft<T> fails TooLarge {
  claim if succeeds { is_well_formed(result) and target.bulk(result).fits(limit) }
  claim if succeeds {
    every under: Assignment<T> {
      if facts.allow(under) { target.agrees(result, circuit, under) }
    }
  }

  claim if is_folded(circuit) and fails TooLarge(failure) {
    has_right_number(failure, limit) and failure is not :too_much_work(_)
  }

  spec is_sure = is_folded(circuit) and full_bulk(circuit, false).fits(limit) and limit.work is none
  claim if is_sure { succeeds }
  claim if is_sure
      and full_bulk(circuit, false).fits(expand_within)
      and expand_within.work is none {
    succeeds and result.definitions.is_empty()
  }

  spec most = target.allowance(circuit.leaf_count())
  claim if is_folded(circuit) and most.fits(limit) { succeeds }
  claim if is_folded(circuit) and succeeds and not result.definitions.is_empty() {
    target.bulk(result).at_most(most)
  }

  // 1. The plain form, if it's as small and as quick as the caller would like.
  preferred = tighter(limit, expand_within)
  if plain_draft(circuit, preferred, facts) is some(draft) { return draft }

  // 2. The usual form with helpers, or if that's slow to make, one with every subformula named.
  refusal = {
    return usual_draft(target, circuit, with_fresh_bound(limit, circuit)) catch :too_much_work(_) {
      all_named_draft(target, circuit, limit, room: room_under(limit))
    }
  } catch failure {
    failure
  }

  // 3. The plain form after all, since the one with helpers can be the larger.
  if preferred != limit and plain_draft(circuit, limit, facts) is some(draft) { return draft }

  // 4. Every subformula named, which is smaller than usual if one is repeated. Nothing is left to
  // try after this, so here a step of any size is allowed.
  all_named_draft(target, circuit, limit, room: no_limit) catch _ { fail refusal }
}

// A form with helpers is the way out when the caller's bound is used up, so it can't share that.
// But although it's small, expanding it can take quadratic work. So if there's a bound, it gets
// that afresh, or work in proportion to the circuit if that's more.
fn with_fresh_bound<T: Owned>(limit: Limit, circuit: Circuit<T>) -> Limit {
  bound = limit.work else return limit
  Limit { ..limit, work: max(bound, Size(work_per_condition * input_count(circuit))) }
}
