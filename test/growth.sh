#!/bin/sh
# Checks how much more work a rewrite takes when its formula doubles. The work is counted and not
# timed, so a slow or busy machine gives the same answer.
status=0
file=tests/growth.tests

# The call has just two cases, a length and its double, and both have to return true.
at_most() {
  stet eval $file --cost "$2" | awk -v most="$1" -v call="$2" '
    { printed = printed $0 "\n" }
    / => true / { is_right = /all 2 cases/ }
    /^ *cost for [0-9]+: / { work[++count] = $4 }
    END {
      if (!is_right || count != 2) { printf "%s", printed; exit 1 }
      printf "%s: %.1f times the work, and %s is allowed\n", call, work[2] / work[1], most
      exit work[2] > most * work[1]
    }
  ' || status=1
}

# Each level of nesting goes through the form so far. Twice the levels make four times the literals,
# and so eight times the work.
at_most 9 'expands_if_else(each(50, 100))'
for seed in 1 2 3; do
  for call in cnf dnf cnf_with_helpers dnf_with_helpers; do
    at_most 9 "expands_decision_list(:$call, $seed, each(50, 100))"
  done
done

# A chain of one operator is just a list, however it's nested.
at_most 2.5 'predicts_right_chain(each(2000, 4000))'
for seed in 1 2 3; do
  for call in predict nnf 'flat(:cnf)' 'flat(:dnf)' 'flat(:cnf_with_helpers)' 'flat(:dnf_with_helpers)'; do
    at_most 2.5 "flattens_or_chain(:$call, $seed, each(2000, 4000))"
  done
done

# Under a fixed bound, only the formula's length can add to the work.
for shape in if_else in_turn shared_start similar_halves canceling overlapping nested_overlapping; do
  for call in cnf dnf cnf_with_helpers dnf_with_helpers; do
    at_most 2.5 "stops_at_bound(:$call, :$shape, each(1, 2))"
  done
done

# A small filter doesn't read the facts that it can't lead to, and a long list isn't taken in pairs.
at_most 1.1 'filters_beside_catalog(each(500, 1000))'
at_most 2.5 'expands_every_brand(each(2000, 4000))'

# Ranges along chains of facts take at most the square of their number, however they're written.
file=tests/ranges.tests
at_most 5 'finds_gaps_across(each(150, 300))'
for seed in 1 2 3; do
  at_most 5 "finds_gaps($seed, each(100, 200))"
  at_most 5 "finds_overlaps($seed, each(100, 200))"
  for scale in one_chain two_chains with_days; do
    at_most 5 "keeps_bookings(:$scale, $seed, each(100, 200))"
  done
done

exit $status
