#!/bin/sh
# Checks that a call holds one copy of a condition for each literal that it returns, and only a few
# more, however it ends. The heap is counted and not sampled, so every machine gives the same answer.
spare=10
status=0

# Each copy takes 16,384 more bytes at the second length than at the first.
check() {
  stet eval tests/copies.tests --cost "$1" |
    awk -v spare=$spare -v name="$1" '
      { printed = printed $0 "\n" }
      / => [0-9]+ \(all 2 cases\)$/ { literals = $(NF - 3) }
      /^ *cost for [0-9]+: / { heap[++count] = $9 }
      END {
        if (literals == "" || count != 2) { printf "%s", printed; exit 1 }
        copies = int((heap[2] - heap[1]) / 16384)
        printf "%s: %d copies for %d literals\n", name, copies, literals
        exit copies > literals + spare
      }
    ' || status=1
}

lengths='each(16384, 32768)'
for route in plain back_to_plain named too_many_clauses too_many_with_definitions too_large_step \
  absorbed_step; do
  check "long_literals_in_nnf(:$route, $lengths)"
  for call in cnf dnf cnf_with_helpers dnf_with_helpers; do
    check "long_literals(:$call, :$route, $lengths)"
  done
done

exit $status
