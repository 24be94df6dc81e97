#!/bin/sh
# Checks how much more work a rewrite takes when its formula doubles. The work is counted and not
# timed, so a slow or busy machine gives the same answer.
status=0

# The call's last argument is a length and its double. Every case has to return true.
at_most() {
  stet eval tests/growth.tests --cost "$2" | awk -v most="$1" -v call="$2" '
    / => true \(all [0-9]+ cases\)$/ { is_right = 1 }
    /^ *cost for / {
      sub(/ units of work.*/, "")
      if (++count % 2 == 0 && $NF / half > worst) worst = $NF / half
      half = $NF
      next
    }
    { printed = printed $0 "\n" }
    END {
      if (!is_right || count == 0) { printf "%s", printed; exit 1 }
      printf "%s: %.1f times the work, and %s is allowed\n", call, worst, most
      exit worst > most
    }
  ' || status=1
}

# Each level of nesting goes through the form so far. Twice the levels make four times the literals,
# and so eight times the work.
at_most 9 'expands_if_else(each(50, 100))'

exit $status
