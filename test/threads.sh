#!/bin/sh
# Runs the built program on threads that are hard to put in order, newest first: one of 50,000
# corrections that leads back to a circle, and 25,000 checklists that each refer to themselves.
set -eu
. "$(dirname "$0")/helpers.sh"

generate 'BEGIN {
  for (n = 50000; n > 0; n--) send(ann, "fix" n, "Jay, " n, references("fix" (n - 1)))
  send(ann, "fix0", "County: Kent\nJay, X, 2027-05-01", references("fix0"))
  for (n = 0; n < 25000; n++) {
    send(ann, "undo" n, "Dodo, 0", references("list" n))
    send(ann, "list" n, "County: Kent\nDodo, " (n + 1) ", 2027-05-01", references("list" n))
  }
}' > inbox

# A message that refers to itself is reported, since it corrects nothing.
expect_exit 1 "$PROGRAM" --checklists inbox
test "$(wc -l < err)" -eq 25001
printf 'Observer: ann@x.org\nCounty: Kent\nJay, 50000, 2027-05-01\n' | diff - out
