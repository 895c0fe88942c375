#!/bin/sh
# Runs the built program on threads that are hard to put in order, newest first: one of 50,000
# corrections that leads back to a circle, and 25,000 checklists that each refer to themselves.
set -eu

awk 'function send(id, parent, body) {
  printf "From - Sat May  1 09:00:00 2027\nFrom: ann@x.org\nMessage-ID: <%s>\n", id
  printf "References: <%s>\n\n%s\n\n", parent, body
}
BEGIN {
  for (n = 50000; n > 0; n--) send("fix" n, "fix" (n - 1), "Jay, " n)
  send("fix0", "fix0", "County: Kent\nJay, X, 2027-05-01")
  for (n = 0; n < 25000; n++) {
    send("undo" n, "list" n, "Dodo, 0")
    send("list" n, "list" n, "County: Kent\nDodo, " (n + 1) ", 2027-05-01")
  }
}' > inbox

# A message that refers to itself is reported, since it corrects nothing.
code=0
"$PROGRAM" --checklists inbox > out 2> err || code=$?
test "$code" = 1
test "$(wc -l < err)" -eq 25001
printf 'Observer: ann@x.org\nCounty: Kent\nJay, 50000, 2027-05-01\n' | diff - out
