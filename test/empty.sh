#!/bin/sh
# Runs the built program on a thread of 50,000 empty messages, newest first. A list replies to each,
# and a 0 to that list. Each Jay's count keeps the lists from being resends of each other.
set -eu

awk 'function send(id, parent, body) {
  printf "From - Sat May  1 09:00:00 2027\nFrom: ann@x.org\nMessage-ID: <%s>\n", id
  printf "In-Reply-To: <%s>\n\n%s\n\n", parent, body
}
BEGIN {
  for (n = 50000; n > 0; n--) {
    send("fix" n, "list" n, "Owl, 0")
    send("list" n, "empty" n, "County: Kent\nDate: 2027-05-01\nOwl, 1\nJay, " n)
    send("empty" n, "empty" (n - 1), "It is attached.")
  }
}' > inbox

code=0
"$PROGRAM" --checklists inbox > out 2> err || code=$?
test "$code" = 1
test "$(grep -c 'no checklist was found$' err)" = 50000
test "$(wc -l < err)" -eq 50000
test "$(grep -c '^Observer' out)" = 50000
test "$(grep -c '^Jay' out)" = 50000
test "$(grep -c '^Owl' out)" = 0
