#!/bin/sh
# Runs the built program on a million sightings from one observer, in 10,000 checklists that differ
# in one count. Each is resent with a new Message-ID and its lines reversed, and corrected through
# that resend. One more checklist is sent 50,000 times.
set -eu

awk 'function header(id) {
  printf "From - Sat May  1 09:00:00 2027\nFrom: ann@x.org\nMessage-ID: <%s>\n", id
}
function warbler(s) { printf "Warbler %c%c, 1\n", 97 + int(s / 26), 97 + s % 26 }
BEGIN {
  kent = "\nCounty: Kent\nDate: 2027-05-01"
  for (n = 1; n <= 10000; n++) {
    header("list" n)
    print kent
    for (s = 0; s < 49; s++) warbler(s)
    printf "Wren, %d\n\n", n
    header("fix" n)
    printf "In-Reply-To: <again%d>\n\nWren, 0\n\n", n
    header("again" n)
    printf "%s\nWren, %d\n", kent, n
    for (s = 48; s >= 0; s--) warbler(s)
    print ""
  }
  for (n = 0; n < 50000; n++) {
    header("owl" n)
    printf "%s\nOwl, 1\n\n", kent
  }
}' > inbox

"$PROGRAM" --checklists inbox > out
test "$(grep -c '^Observer' out)" = 10001
test "$(grep -c '^Warbler' out)" = 490000
test "$(grep -c '^Owl' out)" = 1
test "$(grep -c '^Wren' out)" = 0
