#!/bin/sh
# Runs the built program on a million sightings from one observer, in 10,000 checklists that differ
# in one count. Each is resent with a new Message-ID and its lines reversed, and corrected through
# that resend. One more checklist is sent 50,000 times.
set -eu
. "$(dirname "$0")/helpers.sh"

generate 'BEGIN {
  for (s = 0; s < 49; s++) {
    warbler = "Warbler " word(s, 2) ", 1"
    forward = forward warbler "\n"
    backward = "\n" warbler backward
  }
  for (n = 1; n <= 10000; n++) {
    send(ann, "list" n, kent forward "Wren, " n)
    send(ann, "fix" n, "Wren, 0", in_reply_to("again" n))
    send(ann, "again" n, kent "Wren, " n backward)
  }
  for (n = 0; n < 50000; n++) send(ann, "owl" n, kent "Owl, 1")
}' > inbox

"$PROGRAM" --checklists inbox > out
test "$(grep -c '^Observer' out)" = 10001
test "$(grep -c '^Warbler' out)" = 490000
test "$(grep -c '^Owl' out)" = 1
test "$(grep -c '^Wren' out)" = 0
