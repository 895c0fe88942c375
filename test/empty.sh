#!/bin/sh
# Runs the built program on a thread of 50,000 empty messages, newest first. A list replies to each,
# and a 0 to that list. Each Jay's count keeps the lists from being resends of each other.
set -eu
. "$(dirname "$0")/helpers.sh"

generate 'BEGIN {
  for (n = 50000; n > 0; n--) {
    send(ann, "fix" n, "Owl, 0", in_reply_to("list" n))
    send(ann, "list" n, kent "Owl, 1\nJay, " n, in_reply_to("empty" n))
    send(ann, "empty" n, "It is attached.", in_reply_to("empty" (n - 1)))
  }
}' > inbox

expect_exit 1 "$PROGRAM" --checklists inbox
test "$(grep -c 'no checklist was found$' err)" = 50000
test "$(wc -l < err)" -eq 50000
test "$(grep -c '^Observer' out)" = 50000
test "$(grep -c '^Jay' out)" = 50000
test "$(grep -c '^Owl' out)" = 0
