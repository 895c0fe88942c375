#!/bin/sh
# Runs the built program on decades of a busy club's mail: 20,000 checklists of 50 species, each
# with a duplicate. Every checklist has a rarity too, which a reply that comes before it retracts.
# Its count keeps the checklists from being resends of each other.
set -eu
. "$(dirname "$0")/helpers.sh"

generate 'BEGIN {
  for (n = 0; n < 20000; n++) {
    observer = "o" (n % 300) "@x.org"
    send(observer, "fix" n, "Dodo, 0", in_reply_to("list" n))
    for (copy = 0; copy < 2; copy++) {
      start(observer, "list" n)
      printf "County: %s\nDate: 2027-05-%02d\n", word(n % 10, 2), 28 - int(n / 10) % 28
      printf "Dodo, %d\n", n + 1
      for (s = 0; s < 50; s++) printf "Warbler %s, %d\n", word(s, 2), s + 1
      print ""
    }
  }
}' > inbox

"$PROGRAM" inbox > out
test "$(grep -c ' 2027: 50 species$' out)" = 10
test "$(grep -c '^2027-05-01  Warbler' out)" = 500
test "$(wc -l < out)" -eq 519
