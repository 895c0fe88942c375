#!/bin/sh
# Runs the built program on decades of a busy club's mail: 20,000 checklists of 50 species, each
# sent twice. Every checklist has a rarity too, which a reply that comes before it retracts. Its
# count keeps the checklists from being resends of each other.
set -eu

awk 'function header(id, n) {
  printf "From - Sat May  1 09:00:00 2027\nFrom: o%d@x.org\nMessage-ID: <%s%d>\n", n % 300, id, n
}
function word(n) { return sprintf("%c%c", 97 + int(n / 26), 97 + n % 26) }
BEGIN {
  for (n = 0; n < 20000; n++) {
    header("fix", n)
    printf "In-Reply-To: <list%d>\n\nDodo, 0\n\n", n
    for (copy = 0; copy < 2; copy++) {
      header("list", n)
      printf "\nCounty: %s\nDate: 2027-05-%02d\n", word(n % 10), 28 - int(n / 10) % 28
      printf "Dodo, %d\n", n + 1
      for (s = 0; s < 50; s++) printf "Warbler %s, %d\n", word(s), s + 1
      print ""
    }
  }
}' > inbox

"$PROGRAM" inbox > out
test "$(grep -c ' 2027: 50 species$' out)" = 10
test "$(grep -c '^2027-05-01  Warbler' out)" = 500
test "$(wc -l < out)" -eq 519
