#!/bin/sh
# Runs the built program with a club list of 20,000 names, saved as on Windows, and a million
# sightings. Each of 20,000 checklists has 48 forms by their codes, a gull and an unknown bird.
set -eu
. "$(dirname "$0")/helpers.sh"

generate 'BEGIN {
  printf "\357\273\277County: Kent, Knet\r\nUncounted: Gull sp., Gull\r\n"
  for (n = 0; n < 4999; n++) {
    printf "Species: Warbler %s, W%s\r\n", word(n, 3), word(n, 3)
    printf "Form: Northern Warbler %s, N%s\r\n", word(n, 3), word(n, 3)
  }
}' > names

generate 'BEGIN {
  for (n = 0; n < 20000; n++) {
    start("o" (n % 300) "@x.org", n)
    printf "County: Knet\nDate: 2027-05-%02d\nGull, 1\nDodo, 1\n", 28 - int(n / 1000)
    for (s = 0; s < 48; s++) printf "N%s, 1\n", word((n * 48 + s) % 4999, 3)
    print ""
  }
}' > inbox

expect_exit 1 "$PROGRAM" --names names inbox
test "$(head -n 1 out)" = 'Kent 2027: 4999 species'
test "$(grep -c '^2027-05-09  Warbler' out)" = 4999
test "$(wc -l < out)" -eq 5000
test "$(grep -c 'unknown bird "Dodo"' err)" = 20000
test "$(wc -l < err)" -eq 20000
