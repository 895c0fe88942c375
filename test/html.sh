#!/bin/sh
# Runs the built program on one HTML message with 50,000 style rules, each of which hides a line
# that's 200,000 badly nested elements deep.
set -eu
. "$(dirname "$0")/helpers.sh"

generate 'BEGIN {
  start(ann, "", "Content-Type: text/html\n")
  print "<style>"
  for (n = 0; n < 50000; n++) printf "#z%d { display: none }\n", n
  print "</style><p>County: Kent<p>Date: 2027-05-01"
  for (n = 0; n < 100000; n++) print "<b><section></b></i>"
  for (n = 0; n < 50000; n++) printf "<p id=z%d>Owl, 1\n", n
  print "<p>Jay, 1"
}' > inbox

"$PROGRAM" inbox > out
printf 'Kent 2027: 1 species\n2027-05-01  Jay  ann@x.org\n' | diff - out
