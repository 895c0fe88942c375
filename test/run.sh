#!/bin/sh
# Tests the output and exit codes of the built program, $PROGRAM. It runs in an empty folder.
set -eu
. "$(dirname "$0")/helpers.sh"

expect_text() {
  grep -qF -- "$2" "$1" || { echo "expected '$2' in $1, but got: $(cat "$1")"; exit 1; }
}

cat > in <<'END'
From ann@x.org Sat May  1 09:00:00 2027
From: Ann Lee <ann@x.org>
Message-ID: <1@x.org>

County: Kent
Date: 2027-05-01
Blue Jay, 3
END
printf 'Kent 2027: 1 species\n2027-05-01  Blue Jay  Ann Lee\n' > expected
expect_exit 0 "$PROGRAM" in
diff expected out

expect_exit 2 "$PROGRAM" missing
expect_text err 'no such file or folder'

expect_exit 2 "$PROGRAM" --no-such-option in
test ! -s out

if [ -w /dev/full ]; then
  expect_exit 3 sh -c '"$PROGRAM" in > /dev/full'
  expect_text err 'the output is incomplete'
fi

expect_exit 0 "$PROGRAM" --help
expect_text out usage
