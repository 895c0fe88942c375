# What the scripts share. It has no #! line, so it isn't run as a test.

# Runs an awk program that prints test data, and lets it use the definitions below. `send` prints
# one message of an mbox, and `start` just its headers, for a body that's printed line by line.
# `headers` is any other header lines. `word` spells a number in letters, for use in a name.
generate() {
  awk 'function start(sender, id, headers) {
    printf "From - Sat May  1 09:00:00 2027\nFrom: %s\n", sender
    if (id != "") printf "Message-ID: <%s>\n", id
    printf "%s\n", headers
  }
  function send(sender, id, body, headers) {
    start(sender, id, headers)
    printf "%s\n\n", body
  }
  function in_reply_to(id) { return "In-Reply-To: <" id ">\n" }
  function references(id) { return "References: <" id ">\n" }
  function word(n, size) {
    return size == 0 ? "" : word(int(n / 26), size - 1) sprintf("%c", 97 + n % 26)
  }
  BEGIN {
    ann = "ann@x.org"
    kent = "County: Kent\nDate: 2027-05-01\n"
  }
  '"$1"
}

# Runs a command, saves what it prints in the files out and err, and checks its exit code.
expect_exit() {
  expected_code=$1
  shift
  code=0
  "$@" > out 2> err || code=$?
  if [ "$code" != "$expected_code" ]; then
    echo "$*: expected exit code $expected_code, but got $code: $(head err)"
    exit 1
  fi
}
