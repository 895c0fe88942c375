fn parsed(bytes: [u8]) -> Message { read(bytes, Origin { file: "inbox", number: 1 }) }

// The message's species lines, and then its problems.
fn summary(bytes: [u8]) -> List<Text> {
  content = parsed(bytes).content
  content.entries.map(entry => entry.line.write())
    + content.problems.map(problem => "{problem.reason.name}: {problem.about}")
}

test "a sender is known by their address, whatever its case" {
  expect parsed("From: =?utf-8?Q?Ren=C3=A9e?= <Renee@X.org>\n\n").sender
    == Observer { address: "renee@x.org", name: "Renée" }
  expect parsed("From: ann@x.org\n\n").sender
    == Observer { address: "ann@x.org", name: "ann@x.org" }
  expect parsed("From: \"ann@x.org\" <bob@x.org>\n\n").sender?.address == "bob@x.org"
}

test "a message that doesn't name one sender has none" {
  header = each(
    "To: club@x.org",
    "From: <>",
    "From: Ann",
    "From: Ann <ann@x.org",
    "From: ann@x.org, bob@x.org",
    "From: ann@x.org\nFrom: bob@x.org",
  )

  expect parsed("{header}\n\nJay, 1").sender is none
}

test "a body is decoded" {
  header =
    "Content-Type: text/plain; charset=iso-8859-1\nContent-Transfer-Encoding: quoted-printable"
  expect summary("{header}\n\nM=E9sange bl=\neue, 2\n") == ["Mésange bleue, 2"]
}

test "a message that's cut short is read and reported" {
  expect summary("Content-Type: multipart/mixed; boundary=b\n\n--b\n\nJay, 1\n")
    == ["Jay, 1", "damaged: "]
}

test "a Message-ID is the same however it's laid out" {
  expect parsed("Message-Id:{each(" <a@x>", "\n <a@x> (again)", " a@x")}\n\n").id == "a@x"
  expect parsed(each("To: x\n\n", "Message-ID:\n\n", "Message-ID: <>\n\n")).id is none
}

test "In-Reply-To names the parent, or else the end of References does" {
  expect parsed("References: <a@x> <b@x>\nIn-Reply-To: <c@x>\n\n").reply_to == "c@x"
  expect parsed("References: <a@x>\n <b@x>\n\n").reply_to == "b@x"
  expect parsed("Subject: Re: list\n\n").reply_to is none
}

test "the time that a message was sent allows for its zone" {
  expect parsed("Date: Thu, 1 Jan 1970 {each("02:00 +0100", "01:00")}\n\n").sent_at
    == Moment.epoch() + 1h
  expect parsed("Date: soon\n\n").sent_at is none
}
