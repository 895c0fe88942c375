fn parsed(bytes: [u8]) -> Message { read(bytes, Origin { file: "inbox", number: 1 }) }

// The message's species lines, and then its problems.
fn summary(bytes: [u8]) -> List<Text> {
  content = parsed(bytes).content
  content.entries.map(entry => entry.line.write())
    + content.problems.map(problem => "{problem.reason.name}: {problem.about}")
}

test "a sender is known by their address, whatever its case" {
  expect parsed("From: =?utf-8?Q?Ren=C3=A9e?= <Renee@X.org>\n\n").sender
    == Observer { address: "renee@x.org", name: "Renée" }
  expect parsed("From: ann@x.org\n\n").sender
    == Observer { address: "ann@x.org", name: "ann@x.org" }
  expect parsed("From: \"ann@x.org\" <bob@x.org>\n\n").sender?.address == "bob@x.org"
}

test "a message that doesn't name one sender has none" {
  header = each(
    "To: club@x.org",
    "From: <>",
    "From: Ann",
    "From: Ann <ann@x.org",
    "From: ann@x.org, bob@x.org",
    "From: ann@x.org\nFrom: bob@x.org",
  )

  expect parsed("{header}\n\nJay, 1").sender is none
}

test "a body is decoded" {
  header =
    "Content-Type: text/plain; charset=iso-8859-1\nContent-Transfer-Encoding: quoted-printable"
  expect summary("{header}\n\nM=E9sange bl=\neue, 2\n") == ["Mésange bleue, 2"]
}

test "a message that's cut short is read and reported" {
  expect summary("Content-Type: multipart/mixed; boundary=b\n\n--b\n\nJay, 1\n")
    == ["Jay, 1", "damaged: "]
}

test "a Message-ID is the same however it's laid out" {
  expect parsed("Message-Id:{each(" <a@x>", "\n <a@x> (again)", " a@x")}\n\n").id == "a@x"
  expect parsed(each("To: x\n\n", "Message-ID:\n\n", "Message-ID: <>\n\n")).id is none
}

test "In-Reply-To names the parent, or else the end of References does" {
  expect parsed("References: <a@x> <b@x>\nIn-Reply-To: <c@x>\n\n").reply_to == "c@x"
  expect parsed("References: <a@x>\n <b@x>\n\n").reply_to == "b@x"
  expect parsed("Subject: Re: list\n\n").reply_to is none
}

test "the time that a message was sent allows for its zone" {
  expect parsed("Date: Thu, 1 Jan 1970 {each("02:00 +0100", "01:00")}\n\n").sent_at
    == Moment.epoch() + 1h
  expect parsed("Date: soon\n\n").sent_at is none
}

fn multipart(kind: Str, parts: [Text]) -> Text {
  "Content-Type: multipart/{kind}; boundary=b\n\n{parts.map(part => "--b\n{part}\n").join("")}--b--\n"
}

fn attached(kind: Str, name: Str, base64: Str) -> Text {
  """
    Content-Type: {kind}
    Content-Disposition: attachment; filename="{name}"
    Content-Transfer-Encoding: base64

    {base64}
    """
}

const owl_base64: Str = "T3dsLCAx"  // Owl, 1

test "the body and each attached text file are read once" {
  file = each(
    attached("text/plain", "list", owl_base64),
    attached("application/octet-stream", "LIST.TXT", owl_base64),
    attached("text/plain", "utf-16.txt", "//5PAHcAbAAsACAAMQA="),
    "Content-Disposition: inline; filename=list.txt\n\nOwl, 1",
  )

  expect summary(multipart("mixed", ["\nJay, 1", file])) == ["Jay, 1", "Owl, 1"]
  expect summary(multipart("mixed", ["\nSee attached.", file])) == ["Owl, 1"]
  expect summary(file) == ["Owl, 1"]
}

test "an attachment that isn't read is reported, unless it's a photo or the like" {
  message = multipart("mixed", [
    "\nJay, 1",
    attached("image/jpeg", "owl.jpg", owl_base64),
    attached("application/pdf", "list.pdf", owl_base64),
    attached("text/plain", "owl.txt", "T3ds"),
    "Content-Type: message/rfc822\n\nFrom: bob@x.org\n\nOwl, 1",
  ])

  expect summary(message) == [
    "Jay, 1",
    "unread_attachment: list.pdf",
    "unread_attachment: owl.txt",
    "unread_attachment: message/rfc822",
  ]
}

test "a damaged attachment is read and reported" {
  expect summary(multipart("mixed", [attached("text/plain", "a.txt", "T3ds!LCAx")]))
    == ["Owl, 1", "damaged: a.txt"]
}

test "HTML is read only if there's no plain version" {
  page: Text = "Content-Type: text/html\n\n<p>Owl,&nbsp;1</p><blockquote>Wren, 1</blockquote>"
  expect summary(page) == ["Owl, 1"]
  expect summary(multipart("alternative", ["\nJay, 1", page])) == ["Jay, 1"]
}
