import ./test_mail { divs }

fn parsed(bytes: [u8]) -> Message { read(bytes, Origin { file: "inbox", number: 1 }) }

// The message's species lines, and then its problems.
fn summary(bytes: [u8]) -> List<Text> {
  content = parsed(bytes).content
  content.entries.map(entry => entry.line.write())
    + content.problems.map(problem => "{problem.reason.name}: {problem.about}")
}

test "a sender is known by their address, whatever its case" {
  expect parsed("From: =?utf-8?Q?Ren=C3=A9e?= <Renee@X.org>\n\n").sender
    == Observer { address: "renee@x.org", name: "Renée" }
  expect parsed("From: ann@x.org\n\n").sender
    == Observer { address: "ann@x.org", name: "ann@x.org" }
  expect parsed("From: \"ann@x.org\" <bob@x.org>\n\n").sender?.address == "bob@x.org"
}

test "a message that doesn't name one sender has none" {
  header = each(
    "To: club@x.org",
    "From: <>",
    "From: Ann",
    "From: Ann <ann@x.org",
    "From: ann@x.org, bob@x.org",
    "From: ann@x.org\nFrom: bob@x.org",
  )

  expect parsed("{header}\n\nJay, 1").sender is none
}

test "a body is decoded" {
  header =
    "Content-Type: text/plain; charset=iso-8859-1\nContent-Transfer-Encoding: quoted-printable"
  expect summary("{header}\n\nM=E9sange bl=\neue, 2\n") == ["Mésange bleue, 2"]
}

test "a message that's cut short is read and reported" {
  expect summary("Content-Type: multipart/mixed; boundary=b\n\n--b\n\nJay, 1\n")
    == ["Jay, 1", "damaged: "]
}

test "a Message-ID is the same however it's laid out" {
  expect parsed("Message-Id:{each(" <a@x>", "\n <a@x> (again)", " a@x")}\n\n").id == "a@x"
  expect parsed(each("To: x\n\n", "Message-ID:\n\n", "Message-ID: <>\n\n")).id is none
}

test "In-Reply-To names the parent, or else the end of References does" {
  expect parsed("References: <a@x> <b@x>\nIn-Reply-To: <c@x>\n\n").reply_to == "c@x"
  expect parsed("References: <a@x>\n <b@x>\n\n").reply_to == "b@x"
  expect parsed("Subject: Re: list\n\n").reply_to is none
}

test "the time that a message was sent allows for its zone" {
  expect parsed("Date: Thu, 1 Jan 1970 {each("02:00 +0100", "01:00")}\n\n").sent_at
    == Moment.epoch() + 1h
  expect parsed("Date: soon\n\n").sent_at is none
}

fn multipart(kind: Str, parts: [Text]) -> Text {
  "Content-Type: multipart/{kind}; boundary=b\n\n{parts.map(part => "--b\n{part}\n").join("")}--b--\n"
}

fn attached(kind: Str, name: Str, base64: Str) -> Text {
  """
    Content-Type: {kind}
    Content-Disposition: attachment; filename="{name}"
    Content-Transfer-Encoding: base64

    {base64}
    """
}

const owl_base64: Str = "T3dsLCAx"  // Owl, 1

test "the body and each attached text file are read once" {
  file = each(
    attached("text/plain", "list", owl_base64),
    attached("application/octet-stream", "LIST.TXT", owl_base64),
    attached("text/plain", "utf-16.txt", "//5PAHcAbAAsACAAMQA="),
    "Content-Disposition: inline; filename=list.txt\n\nOwl, 1",
  )

  expect summary(multipart("mixed", ["\nJay, 1", file])) == ["Jay, 1", "Owl, 1"]
  expect summary(multipart("mixed", ["\nSee attached.", file])) == ["Owl, 1"]
  expect summary(file) == ["Owl, 1"]
}

test "an attachment that isn't read is reported, unless it's a photo or the like" {
  message = multipart("mixed", [
    "\nJay, 1",
    attached("image/jpeg", "owl.jpg", owl_base64),
    attached("application/pdf", "list.pdf", owl_base64),
    attached("text/plain", "owl.txt", "T3ds"),
    "Content-Type: message/rfc822\n\nFrom: bob@x.org\n\nOwl, 1",
  ])

  expect summary(message) == [
    "Jay, 1",
    "unread_attachment: list.pdf",
    "unread_attachment: owl.txt",
    "unread_attachment: message/rfc822",
  ]
}

test "a damaged attachment is read and reported" {
  expect summary(multipart("mixed", [attached("text/plain", "a.txt", "T3ds!LCAx")]))
    == ["Owl, 1", "damaged: a.txt"]
}

test "an attachment in an unknown encoding is reported" {
  file =
    "Content-Disposition: attachment; filename=a.txt\nContent-Transfer-Encoding: x-zip\n\nOwl, 1"
  expect summary(multipart("mixed", ["\nJay, 1", file])) == ["Jay, 1", "Owl, 1", "damaged: a.txt"]
}

test "HTML is read only if there's no plain version" {
  page: Text = "Content-Type: text/html\n\n<p>Owl,&nbsp;1</p><blockquote>Wren, 1</blockquote>"
  expect summary(page) == ["Owl, 1"]
  expect summary(multipart("alternative", ["\nJay, 1", page])) == ["Jay, 1"]
}

test "a file that's shown in the body is still an attachment" {
  header = "In-Reply-To: <a@x>\n"
  inline_file = "Content-Disposition: inline; filename=list.txt\n\n"
  file: Text = "{inline_file}I wrote:\nOwl, 1\n--Original message\nWren, 1"
  body: Text = "\nJay, 1\nAnn wrote:\nCrow, 1"
  nested = "Content-Type: multipart/mixed; boundary=c\n\n--c\n{file}\n--c--"
  expect summary("{header}{multipart("mixed", [file, body])}") == ["Owl, 1", "Jay, 1"]
  expect summary("{header}{multipart("mixed", [body, nested])}") == ["Jay, 1", "Owl, 1"]

  // If it's all that's shown, it's the body.
  expect summary("{header}{inline_file}{body}") == ["Jay, 1"]
}

test "a copy below its From and Subject lines runs to the end of the body" {
  expect summary(multipart("mixed", ["\nJay, 1\n\nFrom: Ann\nSubject: List", "\nOwl, 1"]))
    == ["Jay, 1"]
}

// The lines that generated messages are made of. None of them starts a copy.
table Phrase | text: Str {
  blank      | ""
  prose      | "On the whole a good day"
  county     | "County: Kent"
  date       | "Date: 2027-05-01"
  jay        | "Jay, 1"
  no_jay     | "Jay, 0"
  mistyped   | "2 Owls"
  from       | "From: my yard"
  signature  | "-- "
  quoted     | "> Owl, 1"
  requoted   | "> Bob wrote:"
}

table Start | is_anywhere: Bool | text: Str {
  wrote     | false             | "On 1 May 2027, Ann <ann@x.org> wrote:"
  padded    | false             | " \twrote:\u{a0} "
  ruled     | true              | "-----Original Message-----"
  run_on    | true              | "-------- Original message --------From: Ann Date: 5/1/27"
  shortest  | true              | "  --ORIGINAL MESSAGE"
}

table Thread | header: Str {
  fresh      | ""
  answer     | "In-Reply-To: <a@x>\n"
  referring  | "References: <a@x>\n"
  in_words   | "In-Reply-To: your message of Saturday\n"
}

// How a run of lines is sent. `is_html` doesn't apply to a file.
data Piece { phrases: List<Phrase>, is_html: Bool }

fn Piece.text(self) -> Text { @phrases.map(phrase => "{phrase.text}\n").join("") }

// One part of a body, with `below` after the piece's own lines.
fn Piece.part(self, below: Str = "") -> Text {
  text = "{@text()}{below}"
  if not @is_html { return "Content-Type: text/plain; charset=utf-8\n\n{text}" }
  "Content-Type: text/html; charset=utf-8\n\n{divs(text)}"
}

fn Piece.file(self, below: Str = "") -> Text {
  """
    Content-Type: text/plain; charset=utf-8
    Content-Disposition: attachment; filename=list.txt

    {@text()}{below}
    """
}

fn content_of(thread: Thread, parts: [Text]) -> Submission {
  parsed("{thread.header}{multipart("mixed", parts)}").content
}

fn copy_of(start: Start, copied: Piece) -> Text {
  "{start.text}\n\nSubject: May Day\n{copied.text()}"
}

test "a mistyped sighting is reported, whatever words it begins with" (
  thread: Thread,
  drawn: Text,
  gap: Bool,
  below: Piece,
) {
  letters = drawn.bytes.filter(byte => byte.is_letter()).utf8_lossy()
  written = "{each("a{letters}", "On", "From", "Sent", "Subject", "Date", "Original")} 2 Owls"
  copied = each("", copy_of(:wrote, below), copy_of(:ruled, below))
  body = "\nJay, 1\n{if gap { "\n" } else { "" }}{written}\n{below.text()}{copied}"
  expect content_of(thread, [body]).problems
    .has(Problem { reason: :unreadable_line, about: written })
}

// The phrases, each with that many blank lines above and below it.
fn spaced(phrases: [Phrase], gaps: Gaps) -> Piece {
  blanks = List.filled(gaps, Phrase.blank)
  Piece { phrases: phrases.flat_map(phrase => blanks + [phrase] + blanks), is_html: false }
}

type Gaps = Int where 0 <= it <= 2

// The line has no digit. The other text has a list too, which mustn't make any difference.
test "a line in the middle of a list is reported, and one that stands apart outside it isn't" (
  thread: Thread,
  above: Piece,
  drawn: Text,
  below: Piece,
  gaps: Gaps,
  is_attached: Bool,
) {
  written = "Wren {drawn.bytes.filter(byte => byte.is_letter()).utf8_lossy()}X"
  own = Piece { ..spaced(above.phrases, gaps), is_html: above.is_html }
  rest = "{written}\n{spaced(below.phrases, gaps).text()}"
  other = Piece { phrases: [:county, :jay], is_html: false }
  parts = if is_attached { [other.part(), own.file(rest)] } else { [own.part(rest), other.file()] }
  is_reported =
    content_of(thread, parts).problems.has(Problem { reason: :unreadable_line, about: written })

  unsigned = below.phrases[..below.phrases.find(:signature) else below.phrases.size]
  is_in_list = not above.phrases.has(:signature)
    and above.phrases.any(phrase => phrase is :county | :date | :jay | :no_jay)
    and unsigned.any(phrase => phrase is :jay | :no_jay)
  if is_in_list or gaps > 0 { expect is_reported == is_in_list }
}

// A file may be attached, or shown among the parts of the body.
test "something is counted or reported for each message and each file" (
  thread: Thread,
  sent: Piece,
  is_signed: Bool,
) {
  own = Piece {
    ..sent,
    phrases: if is_signed { [Phrase.signature] + sent.phrases } else { sent.phrases },
  }

  alone = content_of(thread, [own.part()])
  expect not alone.entries.is_empty() or not alone.problems.is_empty()

  file = own.file().replace("attachment;", each("attachment;", "inline;"))
  both = content_of(thread, [file, "\nWren, 1"])
  expect both.entries.size > 1 or not both.problems.is_empty()
}

// A notice quotes its line as it was written, so this leaves the quotations out.
fn without_quotations(content: Submission) -> Submission {
  Submission {
    ..content,
    problems: content.problems.map(problem => Problem { reason: problem.reason }),
  }
}

// Each mark is a position, and whether the asterisk there is a word of its own. That can only be
// so where there's a space already, or at the start.
test "a heading reads the same with asterisks anywhere in it as without" (
  thread: Thread,
  above: Piece,
  marks: List<(u8, Bool)>,
  below: Piece,
) {
  plain = each("County: St. Mary's County", "date : 2027-05-08", "County:", "Date: last Saturday")
  var starred = copy plain
  for (position, is_word) in marks {
    at = Int(position) % (starred.size + 1)
    starred.insert(at, if is_word and (at == 0 or starred[at - 1] == ' ') { "* " } else { "*" })
  }

  with_stars = "{starred}\n{below.text()}"
  without = "{plain}\n{below.text()}"
  expect without_quotations(content_of(thread, [above.part(with_stars), above.file(with_stars)]))
    == without_quotations(content_of(thread, [above.part(without), above.file(without)]))
}

test "a body reads the same in several parts as in one" (thread: Thread, pieces: List<Piece>) {
  picture = attached("image/jpeg", "owl.jpg", owl_base64)
  whole = Piece {
    phrases: pieces.flat_map(piece => piece.phrases + [Phrase.blank]),
    is_html: false,
  }

  expect content_of(thread, pieces.map(piece => piece.part()) + [picture])
    == content_of(thread, [whole.part(), picture])
}

// A picture in a body splits it into parts, so a copy may go on in `rest`.
test "a body reads the same with a copy at its end as without" (
  thread: Thread,
  start: Start,
  first: Piece,
  own: Piece,
  copied: Piece,
  rest: Piece,
  file: Piece,
) {
  if thread is :fresh and not start.is_anywhere { return }
  with_copy = [first.part(), own.part(copy_of(start, copied)), file.file(), rest.part()]
  expect content_of(thread, with_copy)
    == content_of(thread, [first.part(), own.part(), file.file()])
}

test "an attachment reads the same with a copy at its end as without" (
  thread: Thread,
  start: Start,
  body: Piece,
  own: Piece,
  copied: Piece,
  other: Piece,
) {
  if not start.is_anywhere { return }
  expect content_of(thread, [body.part(), own.file(copy_of(start, copied)), other.file()])
    == content_of(thread, [body.part(), own.file(), other.file()])
}

// Here a From line of the sender's own could start the copy, as README.md says, so `own` ends with
// enough blank lines to put it out of the Subject line's reach.
test "a text reads the same with a copied header and message at its end as without" (
  thread: Thread,
  own: Piece,
  is_bold: Bool,
  is_ruled: Bool,
  copied: Piece,
  rest: Piece,
) {
  gap = "\n".repeat(if own.phrases.has(:from) { 12 } else { 0 })
  star = if is_bold { "*" } else { "" }
  header = "{star}From:{star} Ann\nDate: 2027-04-30\nTo: club\n{star}Subject:{star} May Day\n"
  rule = if is_ruled { "{"_".repeat(32)}\n" } else { "" }
  below = "{gap}{rule}{header}\n{copied.text()}"
  expect content_of(thread, [own.part(below), rest.part()]) == content_of(thread, [own.part()])
  expect content_of(thread, [own.file(below), rest.file()])
    == content_of(thread, [own.file(), rest.file()])
}

test "\"wrote:\" hides nothing above a quotation, in a file or outside a reply" (
  thread: Thread,
  above: Piece,
  below: Piece,
) {
  wrote = "Ann wrote:\n{below.text()}"
  bare = "\n{below.text()}"
  quotation = " \n> Owl, 1\n{below.text()}"
  expect content_of(thread, [above.part("Ann wrote:\n{quotation}")])
    == content_of(thread, [above.part("\n{quotation}")])
  expect content_of(thread, [above.file(wrote)]) == content_of(thread, [above.file(bare)])
  expect content_of(:fresh, [above.part(wrote)]) == content_of(:fresh, [above.part(bare)])
}
