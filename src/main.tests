// These tests run the real main on a simulated machine.
import tasks
import server/scenarios { CommandResult, run_command, start_command, write_file }

fn with_tool(scene: fn()) { scenarios.run(main, autostart: false, scene) }

// One message of an mbox file. `headers` is any other header lines.
fn email(sender: Str, id: Str, body: Str, headers: Str = "") -> Text {
  "From - Sat May  1 09:00:00 2027\nFrom: {sender}\nMessage-ID: <{id}>\n{headers}\n{body}\n\n"
}

const ann: Str = "Ann Lee <ann@x.org>"
const bob: Str = "Bob <bob@x.org>"
const kent: Str = "County: Kent\nDate: 2027-05-01\n"

fn merged(messages: [Text], arguments: Str = "") -> CommandResult {
  write_file("inbox", messages.join(""))
  run_command("inbox {arguments}")
}

test "checklists are merged into a list for each county and year" with scenarios {
  with_tool(() => {
    result = merged([
      email(bob, "1", "County: York\nOwl, 1, 2027-01-01\nOwl, 2, 2026-12-31"),
      email(bob, "2", "{kent}Blue Jay, 3\nWren, 1\nCrow, X"),
      email(ann, "3", "{kent}blue jay, 1\nWren, 1, 2027-04-30\nBlue Jay, 2"),
    ])

    expect result == CommandResult {
      stdout: """
        Kent 2027: 3 species
        2027-04-30  Wren      Ann Lee
        2027-05-01  Blue Jay  Ann Lee; Bob
        2027-05-01  Crow      Bob

        York 2026: 1 species
        2026-12-31  Owl  Bob

        York 2027: 1 species
        2027-01-01  Owl  Bob

        """,
    }
  })
}

test "what can't be used is reported, and the rest is counted" with scenarios {
  with_tool(() => {
    result = merged([
      email(ann, "1", "{kent}Jay, 1\nDate: \u{1b}[2J", "Subject: May Day\n"),
      email("", "2", "{kent}Owl, 1"),
    ])

    expect result == CommandResult {
      exit_code: 1,
      stdout: "Kent 2027: 1 species\n2027-05-01  Jay  Ann Lee\n",
      stderr: """
        birdlist: inbox: message 1 from ann@x.org (May Day): "Date: \u{fffd}[2J": not a date like 2027-05-01
        birdlist: inbox: message 2: not counted, since it doesn't name exactly one sender

        """,
    }
  })
}

test "with no file, standard input is read" with scenarios {
  with_tool(() => {
    expect run_command("", input: email(ann, "1", "{kent}Jay, 1"))
      == CommandResult { stdout: "Kent 2027: 1 species\n2027-05-01  Jay  Ann Lee\n" }
    expect run_command("", input: "") == CommandResult {}
  })
}

test "no list is printed if a file can't be read" with scenarios {
  with_tool(() => {
    messages = [email(ann, "1", "{kent}Jay, 1")]
    write_file("notes", "Jay, 1\n")
    expect merged(messages, "x")
      == CommandResult { exit_code: 2, stderr: "birdlist: x: no such file or folder\n" }
    expect merged(messages, "notes")
      == CommandResult { exit_code: 2, stderr: "birdlist: notes: not an mbox file\n" }
  })
}

test "a reader that goes away ends the tool with 141" with scenarios {
  with_tool(() => {
    write_file("inbox", email(ann, "1", "{kent}Jay, 1"))
    process = start_command("inbox")
    process.close_output()
    expect process.wait_for_exit(1m) == 141
  })
}

test "a Message-ID that's been seen changes nothing, in any file" with scenarios {
  with_tool(() => {
    first = email(ann, "1", "{kent}Jay, 1")
    altered = email(each(ann, bob), "1", "{kent}Owl, 1\nJay, 1, 2027-01-01\nWren, some")
    write_file("later", altered)
    expect merged([first, first, altered], "later") == merged([first])
  })
}

test "messages with no Message-ID aren't resends of each other" with scenarios {
  with_tool(() => {
    expect merged([email(ann, "", "{kent}Jay, 1"), email(bob, "", "{kent}Jay, 1")])
      == CommandResult { stdout: "Kent 2027: 1 species\n2027-05-01  Jay  Ann Lee; Bob\n" }
  })
}

fn reply(sender: Str, id: Str, parent: Str, body: Str, headers: Str = "") -> Text {
  email(sender, id, body, "In-Reply-To: <{parent}>\n{headers}")
}

test "a retraction passes the first-seen date on, and the last one removes the species"
    with scenarios {
  with_tool(() => {
    var messages: List<Text> = [
      email(ann, "a", "{kent}Jay, 1"),
      email(ann, "b", "County: Kent\nJay, 1, 2027-06-01"),
      reply("ANN@x.org", "c", "a", "Jay, 0\n\n> Jay, 1"),
    ]

    expect merged(messages)
      == CommandResult { stdout: "Kent 2027: 1 species\n2027-06-01  Jay  Ann Lee\n" }
    messages.push(reply(ann, "d", "b", "Jay, 0"))
    expect merged(messages) == CommandResult {}

    // A late resend doesn't bring it back.
    expect merged(messages + [messages[0]]) == CommandResult {}
  })
}

test "a reply to one's own correction corrects the same checklist" with scenarios {
  with_tool(() => {
    result = merged([
      email(ann, "a", "{kent}Jay, 1\nWren, 1"),
      reply(ann, "b", "a", "Owl, 1"),
      reply(ann, "c", each("a", "b"), "Owl, 0\nJay, 0"),
    ])

    expect result == CommandResult { stdout: "Kent 2027: 1 species\n2027-05-01  Wren  Ann Lee\n" }
  })
}

test "someone else's reply retracts nothing, but may be their own checklist" with scenarios {
  with_tool(() => {
    result = merged([email(ann, "a", "{kent}Jay, 1"), reply(bob, "b", "a", "{kent}Jay, 0\nOwl, 1")])

    expect result == CommandResult {
      exit_code: 1,
      stdout: "Kent 2027: 2 species\n2027-05-01  Jay  Ann Lee\n2027-05-01  Owl  Bob\n",
      stderr: """
        birdlist: inbox: message 2 from bob@x.org: "In-Reply-To: <a>": retracts nothing, since it isn't a reply to a checklist of the sender's
        birdlist: inbox: message 2 from bob@x.org: "Jay, 0": ignored, since there's no such sighting to retract

        """,
    }
  })
}

test "a checklist can't be taken over by reusing its Message-ID" with scenarios {
  with_tool(() => {
    result = merged([
      email(ann, "a", "{kent}Jay, 1"),
      email(bob, "a", "{kent}Jay, 1"),
      reply("\"ann@x.org\" <bob@x.org>", "b", "a", "Jay, 0"),
    ])

    expect result.stdout == "Kent 2027: 1 species\n2027-05-01  Jay  Ann Lee\n"
  })
}

test "the latest correction wins, even in an inbox that's newest first" with scenarios {
  with_tool(() => {
    result = merged([
      reply(ann, "c", "a", "Jay, 1, 2027-05-03", "Date: 4 May 2027 08:00 -0400\n"),
      reply(ann, "b", "a", "Jay, 1, 2027-05-02", "Date: 4 May 2027 09:00 +0000\n"),
      email(ann, "a", "{kent}Jay, 1"),
    ])

    expect result == CommandResult { stdout: "Kent 2027: 1 species\n2027-05-03  Jay  Ann Lee\n" }
  })
}

test "--checklists writes back the lines that stand" with scenarios {
  with_tool(() => {
    messages = [
      email(ann, "a", "{kent}Jay,03\nWren, x\nOwl, 1"),
      email(bob, "b", "{kent}Jay, 1\nCounty: York\nOwl, 2, 2027-04-30"),
      email(bob, "c", "{kent}Crow, 1"),
      reply(ann, "d", "a", "Owl, 0"),
      reply(bob, "e", "c", "Crow, 0"),
    ]

    expect merged(messages, "--checklists") == CommandResult {
      stdout: """
        Observer: ann@x.org
        County: Kent
        Jay, 3, 2027-05-01
        Wren, X, 2027-05-01

        Observer: bob@x.org
        County: Kent
        Jay, 1, 2027-05-01
        County: York
        Owl, 2, 2027-04-30

        """,
    }
  })
}

const may_day: Str = "County: Kent\nDate: 2027-05-01\nBlue Jay, 3\nCooper's Hawk, 1\nOsprey, 2"
const ann_wrote: Str = "On Saturday, May 1, 2027, Ann Lee <ann@x.org> wrote:"

const without_hawk: Str =
  "Kent 2027: 2 species\n2027-05-01  Blue Jay  Ann Lee\n2027-05-01  Osprey    Ann Lee\n"

fn with_hawk(date: Str) -> Text {
  """
    Kent 2027: 3 species
    {date}  Blue Jay       Ann Lee
    {date}  Cooper's Hawk  Ann Lee
    {date}  Osprey         Ann Lee

    """
}

fn after_own_reply(body: Str, headers: Str = "") -> CommandResult {
  merged([email(ann, "a", may_day), reply(ann, "b", "a", body, headers)])
}

fn divs(text: Str) -> Text {
  text.replace("<", "&lt;").lines().map(written => "<div>{written}<br></div>").join("")
}

test "a retraction holds above an unmarked copy" with scenarios {
  start = each(ann_wrote, "-------- Original message --------From: Ann Lee <ann@x.org>")
  body = "Cooper's Hawk, 0\n\n{start}\n\n{may_day}"
  with_tool(() => {
    expect after_own_reply(body) == CommandResult { stdout: without_hawk }
    expect after_own_reply(divs(body), "Content-Type: text/html\n")
      == CommandResult { stdout: without_hawk }
  })
}

test "nobody is credited with the birds in a copy" with scenarios {
  with_tool(() => {
    result = merged([
      email(ann, "a", may_day),
      reply(bob, "b", "a", "Nice list!\n    {ann_wrote}  \n \n {may_day}"),
      reply(ann, "c", "a", "Cooper's Hawk, 0"),
    ])

    expect result == CommandResult {
      exit_code: 1,
      stdout: without_hawk,
      stderr: "birdlist: inbox: message 2 from bob@x.org: no checklist was found\n",
    }
  })
}

test "a heading above a copy moves the checklist" with scenarios {
  start =
    "-------- Original message --------From: Ann Lee <ann@x.org> Date: 5/1/27 Subject: May Day"
  with_tool(() => {
    expect after_own_reply("Date: 2027-05-02\n{start}\n{may_day}")
      == CommandResult { stdout: with_hawk("2027-05-02") }
  })
}

test "an attachment is read after a body that ends with a copy" with scenarios {
  body = """
    --b
    Content-Type: text/plain

    The fix is attached.

    On Saturday, May 1, 2027, Ann Lee
    <ann@x.org> wrote:
    {may_day}
    --b
    Content-Type: text/plain
    Content-Disposition: attachment; filename=fix.txt

    Cooper's Hawk, 0
    --b--
    """

  with_tool(() => {
    expect after_own_reply(body, "Content-Type: multipart/mixed; boundary=b\n")
      == CommandResult { stdout: without_hawk }
  })
}

test "a correction below a marked quotation is read" with scenarios {
  page = "{divs(ann_wrote)}<blockquote>{divs(may_day)}</blockquote><div>Cooper's Hawk, 0</div>"
  with_tool(() => {
    expect after_own_reply("{ann_wrote}\n\n> Cooper's Hawk, 1\n\nCooper's Hawk, 0")
      == CommandResult { stdout: without_hawk }
    expect after_own_reply(page, "Content-Type: text/html\n")
      == CommandResult { stdout: without_hawk }
  })
}

test "a checklist that isn't a reply is read below \"wrote:\"" with scenarios {
  with_tool(() => {
    expect merged([email(ann, "a", "I kept notes, and this is what I wrote:\n\n{may_day}")])
      == CommandResult { stdout: with_hawk("2027-05-01") }
  })
}

// The model has few of each thing, so that messages often overlap. Each is in its printed order.
type Who = ann | bob
type Place = kent | york
type Bird = jay | owl

table Day  | year: Int | text: Str {
  eve      | 2026      | "2026-12-31"
  new_year | 2027      | "2027-01-01"
  may      | 2027      | "2027-05-01"
}

data Seen { place: Place, day: Day, bird: Bird }

// `parent` and `resent` choose among the letters so far. A resend reuses that letter's Message-ID.
// `copied` is sent as an unmarked copy of an old message, so the model takes no notice of it.
data Letter {
  who: Who,
  parent: u8?,
  resent: u8?,
  lines: List<(Seen, Bool)>,
  copied: List<(Seen, Bool)>,
}

// `list` is the position of the letter that began the checklist.
data Standing { list: Int, who: Who, seen: Seen }

fn lines_text(lines: [(Seen, Bool)]) -> Text {
  var text = ""
  for (seen, is_zero) in lines {
    count = if is_zero { 0 } else { 2 }
    text.add("County: {seen.place.name}\n{seen.bird.name}, {count}, {seen.day.text}\n")
  }

  text
}

fn letter_text(letter: Letter, id: Int, parent: Int?) -> Text {
  var body = lines_text(letter.lines), headers = "Date: 1 Jun {2000 + id} 09:00 +0000\n"
  if parent is some(other) { headers.add("In-Reply-To: <{other}>\n") }
  if not letter.copied.is_empty() {
    start = if parent is none { "-- Original message" } else { ann_wrote }
    body.add("{start}\n{lines_text(letter.copied)}")
  }

  email("{letter.who.name} <{letter.who.name}@x.org>", "{id}", body, headers)
}

fn model_apply(edit standing: List<Standing>, list: Int, letter: Letter) {
  before = standing.filter(old_one => old_one.list == list).map(old_one => old_one.seen)
  for (seen, is_zero) in letter.lines {
    is_single = Set.of(before.filter(other => other.bird == seen.bird)).size == 1
    standing.retain(other => {
      is_moved = is_single and not is_zero and other.seen.bird == seen.bird
      not (other.list == list and (other.seen == seen or is_moved))
    })
  }

  for (seen, is_zero) in letter.lines {
    if not is_zero { standing.push(Standing { list, who: letter.who, seen }) }
  }
}

fn model_output(standing: [Standing]) -> Text {
  var tables = List<Text>()
  for place in Place.all {
    for year in [2026, 2027] {
      var rows = "", listed = List<Bird>()
      for day in Day.all.filter(day => day.year == year) {
        for bird in Bird.all {
          seen = Seen { place, day, bird }
          credit = Who.all.filter(who => standing.any(one => one.who == who and one.seen == seen))
          if credit.is_empty() or listed.has(bird) { continue }
          listed.push(bird)
          rows.add("{day.text}  {bird.name}  {credit.map(who => who.name).join("; ")}\n")
        }
      }

      if not listed.is_empty() {
        tables.push("{place.name} {year}: {listed.size} species\n{rows}")
      }
    }
  }

  tables.join("\n")
}

test "matches a simple model" (letters: List<Letter>, is_newest_first: Bool) with scenarios {
  var originals = List<Text>(), resends = List<Text>()
  var sent = List<(Who, Int)>(), standing = List<Standing>()
  for letter in letters {
    parent = if sent.is_empty() { none } else { letter.parent.map(n => Int(n) % sent.size) }
    if letter.resent is some(n) and n % 3 == 0 and not sent.is_empty() {
      resends.push(letter_text(letter, Int(n) / 3 % sent.size, parent))
      continue
    }

    list = if parent is some(at) and sent[at].0 == letter.who { sent[at].1 } else { sent.size }
    originals.push(letter_text(letter, sent.size, parent))
    sent.push((letter.who, list))
    model_apply(edit standing, list, letter)
  }

  if is_newest_first { originals.reverse() }
  with_tool(() => {
    expect merged(originals + resends).stdout == model_output(standing)
  })
}

const varied: Str = """
  From: Ann <ann@x.org>
  Message-ID: <a>
  In-Reply-To: <b>
  Date: 1 May 2027 09:00 +0100
  Content-Type: multipart/mixed; boundary=b

  --b
  Content-Type: text/html

  <p>County: Kent<br>Jay, 1, 2027-05-01</p><blockquote>Owl, 1</blockquote>
  --b
  Content-Disposition: attachment; filename=a.txt
  Content-Transfer-Encoding: base64

  T3dsLCAx
  --b--
  """

// Changes one byte of a valid message, or truncates the message there.
test "damaged input doesn't hang the program" (position: u16, new_byte: u8?) {
  var input = copy varied.bytes
  index = Int(position) % input.size
  if new_byte is some(byte) { input[index] = byte } else { input.truncate(index) }
  _ = tasks.isolated(limits: tasks.Limits { cpu: :total(1s), memory: 1 << 28 }, () => {
    var received = Inbox()
    received.add(mail.read(input, Origin { file: "inbox", number: 1 }))
    report.year_lists(year_lists.first_seen(merge(received).0.checklists)).size
  })
}
