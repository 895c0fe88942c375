// The command's files, streams and exit codes. The rules have their tests in end_to_end/.
import tasks
import server/scenarios { CommandResult, run_command, start_command, write_file }
import ./test_mail { email, reply }
import ./end_to_end/helpers { ann, damaged, kent, may_day, merged, notice_for }

// Runs a scene in which each command is the real main, on a simulated machine.
pub fn with_tool(scene: fn()) { scenarios.run(main, autostart: false, scene) }

test "with no file, standard input is read" with scenarios {
  with_tool(() => {
    expect run_command("", input: email(ann, "1", "{kent}Jay, 1"))
      == CommandResult { stdout: "Kent 2027: 1 species\n2027-05-01  Jay  Ann Lee\n" }
    expect run_command("", input: "") == CommandResult {}
  })
}

test "no list is printed if a file can't be read" with scenarios {
  with_tool(() => {
    messages = [email(ann, "1", "{kent}Jay, 1")]
    write_file("notes", "Jay, 1\n")
    expect merged(messages, "x")
      == CommandResult { exit_code: 2, stderr: "birdlist: x: no such file or folder\n" }
    expect merged(messages, "notes")
      == CommandResult { exit_code: 2, stderr: "birdlist: notes: not an mbox file\n" }
  })
}

test "a reader that goes away ends the tool with 141" with scenarios {
  with_tool(() => {
    write_file("inbox", email(ann, "1", "{kent}Jay, 1"))
    process = start_command("inbox")
    process.close_output()
    expect process.wait_for_exit(1m) == 141
  })
}

test "an inbox that stops in the middle of a line is reported" with scenarios {
  whole = email(ann, "1", "{kent}Jay, 12, 2027-05-09")
  with_tool(() => {
    expect merged([whole.trim_suffix("2, 2027-05-09\n\n")]) == CommandResult {
      exit_code: 1,
      stdout: "Kent 2027: 1 species\n2027-05-01  Jay  Ann Lee\n",
      stderr: notice_for(1, damaged),
    }
  })
}

// A cut between two lines can't be seen.
test "an inbox that's cut anywhere inside a line isn't called clean" (position: u16, is_crlf: Bool)
    with scenarios {
  messages = email(ann, "1", may_day) + reply(ann, "2", "1", "Osprey, 12, 2027-05-09\n\nThanks")
  whole = if is_crlf { messages.replace("\n", "\r\n") } else { messages }
  cut = whole[..1 + Int(position) % whole.size]
  with_tool(() => {
    expect merged([whole]).exit_code == 0
    expect cut.ends_with("\n") or merged([cut]).exit_code != 0
  })
}

test "a mail server's record of its folder isn't a message" with scenarios {
  record = email(
    "Mail System Internal Data <daemon@x.org>",
    "0",
    "Not a real message.",
    "Subject: DON'T DELETE THIS MESSAGE -- FOLDER INTERNAL DATA\nX-IMAP: 1 2\n",
  )
  with_tool(() => { expect merged([record]) == CommandResult {} })
}

const varied: Str = """
  From: Ann <ann@x.org>
  Message-ID: <a>
  In-Reply-To: <b>
  Date: 1 May 2027 09:00 +0100
  Content-Type: multipart/mixed; boundary=b

  --b
  Content-Type: text/html

  <p>County: Kent<br>Jay, 1, 2027-05-01</p><blockquote>Owl, 1</blockquote>
  --b
  Content-Disposition: attachment; filename=a.txt
  Content-Transfer-Encoding: base64

  T3dsLCAx
  --b--
  """

// Changes one byte of a valid message, or truncates the message there.
test "damaged input doesn't hang the program" (position: u16, new_byte: u8?) {
  var input = copy varied.bytes
  index = Int(position) % input.size
  if new_byte is some(byte) { input[index] = byte } else { input.truncate(index) }
  _ = tasks.isolated(limits: tasks.Limits { cpu: :total(1s), memory: 1 << 28 }, () => {
    var received = Inbox()
    received.add(mail.read(input, Origin { file: "inbox", number: 1 }))
    report.year_lists(year_lists.first_seen(merge.of(received).0.checklists())).size
  })
}
