// These tests run the real main on a simulated machine.
import tasks
import time
import server/scenarios { CommandResult, run_command, start_command, write_file }
import ./line
import ./test_mail { as_multipart, email, reply }
import ./end_to_end/helpers { ann, bob, damaged, kent, may_day, merged, notice_for }

pub fn with_tool(scene: fn()) { scenarios.run(main, autostart: false, scene) }

test "checklists are merged into a list for each county and year" with scenarios {
  with_tool(() => {
    result = merged([
      email(bob, "1", "County: York\nOwl, 1, 2027-01-01\nOwl, 2, 2026-12-31"),
      email(bob, "2", "{kent}Blue Jay, 3\nWren, 1\nCrow, X"),
      email(ann, "3", "{kent}blue jay, 1\nWren, 1, 2027-04-30\nBlue Jay, 2"),
    ])

    expect result == CommandResult {
      stdout: """
        Kent 2027: 3 species
        2027-04-30  Wren      Ann Lee
        2027-05-01  Blue Jay  Ann Lee; Bob
        2027-05-01  Crow      Bob

        York 2026: 1 species
        2026-12-31  Owl  Bob

        York 2027: 1 species
        2027-01-01  Owl  Bob

        """,
    }
  })
}

test "a bird is listed once, with or without its hyphens and apostrophes" with scenarios {
  with_tool(() => {
    result = merged([
      email(ann, "1", "{kent}Whip-poor-will, 1\nCooper's Hawk, 1"),
      email(bob, "2", "County: Kent\nDate: 2027-05-02\nWhippoorwill, 1\nCooper\u{2bc}s Hawk, 1"),
    ])

    expect result.stdout
      == "Kent 2027: 2 species\n2027-05-01  Cooper's Hawk   Ann Lee\n2027-05-01  Whip-poor-will  Ann Lee\n"
  })
}

test "names are put in order word by word" with scenarios {
  with_tool(() => {
    body = "Date: 2027-05-01\nCounty: Newton\nBluebird, 1\nBlue Jay, 1\nCounty: New York\nOwl, 1"
    expect merged([email(bob, "1", body)]).stdout == """
      New York 2027: 1 species
      2027-05-01  Owl  Bob

      Newton 2027: 2 species
      2027-05-01  Blue Jay  Bob
      2027-05-01  Bluebird  Bob

      """
  })
}

test "with no file, standard input is read" with scenarios {
  with_tool(() => {
    expect run_command("", input: email(ann, "1", "{kent}Jay, 1"))
      == CommandResult { stdout: "Kent 2027: 1 species\n2027-05-01  Jay  Ann Lee\n" }
    expect run_command("", input: "") == CommandResult {}
  })
}

test "no list is printed if a file can't be read" with scenarios {
  with_tool(() => {
    messages = [email(ann, "1", "{kent}Jay, 1")]
    write_file("notes", "Jay, 1\n")
    expect merged(messages, "x")
      == CommandResult { exit_code: 2, stderr: "birdlist: x: no such file or folder\n" }
    expect merged(messages, "notes")
      == CommandResult { exit_code: 2, stderr: "birdlist: notes: not an mbox file\n" }
  })
}

test "a reader that goes away ends the tool with 141" with scenarios {
  with_tool(() => {
    write_file("inbox", email(ann, "1", "{kent}Jay, 1"))
    process = start_command("inbox")
    process.close_output()
    expect process.wait_for_exit(1m) == 141
  })
}

test "a Message-ID that's been seen changes nothing, in any file" with scenarios {
  with_tool(() => {
    first = email(ann, "1", "{kent}Jay, 1")
    altered = email(each(ann, bob), "1", "{kent}Owl, 1\nJay, 1, 2027-01-01\nWren, some")
    write_file("later", altered)
    expect merged([first, first, altered], "later") == merged([first])
  })
}

test "the first copy of a Message-ID is the one that's read, even if it's damaged" with scenarios {
  with_tool(() => {
    cut_short = email(ann, "1", "--b\n\n{kent}Jay, 1", as_multipart)
    expect merged([cut_short, email(ann, "1", "{kent}Jay, 1\nOwl, 1")]) == CommandResult {
      exit_code: 1,
      stdout: "Kent 2027: 1 species\n2027-05-01  Jay  Ann Lee\n",
      stderr: notice_for(1, damaged),
    }
  })
}

test "an inbox that stops in the middle of a line is reported" with scenarios {
  whole = email(ann, "1", "{kent}Jay, 12, 2027-05-09")
  with_tool(() => {
    expect merged([whole.trim_suffix("2, 2027-05-09\n\n")]) == CommandResult {
      exit_code: 1,
      stdout: "Kent 2027: 1 species\n2027-05-01  Jay  Ann Lee\n",
      stderr: notice_for(1, damaged),
    }
  })
}

// A cut between two lines can't be seen.
test "an inbox that's cut anywhere inside a line isn't called clean" (position: u16, is_crlf: Bool)
    with scenarios {
  messages = email(ann, "1", may_day) + reply(ann, "2", "1", "Osprey, 12, 2027-05-09\n\nThanks")
  whole = if is_crlf { messages.replace("\n", "\r\n") } else { messages }
  cut = whole[..1 + Int(position) % whole.size]
  with_tool(() => {
    expect merged([whole]).exit_code == 0
    expect cut.ends_with("\n") or merged([cut]).exit_code != 0
  })
}

test "a mail server's record of its folder isn't a message" with scenarios {
  record = email(
    "Mail System Internal Data <daemon@x.org>",
    "0",
    "Not a real message.",
    "Subject: DON'T DELETE THIS MESSAGE -- FOLDER INTERNAL DATA\nX-IMAP: 1 2\n",
  )
  with_tool(() => { expect merged([record]) == CommandResult {} })
}

test "a sender's name can't add a row to a year list" with scenarios {
  with_tool(() => {
    expect merged([
      email("=?utf-8?Q?Bob=0A2027-01-01__Dodo=1B?= <bob@x.org>", "1", "{kent}Jay, 1"),
    ]).stdout == "Kent 2027: 1 species\n2027-05-01  Jay  Bob\u{fffd}2027-01-01  Dodo\u{fffd}\n"
  })
}

test "a missing Message-ID isn't one that's been seen" with scenarios {
  with_tool(() => {
    expect merged([email(ann, "", "{kent}Jay, 1"), email(bob, "", "{kent}Jay, 1")])
      == CommandResult { stdout: "Kent 2027: 1 species\n2027-05-01  Jay  Ann Lee; Bob\n" }
  })
}

test "--checklists writes back the lines that stand" with scenarios {
  with_tool(() => {
    messages = [
      email(ann, "a", "{kent}Jay,03\nWren, x\nOwl, 1"),
      email(bob, "b", "{kent}Jay, 1\nCounty: York\nOwl, 2, 2027-04-30"),
      email(bob, "c", "{kent}Crow, 1"),
      reply(ann, "d", "a", "Owl, 0"),
      reply(bob, "e", "c", "Crow, 0"),
    ]

    expect merged(messages, "--checklists") == CommandResult {
      stdout: """
        Observer: ann@x.org
        County: Kent
        Jay, 3, 2027-05-01
        Wren, X, 2027-05-01

        Observer: bob@x.org
        County: Kent
        Jay, 1, 2027-05-01
        County: York
        Owl, 2, 2027-04-30

        """,
    }
  })
}

test "a checklist that's written back and sent again is the same" (
  count: line.Count,
  date: time.Date,
) with scenarios {
  written = line.Line { species: "Cooper’s Hawk (imm.)", count, date }.write()
  expected = "Observer: ann@x.org\nCounty: St. Mary's\nJay, X, 2027-05-01\n{if count is :counted(0) { "" } else { "{written}\n" }}"
  with_tool(() => {
    printed = merged(
      [email(ann, "a", "County: St. Mary's\nDate: 2027-05-01\nJay,x\n{written}")],
      "--checklists",
    ).stdout
    expect printed == expected
    expect merged([email(ann, "a", printed)], "--checklists").stdout == expected
  })
}

const varied: Str = """
  From: Ann <ann@x.org>
  Message-ID: <a>
  In-Reply-To: <b>
  Date: 1 May 2027 09:00 +0100
  Content-Type: multipart/mixed; boundary=b

  --b
  Content-Type: text/html

  <p>County: Kent<br>Jay, 1, 2027-05-01</p><blockquote>Owl, 1</blockquote>
  --b
  Content-Disposition: attachment; filename=a.txt
  Content-Transfer-Encoding: base64

  T3dsLCAx
  --b--
  """

// Changes one byte of a valid message, or truncates the message there.
test "damaged input doesn't hang the program" (position: u16, new_byte: u8?) {
  var input = copy varied.bytes
  index = Int(position) % input.size
  if new_byte is some(byte) { input[index] = byte } else { input.truncate(index) }
  _ = tasks.isolated(limits: tasks.Limits { cpu: :total(1s), memory: 1 << 28 }, () => {
    var received = Inbox()
    received.add(mail.read(input, Origin { file: "inbox", number: 1 }))
    report.year_lists(year_lists.first_seen(merge.of(received).0.checklists)).size
  })
}
