// These tests run the real main on a simulated machine.
import tasks
import time
import server/scenarios { CommandResult, run_command, start_command, write_file }
import ./line
import ./test_mail { as_multipart, email, on_day, reply }
import ./end_to_end/helpers {
  ann, anns_jay, anns_jay_and_owl, bob, damaged, jay_and_owl, kent, may_day, merged,
  merged_with_names, moved_from_kent, no_checklist, not_a_correction, nothing_to_retract,
  notice_for, only_jay, unknown_notice, unreadable,
}
import ./end_to_end/letters { Amount, Body, Day, Place, Sent, dated }

pub fn with_tool(scene: fn()) { scenarios.run(main, autostart: false, scene) }

test "checklists are merged into a list for each county and year" with scenarios {
  with_tool(() => {
    result = merged([
      email(bob, "1", "County: York\nOwl, 1, 2027-01-01\nOwl, 2, 2026-12-31"),
      email(bob, "2", "{kent}Blue Jay, 3\nWren, 1\nCrow, X"),
      email(ann, "3", "{kent}blue jay, 1\nWren, 1, 2027-04-30\nBlue Jay, 2"),
    ])

    expect result == CommandResult {
      stdout: """
        Kent 2027: 3 species
        2027-04-30  Wren      Ann Lee
        2027-05-01  Blue Jay  Ann Lee; Bob
        2027-05-01  Crow      Bob

        York 2026: 1 species
        2026-12-31  Owl  Bob

        York 2027: 1 species
        2027-01-01  Owl  Bob

        """,
    }
  })
}

test "a bird is listed once, with or without its hyphens and apostrophes" with scenarios {
  with_tool(() => {
    result = merged([
      email(ann, "1", "{kent}Whip-poor-will, 1\nCooper's Hawk, 1"),
      email(bob, "2", "County: Kent\nDate: 2027-05-02\nWhippoorwill, 1\nCooper\u{2bc}s Hawk, 1"),
    ])

    expect result.stdout
      == "Kent 2027: 2 species\n2027-05-01  Cooper's Hawk   Ann Lee\n2027-05-01  Whip-poor-will  Ann Lee\n"
  })
}

test "names are put in order word by word" with scenarios {
  with_tool(() => {
    body = "Date: 2027-05-01\nCounty: Newton\nBluebird, 1\nBlue Jay, 1\nCounty: New York\nOwl, 1"
    expect merged([email(bob, "1", body)]).stdout == """
      New York 2027: 1 species
      2027-05-01  Owl  Bob

      Newton 2027: 2 species
      2027-05-01  Blue Jay  Bob
      2027-05-01  Bluebird  Bob

      """
  })
}

test "with no file, standard input is read" with scenarios {
  with_tool(() => {
    expect run_command("", input: email(ann, "1", "{kent}Jay, 1"))
      == CommandResult { stdout: "Kent 2027: 1 species\n2027-05-01  Jay  Ann Lee\n" }
    expect run_command("", input: "") == CommandResult {}
  })
}

test "no list is printed if a file can't be read" with scenarios {
  with_tool(() => {
    messages = [email(ann, "1", "{kent}Jay, 1")]
    write_file("notes", "Jay, 1\n")
    expect merged(messages, "x")
      == CommandResult { exit_code: 2, stderr: "birdlist: x: no such file or folder\n" }
    expect merged(messages, "notes")
      == CommandResult { exit_code: 2, stderr: "birdlist: notes: not an mbox file\n" }
  })
}

test "a reader that goes away ends the tool with 141" with scenarios {
  with_tool(() => {
    write_file("inbox", email(ann, "1", "{kent}Jay, 1"))
    process = start_command("inbox")
    process.close_output()
    expect process.wait_for_exit(1m) == 141
  })
}

test "a Message-ID that's been seen changes nothing, in any file" with scenarios {
  with_tool(() => {
    first = email(ann, "1", "{kent}Jay, 1")
    altered = email(each(ann, bob), "1", "{kent}Owl, 1\nJay, 1, 2027-01-01\nWren, some")
    write_file("later", altered)
    expect merged([first, first, altered], "later") == merged([first])
  })
}

test "the first copy of a Message-ID is the one that's read, even if it's damaged" with scenarios {
  with_tool(() => {
    cut_short = email(ann, "1", "--b\n\n{kent}Jay, 1", as_multipart)
    expect merged([cut_short, email(ann, "1", "{kent}Jay, 1\nOwl, 1")]) == CommandResult {
      exit_code: 1,
      stdout: "Kent 2027: 1 species\n2027-05-01  Jay  Ann Lee\n",
      stderr: notice_for(1, damaged),
    }
  })
}

test "an inbox that stops in the middle of a line is reported" with scenarios {
  whole = email(ann, "1", "{kent}Jay, 12, 2027-05-09")
  with_tool(() => {
    expect merged([whole.trim_suffix("2, 2027-05-09\n\n")]) == CommandResult {
      exit_code: 1,
      stdout: "Kent 2027: 1 species\n2027-05-01  Jay  Ann Lee\n",
      stderr: notice_for(1, damaged),
    }
  })
}

// A cut between two lines can't be seen.
test "an inbox that's cut anywhere inside a line isn't called clean" (position: u16, is_crlf: Bool)
    with scenarios {
  messages = email(ann, "1", may_day) + reply(ann, "2", "1", "Osprey, 12, 2027-05-09\n\nThanks")
  whole = if is_crlf { messages.replace("\n", "\r\n") } else { messages }
  cut = whole[..1 + Int(position) % whole.size]
  with_tool(() => {
    expect merged([whole]).exit_code == 0
    expect cut.ends_with("\n") or merged([cut]).exit_code != 0
  })
}

test "a mail server's record of its folder isn't a message" with scenarios {
  record = email(
    "Mail System Internal Data <daemon@x.org>",
    "0",
    "Not a real message.",
    "Subject: DON'T DELETE THIS MESSAGE -- FOLDER INTERNAL DATA\nX-IMAP: 1 2\n",
  )
  with_tool(() => { expect merged([record]) == CommandResult {} })
}

test "a sender's name can't add a row to a year list" with scenarios {
  with_tool(() => {
    expect merged([
      email("=?utf-8?Q?Bob=0A2027-01-01__Dodo=1B?= <bob@x.org>", "1", "{kent}Jay, 1"),
    ]).stdout == "Kent 2027: 1 species\n2027-05-01  Jay  Bob\u{fffd}2027-01-01  Dodo\u{fffd}\n"
  })
}

test "a missing Message-ID isn't one that's been seen" with scenarios {
  with_tool(() => {
    expect merged([email(ann, "", "{kent}Jay, 1"), email(bob, "", "{kent}Jay, 1")])
      == CommandResult { stdout: "Kent 2027: 1 species\n2027-05-01  Jay  Ann Lee; Bob\n" }
  })
}

test "--checklists writes back the lines that stand" with scenarios {
  with_tool(() => {
    messages = [
      email(ann, "a", "{kent}Jay,03\nWren, x\nOwl, 1"),
      email(bob, "b", "{kent}Jay, 1\nCounty: York\nOwl, 2, 2027-04-30"),
      email(bob, "c", "{kent}Crow, 1"),
      reply(ann, "d", "a", "Owl, 0"),
      reply(bob, "e", "c", "Crow, 0"),
    ]

    expect merged(messages, "--checklists") == CommandResult {
      stdout: """
        Observer: ann@x.org
        County: Kent
        Jay, 3, 2027-05-01
        Wren, X, 2027-05-01

        Observer: bob@x.org
        County: Kent
        Jay, 1, 2027-05-01
        County: York
        Owl, 2, 2027-04-30

        """,
    }
  })
}

test "a checklist that's written back and sent again is the same" (
  count: line.Count,
  date: time.Date,
) with scenarios {
  written = line.Line { species: "Cooper’s Hawk (imm.)", count, date }.write()
  expected = "Observer: ann@x.org\nCounty: St. Mary's\nJay, X, 2027-05-01\n{if count is :counted(0) { "" } else { "{written}\n" }}"
  with_tool(() => {
    printed = merged(
      [email(ann, "a", "County: St. Mary's\nDate: 2027-05-01\nJay,x\n{written}")],
      "--checklists",
    ).stdout
    expect printed == expected
    expect merged([email(ann, "a", printed)], "--checklists").stdout == expected
  })
}

test "no list is printed if the club's list is bad" with scenarios {
  (names, message) = each(
    (
      "County: Kent\nSpecies: Osprey\nSpecies: Cooper's Hawk\nUncounted: Hawk sp., coopers hawk\n",
      "line 4: \"coopers hawk\" is listed twice",
    ),
    (
      "# Our list\nCounty: Kent\nForm: Oregon Junco\nSpecies: Dark-eyed Junco\nSpecies: Osprey\n",
      "line 3: a Form needs a Species above it",
    ),
    ("County: Kent\nSpecies: Osprey,\n", "line 2: a name is empty"),
    (
      "Osprey\n",
      "line 1: expected \"County:\", \"Species:\", \"Form:\" or \"Uncounted:\", and then names",
    ),
    ("Species: Osprey\n", "it has no \"County:\" line"),
    ("County: Kent\n", "it has no \"Species:\" line"),
  )

  with_tool(() => {
    expect merged_with_names(names, [email(ann, "a", "{kent}Osprey, 2")], each("", "--checklists"))
      == CommandResult { exit_code: 2, stderr: "birdlist: names.txt: {message}\n" }
  })
}

test "no list is printed if the club's list can't be read as UTF-8" with scenarios {
  messages = [email(ann, "a", "{kent}Osprey, 2")]
  with_tool(() => {
    expect merged(messages, "--names x")
      == CommandResult { exit_code: 2, stderr: "birdlist: x: no such file or folder\n" }
    expect merged_with_names(concat(["County: Kent\nSpecies: Osprey\n# ", [0xe9]]), messages)
      == CommandResult { exit_code: 2, stderr: "birdlist: names.txt: it isn't UTF-8 text\n" }
  })
}

const our_list: Str = """
  # Our list
  County: Kent, Knet
  County: Sussex

  Species: Blue Jay, BLJA
  Species: Gray Catbird, Grey Catbird, GRCA
  Species: Dark-eyed Junco
  Form: Slate-colored Junco, SCJU
  Form: Oregon Junco
  Species: Rock Pigeon, Feral Pigeon
  Species: Osprey
  Uncounted: Gull sp.
  Uncounted: Mallard × American Black Duck

  """

const knet: Str = "County: Knet\nDate: 2027-05-01\n"

test "a correction may use other names than its checklist" with scenarios {
  messages = [
    email(ann, "a", "{knet}Grey Catbird, 1\nOsprey, 2"),
    email(bob, "b", "County: Kent\nDate: 2027-05-02\nGray Catbird, 2"),
    reply(ann, "c", "a", "County: Kent\nGRCA, 0\nOsprey, 3"),
  ]

  with_tool(() => {
    expect merged_with_names(our_list, messages) == CommandResult {
      stdout: "Kent 2027: 2 species\n2027-05-01  Osprey        Ann Lee\n2027-05-02  Gray Catbird  Bob\n",
    }
  })
}

test "two names of a county are one, for a line that inherits it and for a move" with scenarios {
  messages = [
    email(ann, "a", "{knet}BLJA, 1\nCounty: Kent\nOsprey, 2"),
    reply(ann, "b", "a", "GRCA, 3"),
    reply(ann, "c", "a", "County: SUSSEX County"),
  ]

  with_tool(() => {
    expect merged_with_names(our_list, messages, "--checklists") == CommandResult {
      stdout: """
        Observer: ann@x.org
        County: Sussex
        Blue Jay, 1, 2027-05-01
        Osprey, 2, 2027-05-01
        Gray Catbird, 3, 2027-05-01

        """,
    }
  })
}

test "a notice quotes the name that the observer wrote" with scenarios {
  messages = [
    email(ann, "a", "{knet}Grey Catbird, 1"),
    reply(ann, "b", "a", "County: Sussex\nGRCA, 1"),
  ]
  with_tool(() => {
    expect merged_with_names(our_list, messages) == CommandResult {
      exit_code: 1,
      stdout: "Sussex 2027: 1 species\n2027-05-01  Gray Catbird  Ann Lee\n",
      stderr: notice_for(2, moved_from_kent("GRCA, 1")),
    }
  })
}

test "counties are put in order by their official names" with scenarios {
  names = "County: York, Adams\nCounty: Kent County, Zed\nSpecies: Owl"
  body = "Date: 2027-05-01\nCounty: Adams\nOwl, 1\nCounty: Zed\nOwl, 1"
  with_tool(() => {
    expect merged_with_names(names, [email(bob, "a", body)]) == CommandResult {
      stdout: "Kent County 2027: 1 species\n2027-05-01  Owl  Bob\n\nYork 2027: 1 species\n2027-05-01  Owl  Bob\n",
    }
  })
}

test "a year list has official names, in their order, and no Uncounted bird" with scenarios {
  messages = [
    email(ann, "a", "{knet}Feral Pigeon, 9\ngrey catbird, 1\nOsprey, 2\nGull sp., 12"),
    email(bob, "b", "County: kent county\nDate: 2027-05-02\nGRCA, 2\nblja, 3"),
  ]

  with_tool(() => {
    expect merged_with_names(our_list.replace("\n", each("\n", "\r\n")), messages)
      == CommandResult {
        stdout: """
          Kent 2027: 4 species
          2027-05-01  Gray Catbird  Ann Lee
          2027-05-01  Osprey        Ann Lee
          2027-05-01  Rock Pigeon   Ann Lee
          2027-05-02  Blue Jay      Bob

          """,
      }
  })
}

test "a form counts as its species, but is retracted by itself" with scenarios {
  march = "County: Kent\nDate: 2027-03-01\n"
  lists = [
    email(ann, "a", "{march}Oregon Junco, 1, 2027-01-09\nDark-eyed Junco, 2, 2027-02-01\nSCJU, 8"),
    email(bob, "b", "{march}Dark-eyed Junco, 4\nOregon Junco, 1"),
  ]

  (zeros, date, credit) = each(
    ("Dark-eyed Junco, 0", "2027-01-09", "Ann Lee"),
    ("Oregon Junco, 0", "2027-02-01", "Ann Lee"),
    ("Oregon Junco, 0\nDark-eyed Junco, 0", "2027-03-01", "Ann Lee; Bob"),
    ("Oregon Junco, 0\nDark-eyed Junco, 0\nSlate-colored Junco, 0", "2027-03-01", "Bob"),
  )

  with_tool(() => {
    expect merged_with_names(our_list, lists + [reply(ann, "c", "a", zeros)])
      == CommandResult { stdout: "Kent 2027: 1 species\n{date}  Dark-eyed Junco  {credit}\n" }
  })
}

test "a species may be corrected to one of its forms, or back, with no notice" with scenarios {
  (first, second) = each(("Dark-eyed Junco", "Oregon Junco"), ("Oregon Junco", "Dark-eyed Junco"))
  messages = [email(ann, "a", "{kent}{first}, 1"), reply(ann, "b", "a", "{first}, 0\n{second}, 1")]
  with_tool(() => {
    expect merged_with_names(our_list, messages, "--checklists")
      == CommandResult { stdout: "Observer: ann@x.org\nCounty: Kent\n{second}, 1, 2027-05-01\n" }
  })
}

test "a county and year with nothing that counts has no table" with scenarios {
  with_tool(() => {
    expect merged_with_names(our_list, [email(ann, "a", "{kent}Gull sp., 12")]) == CommandResult {}
  })
}

const in_kant: Str = "County: Kant\nDate: 2027-04-28\nOsprey, 1"

test "an unknown bird or county is reported, and is on no year list" with scenarios {
  body = "{kent}Bleu Jay, 3\nOsprey, 2\nMallard × American Black Duck, 1\n"
    + "County: Sussex\nGull sp., 12\n\nThanks, x"
  with_tool(() => {
    expect merged_with_names(our_list, [email(ann, "a", body), email(bob, "b", in_kant)])
      == CommandResult {
        exit_code: 1,
        stdout: "Kent 2027: 1 species\n2027-05-01  Osprey  Ann Lee\n",
        stderr: unknown_notice("ann", "bird \"Bleu Jay\"", "2027-05-01")
          + unknown_notice("ann", "bird \"Thanks\"", "2027-05-01")
          + unknown_notice("bob", "county \"Kant\"", "2027-04-28"),
      }
  })
}

test "an unknown name isn't reported once it's corrected, or added to the list" with scenarios {
  lists = [email(ann, "a", "{kent}Bleu Jay, 3\nOsprey, 2"), email(bob, "b", in_kant)]
  fixes = [reply(ann, "c", "a", "Bleu Jay, 0\nBlue Jay, 3"), reply(bob, "d", "b", "County: Kent")]
  longer_list = our_list.replace("Knet", "Knet, Kant").replace("BLJA", "BLJA, Bleu Jay")
  expected = CommandResult {
    stdout: "Kent 2027: 2 species\n2027-04-28  Osprey    Bob\n2027-05-01  Blue Jay  Ann Lee\n",
  }

  with_tool(() => {
    expect merged_with_names(our_list, lists[..] + fixes) == expected
    expect merged_with_names(longer_list, lists) == expected
  })
}

test "each checklist has one notice for a name, with its earliest date, after the other notices"
    with scenarios {
  messages = [
    email(ann, "a", "{kent}Dodo, 1\nCounty: Dodo\nDODO, 1, 2026-12-31\nGull sp., 1, 2026-06-01"),
    email(ann, "b", "{kent}Dodo, 1\ndodo, 2\nOsprey, 0"),
  ]

  with_tool(() => {
    expect merged_with_names(our_list, messages) == CommandResult {
      exit_code: 1,
      stderr: notice_for(2, nothing_to_retract("Osprey, 0"))
        + unknown_notice("ann", "bird \"DODO\"", "2026-12-31")
        + unknown_notice("ann", "county \"Dodo\"", "2026-06-01")
        + unknown_notice("ann", "bird \"Dodo\"", "2027-05-01"),
    }
  })
}

test "--checklists has every sighting, under its line's official name if it has one"
    with scenarios {
  messages = [email(ann, "a", "{knet}GRCA, 1\nSCJU, X\ngull sp, 12\nBleu Jay, 3")]
  with_tool(() => {
    expect merged_with_names(our_list, messages, "--checklists") == CommandResult {
      exit_code: 1,
      stdout: """
        Observer: ann@x.org
        County: Kent
        Gray Catbird, 1, 2027-05-01
        Slate-colored Junco, X, 2027-05-01
        Gull sp., 12, 2027-05-01
        Bleu Jay, 3, 2027-05-01

        """,
      stderr: unknown_notice("ann", "bird \"Bleu Jay\"", "2027-05-01"),
    }
  })
}

test "a retraction holds whether it replies to a checklist or to its resend" with scenarios {
  messages = [
    email(ann, "a", jay_and_owl),
    email(ann, "b", jay_and_owl),
    reply(ann, "c", each("a", "b"), "Owl, 0"),
  ]

  with_tool(() => {
    expect merged(messages) == CommandResult { stdout: only_jay }
  })
}

test "a resend changes nothing on a checklist that's been corrected and moved" with scenarios {
  messages = [
    email(ann, "a", jay_and_owl),
    reply(ann, "b", "a", "Owl, 0"),
    reply(ann, "c", "a", "Date: 2027-04-30"),
    email(ann, each("d", ""), jay_and_owl),
  ]

  with_tool(() => {
    expect merged(messages, "--checklists")
      == CommandResult { stdout: "Observer: ann@x.org\nCounty: Kent\nBlue Jay, 3, 2027-04-30\n" }
  })
}

test "a checklist with no Message-ID is corrected through its resend, however that's written"
    with scenarios {
  again = "Did you get this?\n\nCounty: kent county\n"
    + "owl, 1, 2027-05-01\nblue jay, 3, 2027-05-01\nowl, 1, 2027-05-01"
  attached = "--b\n\nHello\n--b\nContent-Disposition: attachment; filename=a.txt\n\n{again}\n--b--"
  (body, headers) = each((again, "Subject: Again\n"), (attached, as_multipart))
  messages = [
    email(ann, "b", body, on_day(2) + headers),
    email(ann, "", jay_and_owl, on_day(1)),
    reply(ann, "c", "b", "Owl, 2", on_day(3)),
  ]

  with_tool(() => {
    expect merged(messages, "--checklists")
      == CommandResult { stdout: "{anns_jay}Owl, 2, 2027-05-01\n" }
  })
}

test "a message with a different count starts its own checklist" with scenarios {
  messages = [
    email(ann, "a", jay_and_owl),
    email(ann, "b", "{kent}Blue Jay, 4\nOwl, 1"),
    reply(ann, "c", "b", "Owl, 0"),
  ]

  with_tool(() => {
    expect merged(messages, "--checklists") == CommandResult {
      stdout: "{anns_jay_and_owl}\nObserver: ann@x.org\nCounty: Kent\nBlue Jay, 4, 2027-05-01\n",
    }
  })
}

test "a correction that repeats the whole list brings a bird back" with scenarios {
  messages = [
    email(ann, "a", jay_and_owl),
    email(ann, "b", jay_and_owl),
    reply(ann, "c", "a", "Owl, 0"),
    reply(ann, "d", each("a", "b"), jay_and_owl),
  ]

  with_tool(() => {
    expect merged(messages, "--checklists") == CommandResult { stdout: anns_jay_and_owl }
  })
}

test "a message that repeats only a correction starts its own checklist" with scenarios {
  corrected = "{kent}Blue Jay, 3"
  messages = [
    email(ann, "a", jay_and_owl),
    reply(ann, "b", "a", corrected),
    email(ann, "c", corrected),
  ]
  with_tool(() => {
    expect merged(messages, "--checklists").stdout.count("Observer") == 2
  })
}

test "what can't be used in a resend is reported, and retracts nothing" with scenarios {
  messages = [
    email(ann, "a", jay_and_owl),
    reply(ann, "b", "lost", "{jay_and_owl}\nWren 2\nOwl, 0"),
  ]

  with_tool(() => {
    expect merged(messages, "--checklists") == CommandResult {
      exit_code: 1,
      stdout: anns_jay_and_owl,
      stderr: notice_for(2, not_a_correction("lost"))
        + notice_for(2, unreadable("Wren 2"))
        + notice_for(2, nothing_to_retract("Owl, 0")),
    }
  })
}

test "two observers who send the same list each have their own" with scenarios {
  messages = [
    email(ann, "a", jay_and_owl),
    email(bob, "b", jay_and_owl),
    reply(bob, "c", "b", "Owl, 0"),
  ]
  with_tool(() => {
    expect merged(messages) == CommandResult {
      stdout: "Kent 2027: 2 species\n2027-05-01  Blue Jay  Ann Lee; Bob\n2027-05-01  Owl       Ann Lee\n",
    }
  })
}

test "a resend may use other names, and adds no \"unknown\" notice" with scenarios {
  lists: List<Text> = [
    email(ann, "a", "{kent}Gray Catbird, 2\nBleu Jay, 1"),
    email(ann, "b", "{knet}GRCA, 2\nBleu Jay, 1"),
  ]

  stdout = "Kent 2027: 1 species\n2027-05-01  Gray Catbird  Ann Lee\n"
  with_tool(() => {
    expect merged_with_names(our_list, lists) == CommandResult {
      exit_code: 1,
      stdout,
      stderr: unknown_notice("ann", "bird \"Bleu Jay\"", "2027-05-01"),
    }

    expect merged_with_names(our_list, lists + [reply(ann, "c", "b", "Bleu Jay, 0")])
      == CommandResult { stdout }
  })
}

test "a form isn't a resend of its species" with scenarios {
  messages = [
    email(ann, "a", "{kent}Dark-eyed Junco, 1"),
    email(ann, "b", "{kent}Oregon Junco, 1"),
    email(ann, "c", "{kent}Oregon Junco, 1"),
  ]

  with_tool(() => {
    expect merged_with_names(our_list, messages, "--checklists") == CommandResult {
      stdout: """
        Observer: ann@x.org
        County: Kent
        Dark-eyed Junco, 1, 2027-05-01

        Observer: ann@x.org
        County: Kent
        Oregon Junco, 1, 2027-05-01

        """,
    }
  })
}

test "a reply doesn't wait for whichever copy of its checklist is dated later" with scenarios {
  (first, second) = each((on_day(1), on_day(9)), (on_day(1), ""), ("", on_day(2)))
  messages = [
    email(ann, "a", jay_and_owl, first),
    email(ann, "b", jay_and_owl, second),
    reply(ann, "c", each("a", "b"), "Owl, 2", on_day(3)),
    reply(ann, "d", each("a", "b"), "Owl, 0", on_day(4)),
  ]

  with_tool(() => {
    expect merged(messages) == CommandResult { stdout: only_jay }
  })
}

test "nor for a resend that refers to itself, or to someone else's later message" with scenarios {
  messages = [
    email(ann, "a", jay_and_owl, on_day(1)),
    reply(ann, "b", each("b", "e"), jay_and_owl, on_day(2)),
    reply(ann, "c", "b", "Owl, 2", on_day(3)),
    reply(ann, "d", "a", "Owl, 0", on_day(4)),
    email(bob, "e", "Any owls?", on_day(9)),
  ]

  with_tool(() => { expect merged(messages).stdout == only_jay })
}

const forgotten: Str = "My lists are attached."
const sussex: Str = "County: Sussex\nDate: 2027-05-01\n"

test "two lists that reply to one empty message are two checklists" with scenarios {
  messages = [
    email(ann, "a", forgotten),
    reply(ann, "b", "a", jay_and_owl),
    reply(ann, "c", "a", "{sussex}Blue Jay, 2"),
  ]

  with_tool(() => {
    expect merged(messages) == CommandResult {
      exit_code: 1,
      stdout: """
        Kent 2027: 2 species
        2027-05-01  Blue Jay  Ann Lee
        2027-05-01  Owl       Ann Lee

        Sussex 2027: 1 species
        2027-05-01  Blue Jay  Ann Lee

        """,
      stderr: notice_for(1, no_checklist),
    }
  })
}

test "a 0 that replies to the other list, or to the empty message, is only reported"
    with scenarios {
  messages = [
    email(ann, "a", forgotten),
    reply(ann, "b", "a", jay_and_owl),
    reply(ann, "c", "a", "{sussex}Wren, 2"),
    reply(ann, "d", "c", "Owl, 0"),
    reply(ann, "e", "a", "Blue Jay, 0"),
  ]

  with_tool(() => {
    expect merged(messages, "--checklists") == CommandResult {
      exit_code: 1,
      stdout: "{anns_jay_and_owl}\nObserver: ann@x.org\nCounty: Sussex\nWren, 2, 2027-05-01\n",
      stderr: notice_for(1, no_checklist)
        + notice_for(4, nothing_to_retract("Owl, 0"))
        + notice_for(5, nothing_to_retract("Blue Jay, 0")),
    }
  })
}

test "a resend brings nothing back to a list that replied to an empty message" with scenarios {
  messages = [
    email(ann, "a", each(forgotten, jay_and_owl.replace("2027-05-01", "5/1/2027"))),
    reply(ann, "b", "a", jay_and_owl),
    reply(ann, "c", each("b", "d"), "Owl, 0"),
    email(ann, "d", jay_and_owl),
  ]

  with_tool(() => { expect merged(messages).stdout == only_jay })
}

test "a resend may itself reply to empty messages" with scenarios {
  messages = [
    email(ann, "a", jay_and_owl),
    reply(ann, "b", "a", "Owl, 0"),
    email(ann, "c", "Here it is again."),
    reply(ann, "d", "c", "Sorry, now it's attached."),
    reply(ann, "e", "d", jay_and_owl),
    reply(ann, "f", "e", "Blue Jay, 4"),
  ]

  with_tool(() => {
    expect merged(messages, "--checklists") == CommandResult {
      exit_code: 1,
      stdout: "Observer: ann@x.org\nCounty: Kent\nBlue Jay, 4, 2027-05-01\n",
      stderr: notice_for(3, no_checklist) + notice_for(4, no_checklist),
    }
  })
}

test "a reply doesn't wait for the empty message above its resend" with scenarios {
  messages = [
    email(ann, "a", jay_and_owl, on_day(1)),
    email(ann, "b", forgotten, each(on_day(9), "")),
    reply(ann, "c", "b", jay_and_owl, on_day(2)),
    reply(ann, "d", "c", "Owl, 2", on_day(3)),
    reply(ann, "e", "a", "Owl, 0", on_day(4)),
  ]

  with_tool(() => { expect merged(messages).stdout == only_jay })
}

test "a line takes its county and date from an empty message, and can then be corrected"
    with scenarios {
  messages = [
    email(ann, "a", "{kent}Owl 1"),
    reply(ann, "b", "a", "Owl, 1"),
    reply(ann, "c", "b", "{kent}Owl, 2"),
  ]

  with_tool(() => {
    expect merged(messages, "--checklists").stdout
      == "Observer: ann@x.org\nCounty: Kent\nOwl, 2, 2027-05-01\n"
  })
}

test "a message isn't empty if it corrects a list, even one with nothing left on it"
    with scenarios {
  messages = [
    email(ann, "a", jay_and_owl),
    reply(ann, "b", "a", "Owl, 0\nBlue Jay, 0"),
    reply(ann, "c", "b", jay_and_owl),
  ]

  with_tool(() => {
    expect merged(messages, "--checklists") == CommandResult { stdout: anns_jay_and_owl }
  })
}

// `parent` chooses among the checklist and the corrections so far.
data Fix { body: Body, sent: Sent?, parent: u8?, is_to_resend: Bool }

// The checklist's date and its resend's may be in any order, and so may all the others.
test "a resend changes nothing, whichever copy each correction replies to" (
  first: (Place, Day, Amount),
  dates: (Sent?, Sent?),
  fixes: List<Fix>,
  position: u8,
) with scenarios {
  body = Body.one_outing(first.0, first.1, first.2).text()
  var plain: List<Text> = [email(ann, "list", body, dated(dates.0))], mixed = copy plain
  for at, fix in fixes {
    parent = if fix.parent is some(n) and n % 2 == 0 and at > 0 {
      "{Int(n) / 2 % at}"
    } else {
      "list"
    }

    other = if parent == "list" and fix.is_to_resend { "again" } else { copy parent }
    plain.push(reply(ann, "{at}", parent, fix.body.text(), dated(fix.sent)))
    mixed.push(reply(ann, "{at}", other, fix.body.text(), dated(fix.sent)))
  }

  mixed.insert(Int(position) % (mixed.size + 1), email(ann, "again", body, dated(dates.1)))
  with_tool(() => {
    expect merged(mixed, "--checklists").stdout == merged(plain, "--checklists").stdout
  })
}

// The ways for a message to give no sighting. `no_date` is only sure to if it replies to nothing.
table Blank | text: Str {
  prose     | "My lists are attached."
  mistyped  | "County: kent\nowl 2"
  bad_date  | "County: kent\nDate: 5/1/2027\nowl, 2"
  no_date   | "County: york\nowl, 2"
  zero      | "County: kent\nowl, 0, 2027-05-01"
}

// A list has its own county and date. `parent` chooses among all the messages so far.
type Post = list(Place, Amount) | other(parent: u8, Body)

// Each list replies to one of a chain of empty messages. The dates may be in any order.
test "a list counts just the same in reply to an empty message as in a new one" (
  blanks: [(Blank, Sent?); 3],
  posts: List<(Post, Sent?, u8)>,
) with scenarios {
  var as_replies = List<Text>()
  for at, (blank, sent) in blanks {
    parent = if at > 0 { "In-Reply-To: <{at - 1}>\n" } else { "" }
    body = if at > 0 and blank is :no_date { forgotten } else { blank.text }
    as_replies.push(email(ann, "{at}", body, parent + dated(sent)))
  }

  var as_new = copy as_replies
  for (post, sent, choice) in posts {
    id = as_new.size
    match post {
      :list(place, owls) => {
        body = Body.one_outing(place, :may, owls).text()
        as_replies.push(reply(ann, "{id}", "{choice % 3}", body, dated(sent)))
        as_new.push(email(ann, "{id}", body, dated(sent)))
      }
      :other(parent, body) => {
        message = reply(ann, "{id}", "{Int(parent) % id}", body.text(), dated(sent))
        as_replies.push(message)
        as_new.push(message)
      }
    }
  }

  with_tool(() => {
    expect merged(as_replies, "--checklists") == merged(as_new, "--checklists")
  })
}

const varied: Str = """
  From: Ann <ann@x.org>
  Message-ID: <a>
  In-Reply-To: <b>
  Date: 1 May 2027 09:00 +0100
  Content-Type: multipart/mixed; boundary=b

  --b
  Content-Type: text/html

  <p>County: Kent<br>Jay, 1, 2027-05-01</p><blockquote>Owl, 1</blockquote>
  --b
  Content-Disposition: attachment; filename=a.txt
  Content-Transfer-Encoding: base64

  T3dsLCAx
  --b--
  """

// Changes one byte of a valid message, or truncates the message there.
test "damaged input doesn't hang the program" (position: u16, new_byte: u8?) {
  var input = copy varied.bytes
  index = Int(position) % input.size
  if new_byte is some(byte) { input[index] = byte } else { input.truncate(index) }
  _ = tasks.isolated(limits: tasks.Limits { cpu: :total(1s), memory: 1 << 28 }, () => {
    var received = Inbox()
    received.add(mail.read(input, Origin { file: "inbox", number: 1 }))
    report.year_lists(year_lists.first_seen(merge.of(received).0.checklists)).size
  })
}
