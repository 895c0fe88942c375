// Replies that correct a checklist, and the notices that they get.
import server/scenarios { CommandResult }
import ../main { with_tool }
import ../test_mail { as_multipart, email, reply }
import ./helpers {
  after_own_reply, all_of_may_day, ann, bob, kent, may_day, merged, moved_from_kent,
  not_a_correction, nothing_to_retract, notice_for, osprey_in_sussex,
}

test "a retraction passes the first-seen date on, and the last one removes the species"
    with scenarios {
  with_tool(() => {
    var messages: List<Text> = [
      email(ann, "a", "{kent}Jay, 1"),
      email(ann, "b", "County: Kent\nJay, 1, 2027-06-01"),
      reply("ANN@x.org", "c", "a", "Jay, 0\n\n> Jay, 1"),
    ]

    expect merged(messages)
      == CommandResult { stdout: "Kent 2027: 1 species\n2027-06-01  Jay  Ann Lee\n" }
    messages.push(reply(ann, "d", "b", "Jay, 0"))
    expect merged(messages) == CommandResult {}

    // A late duplicate doesn't bring it back.
    expect merged(messages + [messages[0]]) == CommandResult {}
  })
}

test "a reply to one's own correction corrects the same checklist" with scenarios {
  with_tool(() => {
    result = merged([
      email(ann, "a", "{kent}Jay, 1\nWren, 1"),
      reply(ann, "b", "a", "Owl, 1"),
      reply(ann, "c", each("a", "b"), "Owl, 0\nJay, 0"),
    ])

    expect result == CommandResult { stdout: "Kent 2027: 1 species\n2027-05-01  Wren  Ann Lee\n" }
  })
}

test "someone else's reply retracts nothing, but may be their own checklist" with scenarios {
  with_tool(() => {
    result = merged([email(ann, "a", "{kent}Jay, 1"), reply(bob, "b", "a", "{kent}Jay, 0\nOwl, 1")])

    expect result == CommandResult {
      exit_code: 1,
      stdout: "Kent 2027: 2 species\n2027-05-01  Jay  Ann Lee\n2027-05-01  Owl  Bob\n",
      stderr: notice_for(2, not_a_correction("a"), "bob")
        + notice_for(2, nothing_to_retract("Jay, 0"), "bob"),
    }
  })
}

test "a checklist can't be taken over by reusing its Message-ID" with scenarios {
  with_tool(() => {
    result = merged([
      email(ann, "a", "{kent}Jay, 1"),
      email(bob, "a", "{kent}Jay, 1"),
      reply("\"ann@x.org\" <bob@x.org>", "b", "a", "Jay, 0"),
    ])

    expect result.stdout == "Kent 2027: 1 species\n2027-05-01  Jay  Ann Lee\n"
  })
}

test "the latest correction wins, even in an inbox that's newest first" with scenarios {
  with_tool(() => {
    result = merged([
      reply(ann, "c", "a", "Jay, 1, 2027-05-03", "Date: 4 May 2027 08:00 -0400\n"),
      reply(ann, "b", "a", "Jay, 1, 2027-05-02", "Date: 4 May 2027 09:00 +0000\n"),
      email(ann, "a", "{kent}Jay, 1"),
    ])

    expect result == CommandResult { stdout: "Kent 2027: 1 species\n2027-05-03  Jay  Ann Lee\n" }
  })
}

test "a retraction holds if the checklist refers to itself" with scenarios {
  with_tool(() => {
    result = merged([
      reply(ann, "b", "a", "Jay, 0"),
      email(ann, "a", "{kent}Jay, 1\nOwl, 1", "References: <a>\n"),
    ])

    expect result.stdout == "Kent 2027: 1 species\n2027-05-01  Owl  Ann Lee\n"
  })
}

test "next week's list, sent as a reply, is reported where it moves a sighting" with scenarios {
  with_tool(() => {
    expect after_own_reply("County: Kent\nDate: 2027-05-08\nOsprey, 1\nWood Thrush, 2")
      == CommandResult {
        exit_code: 1,
        stdout: """
          Kent 2027: 4 species
          2027-05-01  Blue Jay       Ann Lee
          2027-05-01  Cooper's Hawk  Ann Lee
          2027-05-08  Osprey         Ann Lee
          2027-05-08  Wood Thrush    Ann Lee

          """,
        stderr: notice_for(2, moved_from_kent("Osprey, 1")),
      }
  })
}

test "a line that moves a sighting to another county is reported" with scenarios {
  with_tool(() => {
    expect after_own_reply("County: Sussex\nOsprey, 1") == CommandResult {
      exit_code: 1,
      stdout: "Kent 2027: 2 species\n2027-05-01  Blue Jay       Ann Lee\n2027-05-01  Cooper's Hawk  Ann Lee\n\n{osprey_in_sussex}",
      stderr: notice_for(2, moved_from_kent("Osprey, 1")),
    }
  })
}

test "a move isn't reported if it has a 0, or its date is on the line" with scenarios {
  body = "Osprey, 0\n{kent}Blue Jay, 4\nCooper's Hawk, 1, 2027-05-02\nCounty: Sussex\nOsprey, 2"
  with_tool(() => {
    expect after_own_reply(body) == CommandResult {
      stdout: "Kent 2027: 2 species\n2027-05-01  Blue Jay       Ann Lee\n2027-05-02  Cooper's Hawk  Ann Lee\n\n{osprey_in_sussex}",
    }
  })
}

test "a retraction that's undone by the old checklist, attached again, is reported" with scenarios {
  zero = "--b\nContent-Type: text/plain\n\nCooper's Hawk, 0\n"
  file = "--b\nContent-Type: text/plain\nContent-Disposition: attachment; filename=list.txt\n\n{may_day}\n"
  parts = each(zero + file, file + zero)
  with_tool(() => {
    expect after_own_reply("{parts}--b--", as_multipart) == CommandResult {
      exit_code: 1,
      stdout: all_of_may_day(),
      stderr: notice_for(
        2,
        "\"Cooper's Hawk, 1\": counted, though it lists again what a 0 in this message retracts from Kent, 2027-05-01",
      ),
    }
  })
}

test "a species that's retracted may be listed for another date" with scenarios {
  with_tool(() => {
    expect after_own_reply("Osprey, 0\nDate: 2027-05-02\nOsprey, 2") == CommandResult {
      stdout: """
        Kent 2027: 3 species
        2027-05-01  Blue Jay       Ann Lee
        2027-05-01  Cooper's Hawk  Ann Lee
        2027-05-02  Osprey         Ann Lee

        """,
    }
  })
}
