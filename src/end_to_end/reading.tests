// Finding the checklist in a message, and reporting the lines that can't be read.
import server/scenarios { CommandResult }
import ../main { with_tool }
import ../test_mail { as_multipart, email, reply }
import ./helpers {
  after_own_reply, all_of_may_day, ann, kent, may_day, merged, moved_from_kent, no_checklist,
  notice_for, only_jay_and_osprey, osprey_in_sussex, unreadable,
}

test "what can't be used is reported, and the rest is counted" with scenarios {
  with_tool(() => {
    result = merged([
      email(ann, "1", "{kent}Jay, 1\nDate: \u{1b}[2J", "Subject: May Day\n"),
      email("", "2", "{kent}Owl, 1"),
    ])

    expect result == CommandResult {
      exit_code: 1,
      stdout: "Kent 2027: 1 species\n2027-05-01  Jay  Ann Lee\n",
      stderr: """
        birdlist: inbox: message 1 from ann@x.org (May Day): "Date: \u{fffd}[2J": not a date like 2027-05-01
        birdlist: inbox: message 2: not counted, since it doesn't name exactly one sender

        """,
    }
  })
}

test "a line that begins with \"On\" is reported like any other" with scenarios {
  with_tool(() => {
    expect after_own_reply("Date: 2027-05-02\nOn that day I saw only the 2 Ospreys").stdout
      == all_of_may_day()
    expect merged([email(ann, "a", "{may_day}\nOn the pond, 2 Mallards")]) == CommandResult {
      exit_code: 1,
      stdout: all_of_may_day(),
      stderr: notice_for(1, unreadable("On the pond, 2 Mallards")),
    }
  })
}

test "a mistyped line in a double-spaced list is reported" with scenarios {
  written = each("Wren X", "Heron, one", "Sussex County")
  body = "Hi all,\n{kent}Blue Jay, 3\n{written}\nOsprey, 1\nGood birding".replace("\n", "\n\n")
  with_tool(() => {
    expect merged([email(ann, "a", body)]) == CommandResult {
      exit_code: 1,
      stdout: only_jay_and_osprey,
      stderr: notice_for(1, unreadable(written)),
    }
  })
}

test "a bold heading holds in a paragraph of its own" with scenarios {
  with_tool(() => {
    expect merged([email(ann, "a", "{kent}Blue Jay, 3\n\n*County:* Sussex\n\nOsprey, 2")])
      == CommandResult {
        stdout: "Kent 2027: 1 species\n2027-05-01  Blue Jay  Ann Lee\n\n{osprey_in_sussex}",
      }
  })
}

test "bold headings begin a checklist, and move it" with scenarios {
  with_tool(() => {
    result = merged([
      email(ann, "a", "*County: Kent*\n**Date**: 2027-05-01\nBlue Jay, 3"),
      reply(ann, "b", "a", "*Date:* 2027-05-02"),
    ])

    expect result
      == CommandResult { stdout: "Kent 2027: 1 species\n2027-05-02  Blue Jay  Ann Lee\n" }
  })
}

// Some mail programs split a body in two around a picture.
fn after_reply_with_picture(above: Str, below: Str) -> CommandResult {
  after_own_reply(
    "--b\n\n{above}\n--b\nContent-Type: image/jpeg\n\nxx\n--b\n\n{below}\n--b--",
    as_multipart,
  )
}

test "a heading holds below a picture" with scenarios {
  notices = ["Blue Jay, 3", "Cooper's Hawk, 1", "Osprey, 2"].map(written => {
    notice_for(2, moved_from_kent(written))
  })

  with_tool(() => {
    expect after_reply_with_picture("Date: 2027-05-09\nBlue Jay, 3", "Cooper's Hawk, 1\nOsprey, 2")
      == CommandResult {
        exit_code: 1,
        stdout: all_of_may_day("2027-05-09"),
        stderr: notices.join(""),
      }
  })
}

test "a signature goes on below a picture" with scenarios {
  with_tool(() => {
    expect after_reply_with_picture("Cooper's Hawk, 0\n-- \nAnn", "Dover, 19901") == CommandResult {
      exit_code: 1,
      stdout: only_jay_and_osprey,
      stderr: notice_for(2, "\"Dover, 19901\": not counted, since it's below the signature line"),
    }
  })
}

test "a reply whose only heading is in its signature has no checklist" with scenarios {
  with_tool(() => {
    expect after_own_reply("Please take off the hawk.\n-- \nAnn Lee\nCounty: Kent")
      == CommandResult {
        exit_code: 1,
        stdout: all_of_may_day(),
        stderr: notice_for(2, no_checklist),
      }
  })
}

test "a file that's shown above the body is reported if it isn't read" with scenarios {
  file = "Content-Disposition: inline; filename=owls.txt\n\nFrom: Ann\nSubject: Owls\n{kent}Owl, 1"
  body = "--b\n{file}\n--b\n\n{may_day}\n--b--"
  with_tool(() => {
    expect merged([email(ann, "a", body, as_multipart)]) == CommandResult {
      exit_code: 1,
      stdout: all_of_may_day(),
      stderr: notice_for(
        1,
        "\"owls.txt\": not read, since it isn't a text file with a checklist in it",
      ),
    }
  })
}
