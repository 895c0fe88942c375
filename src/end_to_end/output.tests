// How the year lists and the checklists are printed.
import time
import server/scenarios { CommandResult }
import ../line
import ../main { with_tool }
import ../test_mail { email, reply }
import ./helpers { ann, bob, kent, merged }

test "checklists are merged into a list for each county and year" with scenarios {
  with_tool(() => {
    result = merged([
      email(bob, "1", "County: York\nOwl, 1, 2027-01-01\nOwl, 2, 2026-12-31"),
      email(bob, "2", "{kent}Blue Jay, 3\nWren, 1\nCrow, X"),
      email(ann, "3", "{kent}blue jay, 1\nWren, 1, 2027-04-30\nBlue Jay, 2"),
    ])

    expect result == CommandResult {
      stdout: """
        Kent 2027: 3 species
        2027-04-30  Wren      Ann Lee
        2027-05-01  Blue Jay  Ann Lee; Bob
        2027-05-01  Crow      Bob

        York 2026: 1 species
        2026-12-31  Owl  Bob

        York 2027: 1 species
        2027-01-01  Owl  Bob

        """,
    }
  })
}

test "a bird is listed once, with or without its hyphens and apostrophes" with scenarios {
  with_tool(() => {
    result = merged([
      email(ann, "1", "{kent}Whip-poor-will, 1\nCooper's Hawk, 1"),
      email(bob, "2", "County: Kent\nDate: 2027-05-02\nWhippoorwill, 1\nCooper\u{2bc}s Hawk, 1"),
    ])

    expect result.stdout
      == "Kent 2027: 2 species\n2027-05-01  Cooper's Hawk   Ann Lee\n2027-05-01  Whip-poor-will  Ann Lee\n"
  })
}

test "names are put in order word by word" with scenarios {
  with_tool(() => {
    body = "Date: 2027-05-01\nCounty: Newton\nBluebird, 1\nBlue Jay, 1\nCounty: New York\nOwl, 1"
    expect merged([email(bob, "1", body)]).stdout == """
      New York 2027: 1 species
      2027-05-01  Owl  Bob

      Newton 2027: 2 species
      2027-05-01  Blue Jay  Bob
      2027-05-01  Bluebird  Bob

      """
  })
}

test "a sender's name can't add a row to a year list" with scenarios {
  with_tool(() => {
    expect merged([
      email("=?utf-8?Q?Bob=0A2027-01-01__Dodo=1B?= <bob@x.org>", "1", "{kent}Jay, 1"),
    ]).stdout == "Kent 2027: 1 species\n2027-05-01  Jay  Bob\u{fffd}2027-01-01  Dodo\u{fffd}\n"
  })
}

test "--checklists writes back the lines that stand" with scenarios {
  with_tool(() => {
    messages = [
      email(ann, "a", "{kent}Jay,03\nWren, x\nOwl, 1"),
      email(bob, "b", "{kent}Jay, 1\nCounty: York\nOwl, 2, 2027-04-30"),
      email(bob, "c", "{kent}Crow, 1"),
      reply(ann, "d", "a", "Owl, 0"),
      reply(bob, "e", "c", "Crow, 0"),
    ]

    expect merged(messages, "--checklists") == CommandResult {
      stdout: """
        Observer: ann@x.org
        County: Kent
        Jay, 3, 2027-05-01
        Wren, X, 2027-05-01

        Observer: bob@x.org
        County: Kent
        Jay, 1, 2027-05-01
        County: York
        Owl, 2, 2027-04-30

        """,
    }
  })
}

test "a checklist that's written back and sent again is the same" (
  count: line.Count,
  date: time.Date,
) with scenarios {
  written = line.Line { species: "Cooper’s Hawk (imm.)", count, date }.write()
  expected = "Observer: ann@x.org\nCounty: St. Mary's\nJay, X, 2027-05-01\n{if count is :counted(0) { "" } else { "{written}\n" }}"
  with_tool(() => {
    printed = merged(
      [email(ann, "a", "County: St. Mary's\nDate: 2027-05-01\nJay,x\n{written}")],
      "--checklists",
    ).stdout
    expect printed == expected
    expect merged([email(ann, "a", printed)], "--checklists").stdout == expected
  })
}
