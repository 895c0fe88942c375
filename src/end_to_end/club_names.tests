// Runs with --names, which gives the club's own list of counties and birds.
import server/scenarios { CommandResult }
import ../main { with_tool }
import ../test_mail { email, reply }
import ./helpers {
  ann, bob, kent, merged, merged_with_names, moved_from_kent, nothing_to_retract, notice_for,
  unknown_notice,
}

const our_list: Str = """
  # Our list
  County: Kent, Knet
  County: Sussex

  Species: Blue Jay, BLJA
  Species: Gray Catbird, Grey Catbird, GRCA
  Species: Dark-eyed Junco
  Form: Slate-colored Junco, SCJU
  Form: Oregon Junco
  Species: Rock Pigeon, Feral Pigeon
  Species: Osprey
  Uncounted: Gull sp.
  Uncounted: Mallard × American Black Duck

  """

const knet: Str = "County: Knet\nDate: 2027-05-01\n"

const in_kant: Str = "County: Kant\nDate: 2027-04-28\nOsprey, 1"

test "no list is printed if the club's list is bad" with scenarios {
  (names, message) = each(
    (
      "County: Kent\nSpecies: Osprey\nSpecies: Cooper's Hawk\nUncounted: Hawk sp., coopers hawk\n",
      "line 4: \"coopers hawk\" is listed twice",
    ),
    (
      "# Our list\nCounty: Kent\nForm: Oregon Junco\nSpecies: Dark-eyed Junco\nSpecies: Osprey\n",
      "line 3: a Form needs a Species above it",
    ),
    ("County: Kent\nSpecies: Osprey,\n", "line 2: a name is empty"),
    (
      "Osprey\n",
      "line 1: expected \"County:\", \"Species:\", \"Form:\" or \"Uncounted:\", and then names",
    ),
    ("Species: Osprey\n", "it has no \"County:\" line"),
    ("County: Kent\n", "it has no \"Species:\" line"),
  )

  with_tool(() => {
    expect merged_with_names(names, [email(ann, "a", "{kent}Osprey, 2")], each("", "--checklists"))
      == CommandResult { exit_code: 2, stderr: "birdlist: names.txt: {message}\n" }
  })
}

test "no list is printed if the club's list can't be read as UTF-8" with scenarios {
  messages = [email(ann, "a", "{kent}Osprey, 2")]
  with_tool(() => {
    expect merged(messages, "--names x")
      == CommandResult { exit_code: 2, stderr: "birdlist: x: no such file or folder\n" }
    expect merged_with_names(concat(["County: Kent\nSpecies: Osprey\n# ", [0xe9]]), messages)
      == CommandResult { exit_code: 2, stderr: "birdlist: names.txt: it isn't UTF-8 text\n" }
  })
}

test "a correction may use other names than its checklist" with scenarios {
  messages = [
    email(ann, "a", "{knet}Grey Catbird, 1\nOsprey, 2"),
    email(bob, "b", "County: Kent\nDate: 2027-05-02\nGray Catbird, 2"),
    reply(ann, "c", "a", "County: Kent\nGRCA, 0\nOsprey, 3"),
  ]

  with_tool(() => {
    expect merged_with_names(our_list, messages) == CommandResult {
      stdout: "Kent 2027: 2 species\n2027-05-01  Osprey        Ann Lee\n2027-05-02  Gray Catbird  Bob\n",
    }
  })
}

test "two names of a county are one, for a line that inherits it and for a move" with scenarios {
  messages = [
    email(ann, "a", "{knet}BLJA, 1\nCounty: Kent\nOsprey, 2"),
    reply(ann, "b", "a", "GRCA, 3"),
    reply(ann, "c", "a", "County: SUSSEX County"),
  ]

  with_tool(() => {
    expect merged_with_names(our_list, messages, "--checklists") == CommandResult {
      stdout: """
        Observer: ann@x.org
        County: Sussex
        Blue Jay, 1, 2027-05-01
        Osprey, 2, 2027-05-01
        Gray Catbird, 3, 2027-05-01

        """,
    }
  })
}

test "a notice quotes the name that the observer wrote" with scenarios {
  messages = [
    email(ann, "a", "{knet}Grey Catbird, 1"),
    reply(ann, "b", "a", "County: Sussex\nGRCA, 1"),
  ]
  with_tool(() => {
    expect merged_with_names(our_list, messages) == CommandResult {
      exit_code: 1,
      stdout: "Sussex 2027: 1 species\n2027-05-01  Gray Catbird  Ann Lee\n",
      stderr: notice_for(2, moved_from_kent("GRCA, 1")),
    }
  })
}

test "counties are put in order by their official names" with scenarios {
  names = "County: York, Adams\nCounty: Kent County, Zed\nSpecies: Owl"
  body = "Date: 2027-05-01\nCounty: Adams\nOwl, 1\nCounty: Zed\nOwl, 1"
  with_tool(() => {
    expect merged_with_names(names, [email(bob, "a", body)]) == CommandResult {
      stdout: "Kent County 2027: 1 species\n2027-05-01  Owl  Bob\n\nYork 2027: 1 species\n2027-05-01  Owl  Bob\n",
    }
  })
}

test "a year list has official names, in their order, and no Uncounted bird" with scenarios {
  messages = [
    email(ann, "a", "{knet}Feral Pigeon, 9\ngrey catbird, 1\nOsprey, 2\nGull sp., 12"),
    email(bob, "b", "County: kent county\nDate: 2027-05-02\nGRCA, 2\nblja, 3"),
  ]

  with_tool(() => {
    expect merged_with_names(our_list.replace("\n", each("\n", "\r\n")), messages)
      == CommandResult {
        stdout: """
          Kent 2027: 4 species
          2027-05-01  Gray Catbird  Ann Lee
          2027-05-01  Osprey        Ann Lee
          2027-05-01  Rock Pigeon   Ann Lee
          2027-05-02  Blue Jay      Bob

          """,
      }
  })
}

test "a form counts as its species, but is retracted by itself" with scenarios {
  march = "County: Kent\nDate: 2027-03-01\n"
  lists = [
    email(ann, "a", "{march}Oregon Junco, 1, 2027-01-09\nDark-eyed Junco, 2, 2027-02-01\nSCJU, 8"),
    email(bob, "b", "{march}Dark-eyed Junco, 4\nOregon Junco, 1"),
  ]

  (zeros, date, credit) = each(
    ("Dark-eyed Junco, 0", "2027-01-09", "Ann Lee"),
    ("Oregon Junco, 0", "2027-02-01", "Ann Lee"),
    ("Oregon Junco, 0\nDark-eyed Junco, 0", "2027-03-01", "Ann Lee; Bob"),
    ("Oregon Junco, 0\nDark-eyed Junco, 0\nSlate-colored Junco, 0", "2027-03-01", "Bob"),
  )

  with_tool(() => {
    expect merged_with_names(our_list, lists + [reply(ann, "c", "a", zeros)])
      == CommandResult { stdout: "Kent 2027: 1 species\n{date}  Dark-eyed Junco  {credit}\n" }
  })
}

test "a species may be corrected to one of its forms, or back, with no notice" with scenarios {
  (first, second) = each(("Dark-eyed Junco", "Oregon Junco"), ("Oregon Junco", "Dark-eyed Junco"))
  messages = [email(ann, "a", "{kent}{first}, 1"), reply(ann, "b", "a", "{first}, 0\n{second}, 1")]
  with_tool(() => {
    expect merged_with_names(our_list, messages, "--checklists")
      == CommandResult { stdout: "Observer: ann@x.org\nCounty: Kent\n{second}, 1, 2027-05-01\n" }
  })
}

test "a county and year with nothing that counts has no table" with scenarios {
  with_tool(() => {
    expect merged_with_names(our_list, [email(ann, "a", "{kent}Gull sp., 12")]) == CommandResult {}
  })
}

test "an unknown bird or county is reported, and is on no year list" with scenarios {
  body = "{kent}Bleu Jay, 3\nOsprey, 2\nMallard × American Black Duck, 1\n"
    + "County: Sussex\nGull sp., 12\n\nThanks, x"
  with_tool(() => {
    expect merged_with_names(our_list, [email(ann, "a", body), email(bob, "b", in_kant)])
      == CommandResult {
        exit_code: 1,
        stdout: "Kent 2027: 1 species\n2027-05-01  Osprey  Ann Lee\n",
        stderr: unknown_notice("ann", "bird \"Bleu Jay\"", "2027-05-01")
          + unknown_notice("ann", "bird \"Thanks\"", "2027-05-01")
          + unknown_notice("bob", "county \"Kant\"", "2027-04-28"),
      }
  })
}

test "an unknown name isn't reported once it's corrected, or added to the list" with scenarios {
  lists = [email(ann, "a", "{kent}Bleu Jay, 3\nOsprey, 2"), email(bob, "b", in_kant)]
  fixes = [reply(ann, "c", "a", "Bleu Jay, 0\nBlue Jay, 3"), reply(bob, "d", "b", "County: Kent")]
  longer_list = our_list.replace("Knet", "Knet, Kant").replace("BLJA", "BLJA, Bleu Jay")
  expected = CommandResult {
    stdout: "Kent 2027: 2 species\n2027-04-28  Osprey    Bob\n2027-05-01  Blue Jay  Ann Lee\n",
  }

  with_tool(() => {
    expect merged_with_names(our_list, lists[..] + fixes) == expected
    expect merged_with_names(longer_list, lists) == expected
  })
}

test "each checklist has one notice for a name, with its earliest date, after the other notices"
    with scenarios {
  messages = [
    email(ann, "a", "{kent}Dodo, 1\nCounty: Dodo\nDODO, 1, 2026-12-31\nGull sp., 1, 2026-06-01"),
    email(ann, "b", "{kent}Dodo, 1\ndodo, 2\nOsprey, 0"),
  ]

  with_tool(() => {
    expect merged_with_names(our_list, messages) == CommandResult {
      exit_code: 1,
      stderr: notice_for(2, nothing_to_retract("Osprey, 0"))
        + unknown_notice("ann", "bird \"DODO\"", "2026-12-31")
        + unknown_notice("ann", "county \"Dodo\"", "2026-06-01")
        + unknown_notice("ann", "bird \"Dodo\"", "2027-05-01"),
    }
  })
}

test "--checklists has every sighting, under its line's official name if it has one"
    with scenarios {
  messages = [email(ann, "a", "{knet}GRCA, 1\nSCJU, X\ngull sp, 12\nBleu Jay, 3")]
  with_tool(() => {
    expect merged_with_names(our_list, messages, "--checklists") == CommandResult {
      exit_code: 1,
      stdout: """
        Observer: ann@x.org
        County: Kent
        Gray Catbird, 1, 2027-05-01
        Slate-colored Junco, X, 2027-05-01
        Gull sp., 12, 2027-05-01
        Bleu Jay, 3, 2027-05-01

        """,
      stderr: unknown_notice("ann", "bird \"Bleu Jay\"", "2027-05-01"),
    }
  })
}

test "a resend may use other names, and adds no \"unknown\" notice" with scenarios {
  lists: List<Text> = [
    email(ann, "a", "{kent}Gray Catbird, 2\nBleu Jay, 1"),
    email(ann, "b", "{knet}GRCA, 2\nBleu Jay, 1"),
  ]

  stdout = "Kent 2027: 1 species\n2027-05-01  Gray Catbird  Ann Lee\n"
  with_tool(() => {
    expect merged_with_names(our_list, lists) == CommandResult {
      exit_code: 1,
      stdout,
      stderr: unknown_notice("ann", "bird \"Bleu Jay\"", "2027-05-01"),
    }

    expect merged_with_names(our_list, lists + [reply(ann, "c", "b", "Bleu Jay, 0")])
      == CommandResult { stdout }
  })
}

test "a form isn't a resend of its species" with scenarios {
  messages = [
    email(ann, "a", "{kent}Dark-eyed Junco, 1"),
    email(ann, "b", "{kent}Oregon Junco, 1"),
    email(ann, "c", "{kent}Oregon Junco, 1"),
  ]

  with_tool(() => {
    expect merged_with_names(our_list, messages, "--checklists") == CommandResult {
      stdout: """
        Observer: ann@x.org
        County: Kent
        Dark-eyed Junco, 1, 2027-05-01

        Observer: ann@x.org
        County: Kent
        Oregon Junco, 1, 2027-05-01

        """,
    }
  })
}
