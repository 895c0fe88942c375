// Sends each text in turn to one checklist. Returns its sightings, and then all the problems.
fn after(texts: [Text]) -> List<Text> {
  var checklist = Checklist(Observer { address: "ann@x.org", name: "Ann" }), found = List<Problem>()
  for text in texts {
    found.append(checklist.apply(submission.read([text])).problems)
  }

  standing = checklist.sightings.map(seen => "{seen.county.text}: {seen.line().write()}")

  standing + found.map(problem => "{problem.reason.name}: {problem.about}")
}

const kent: Str = "County: Kent\nDate: 2027-05-01\n"

test "each line is a sighting, unless its count is 0" {
  expect after(["{kent}Jay, 3\nWren, X\nOwl, 0"])
    == ["Kent: Jay, 3, 2027-05-01", "Kent: Wren, X, 2027-05-01", "nothing_to_retract: Owl, 0"]
}

test "a sighting needs a county and a date" {
  expect after(["Jay, 3, 2027-05-01\nCounty: Kent\nOwl, 1"])
    == ["needs_county: Jay, 3, 2027-05-01", "needs_date: Owl, 1"]
}

test "a corrected line replaces its species, and keeps what it doesn't give" {
  first = "{kent}Jay, 3\nWren, 1"
  wren = "Kent: Wren, 1, 2027-05-01"
  expect after([first, "jay, 4"]) == [wren, "Kent: jay, 4, 2027-05-01"]
  expect after([first, "Jay, 3"]) == [wren, "Kent: Jay, 3, 2027-05-01"]
  expect after([first, "Jay, 3, 2027-05-09"]) == [wren, "Kent: Jay, 3, 2027-05-09"]
  expect after([first, "County: York\nJay, 3"])
    == [wren, "York: Jay, 3, 2027-05-01", "moved: Jay, 3"]
}

test "a move is reported by what the line takes from a heading" {
  first = "{kent}Jay, 3\nJay, 3"
  later = "Kent: Jay, 1, 2027-05-08"
  expect after([first, "Date: 2027-05-08\nJay, 1"]) == [later, "moved: Jay, 1"]
  expect after([first, "Date: {each("2027-05-08", "2027-05-09")}\nJay, 1, 2027-05-08"]) == [later]
  expect after([first, "County: KENT County\nJay, 1"]) == ["KENT County: Jay, 1, 2027-05-01"]
  expect after([first, "County: York\nJay, 1, 2027-05-08"])
    == ["York: Jay, 1, 2027-05-08", "moved: Jay, 1, 2027-05-08"]
}

test "only a 0 that retracts the sighting keeps its move from being reported" {
  first = "{kent}Jay, 3"
  later = "Kent: Jay, 1, 2027-05-08"
  expect after([first, "Date: 2027-05-08\nJay, 1\nJay, 0, 2027-05-01"]) == [later]
  expect after([first, "Date: 2027-05-08\nJay, 0\nJay, 1"])
    == [later, "nothing_to_retract: Jay, 0", "moved: Jay, 1"]
}

test "a move is reported even if another line keeps the old county and date" {
  expect after(["{kent}Jay, 3", "Jay, 3\nDate: 2027-05-08\nJay, 1"])
    == ["Kent: Jay, 3, 2027-05-01", "Kent: Jay, 1, 2027-05-08", "moved: Jay, 1"]
}

test "a count of 0 retracts, unless the line gives another date or county" {
  first = "{kent}Jay, 3"
  expect after([first, each("Jay, 0", "Jay, 0, 2027-05-01", "County: kent\nJay, 0")]) == []
  expect after([first, "{each("Date: 2027-05-02", "County: York")}\nJay, 0"])
    == ["Kent: Jay, 3, 2027-05-01", "nothing_to_retract: Jay, 0"]
}

test "a species that's added takes the checklist's county and date" {
  owl = "Kent: Owl, 1, 2027-05-01"
  expect after(["{kent}Jay, 3", "Jay, 0\nOwl, 1"]) == [owl]
  expect after(["{kent}Jay, 3", "Jay, 0", "Owl, 1"]) == [owl]
  expect after(["{kent}1 Owl", "Owl, 1"]) == [
    owl,
    "unreadable_line: 1 Owl",
    "unused_heading: County: Kent",
    "unused_heading: Date: 2027-05-01",
  ]
}

test "among several sightings of a species, a correction goes by the date" {
  first = "County: Kent\nJay, 1, 2027-05-01\nJay, 2, 2027-05-02"
  both: List<Text> = ["Kent: Jay, 1, 2027-05-01", "Kent: Jay, 2, 2027-05-02"]
  expect after([first, "Jay, 9, 2027-05-02"]) == [both[0], "Kent: Jay, 9, 2027-05-02"]
  expect after([first, "Jay, 0, 2027-05-01"]) == [both[1]]
  expect after([first, "Jay, 0"]) == []
  expect after([first, "Jay, 9\nOwl, 1"]) == both + ["needs_date: Jay, 9", "needs_date: Owl, 1"]
  expect after([first, "Jay, 9, 2027-05-03"])
    == both + ["Kent: Jay, 9, 2027-05-03", "replaces_nothing: Jay, 9, 2027-05-03"]
}

test "a line that was sent twice is corrected as one" {
  expect after(["{kent}Jay, 3\nJay, 3", "Jay, 3, 2027-05-09"]) == ["Kent: Jay, 3, 2027-05-09"]
}

test "two lines of one correction don't replace each other" {
  expect after(["{kent}Jay, 3", "Jay, 1\nJay, 2, 2027-05-02"])
    == ["Kent: Jay, 1, 2027-05-01", "Kent: Jay, 2, 2027-05-02"]
}

test "a line that lists again what a 0 retracts is counted and reported" {
  first = "{kent}Jay, 3"
  reply = each("Jay, 0\nJay, 1", "Jay, 1\nJay, 0", "Jay, 0\nJAY, 0\n{kent}Jay, 1")
  expect after([first, reply]) == ["Kent: Jay, 1, 2027-05-01", "listed_again: Jay, 1"]
  expect after([first, "Jay, 0\nCounty: York\nJay, 1"]) == ["York: Jay, 1, 2027-05-01"]
  expect after([first, "Jay, 0", "Jay, 1"]) == ["Kent: Jay, 1, 2027-05-01"]
}

test "among several sightings of a species, only the retracted one is listed again" {
  both = "County: Kent\nJay, 1, 2027-05-01\nJay, 2, 2027-05-02"
  expect after([both, "Jay, 0, 2027-05-02\n{both}"])
    == ["Kent: Jay, 1, 2027-05-01", "Kent: Jay, 2, 2027-05-02", "listed_again: Jay, 2, 2027-05-02"]
}

test "a corrected line that can't be read retracts nothing" {
  expect after(["{kent}Jay, 3", "Date: May 2\nJay, 4"])
    == ["Kent: Jay, 3, 2027-05-01", "bad_date: Date: May 2", "bad_heading: Jay, 4"]
}

test "a reply with only a heading moves the whole checklist" {
  first = "{kent}Jay, 3\nWren, X"
  expect after([first, "Sorry!\n\nCounty: York"])
    == ["York: Jay, 3, 2027-05-01", "York: Wren, X, 2027-05-01"]
  expect after([first, "Date: 2026-05-01", "Owl, 1"])
    == ["Kent: Jay, 3, 2026-05-01", "Kent: Wren, X, 2026-05-01", "Kent: Owl, 1, 2026-05-01"]
}

test "nothing is moved if the reply may mean something else" {
  jay = "Kent: Jay, 3, 2027-05-01"
  expect after(["{kent}Jay, 3", "County: York\n1 Owl"])
    == [jay, "unreadable_line: 1 Owl", "unused_heading: County: York"]
  expect after(["{kent}Jay, 3", "County: York\nCounty: Lee"])
    == [jay, "unused_heading: County: York", "unused_heading: County: Lee"]
  expect after(["{kent}Jay, 3\nOwl, 1, 2027-04-30", "Date: 2027-05-02"])
    == [jay, "Kent: Owl, 1, 2027-04-30", "unclear_move: "]
}
