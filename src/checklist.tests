// Sends each text in turn to one checklist. Returns its sightings, and then all the problems.
fn after(texts: [Text]) -> List<Text> {
  var checklist = Checklist(Observer { address: "ann@x.org", name: "Ann" }), found = List<Problem>()
  for text in texts { found.append(checklist.apply(submission.read([text]))) }
  standing = checklist.sightings.map(seen => {
    written = line.Line { species: seen.species.text, count: seen.count, date: seen.date }
    "{seen.county.text}: {written.write()}"
  })

  standing + found.map(problem => "{problem.reason.name}: {problem.about}")
}

const kent: Str = "County: Kent\nDate: 2027-05-01\n"

test "each line is a sighting, unless its count is 0" {
  expect after(["{kent}Jay, 3\nWren, X\nOwl, 0"])
    == ["Kent: Jay, 3, 2027-05-01", "Kent: Wren, X, 2027-05-01", "nothing_to_retract: Owl, 0"]
}

test "a sighting needs a county and a date" {
  expect after(["Jay, 3, 2027-05-01\nCounty: Kent\nOwl, 1"])
    == ["needs_county: Jay, 3, 2027-05-01", "needs_date: Owl, 1"]
}
