// Each entry as "species|count|county|date", and then each problem as "reason: line".
fn summary(texts: [Text]) -> List<Text> {
  submission = read(texts)
  entries = submission.entries.map(entry => {
    county = entry.outing.county?.text else "?"
    date = entry.outing.date.map(day => "{day}") else "?"
    "{entry.line.write()}|{county}|{date}"
  })

  entries + submission.problems.map(problem => "{problem.reason.name}: {problem.about}")
}

test "a checklist is found among greetings" {
  text = "Hi Pat,\n\nCounty: Kent\ndate : 2027-05-01\n\nBlue Jay, 3\nWren, X\n\nThanks,\nAnn\n"
  expect summary([text]) == ["Blue Jay, 3|Kent|2027-05-01", "Wren, X|Kent|2027-05-01"]
}

test "a byte-order mark, CR LF and odd spaces are read through" {
  expect summary(["\u{feff}County:\tKent\r\n Blue\u{a0} Jay,\u{a0}3\r\n"]) == ["Blue Jay, 3|Kent|?"]
}

test "a line's own date is for that line alone" {
  expect summary(["Date: 2027-05-01\nJay, 1, 2027-04-30\nWren, 1"])
    == ["Jay, 1, 2027-04-30|?|2027-04-30", "Wren, 1|?|2027-05-01"]
}

test "a heading holds until the next one, and only in its own text" {
  expect summary(["County: Kent\nJay, 1\nCounty: Sussex\nOwl, 1", "Wren, 1"])
    == ["Jay, 1|Kent|?", "Owl, 1|Sussex|?", "Wren, 1|?|?"]
}

test "lines below a bad heading don't get the heading before it" {
  expect summary(["Date: 2027-05-01\nJay, 1\nDate: May 2\nOwl, 1\nWren, 1, 2027-05-03"]) == [
    "Jay, 1|?|2027-05-01",
    "Wren, 1, 2027-05-03|?|2027-05-03",
    "bad_date: Date: May 2",
    "bad_heading: Owl, 1",
  ]

  expect summary(["County:\nJay, 1"]) == ["bad_county: County:", "bad_heading: Jay, 1"]
}

test "a bold heading that can't be read is still a heading" {
  expect summary(["County: Kent\nJay, 1\n\n*County:* Kent, I think\n\nOwl, 1"])
    == ["Jay, 1|Kent|?", "bad_county: *County:* Kent, I think", "bad_heading: Owl, 1"]
}

test "a species line with asterisks isn't read" {
  written = each("*Owl, 1*", "*Owl*, 1", "* Owl, 1", "Owl, 1*")
  expect summary(["Jay, 1\n{written}"]) == ["Jay, 1|?|?", "unreadable_line: {written}"]
}

test "a line that may be a mistyped sighting is reported" {
  expect summary(["Jay, 1\nWren\n\n2 Owls\n\nWhat a day"])
    == ["Jay, 1|?|?", "unreadable_line: Wren", "unreadable_line: 2 Owls"]
  expect summary(["Jay, 1\nCounty: Kent"]) == ["Jay, 1|?|?", "unused_heading: County: Kent"]
}

test "a mistyped sighting is reported even if the checklist is in another text" {
  expect summary(["Also 2 Owls", "Jay, 1"]) == ["Jay, 1|?|?", "unreadable_line: Also 2 Owls"]
}

test "what a reply quotes isn't read" {
  quoted = each(
    "On Sat, 1 May 2027 at 09:00, Ann <ann@x.org>\nwrote:\n> County: Kent\n> Owl, 1",
    "-----Original Message-----\nFrom: Ann\nDate: 2027-05-01\nSubject: List\n\nOwl, 1",
    "*From:* Ann\n*Sent:* Saturday\n*Subject:* List\n\nOwl, 1",
  )

  expect summary(copies.trim_body(["Jay, 1\n\n{quoted}"], is_reply: false)) == ["Jay, 1|?|?"]
}

test "lines between quotations are read" {
  expect summary(["> Jay, 1\nJay, 2\n> Owl, 1\nOwl, 0"]) == ["Jay, 2|?|?", "Owl, 0|?|?"]
}

test "a signature isn't read" {
  expect summary(["Jay, 1\n-- \nAnn, 555-0100\nDover, 19901"])
    == ["Jay, 1|?|?", "in_signature: Dover, 19901"]
}

test "other mail gets one problem" {
  expect summary([each("", "We meet at 7.\nBring 2 chairs.")]) == ["no_checklist: "]
}

test "any text can be read" (text: Text) { _ = read([text]) }
