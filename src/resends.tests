import ./mail { Origin }

fn message_from(sender: Str, body: Str) -> Message {
  mail.read("From: {sender}\n\n{body}\n", Origin { file: "inbox", number: 1 })
}

fn are_grouped(first: Str, second: Str) -> Bool {
  groups = groups_of([message_from("ann@x.org", first), message_from("Ann <ANN@x.org>", second)])
  groups[0] == groups[1]
}

const may_day: Str = "County: Kent\nDate: 2027-05-01\nBlue Jay, 3\nOwl, X"

test "only the sightings matter" {
  expect are_grouped(
    may_day,
    each(
      may_day,
      "Did you get this?\n\nCounty: kent county\nowl, x, 2027-05-01\nBlue-jay, 03, 2027-05-01",
      "{may_day}\nBlue Jay, 3",
      "{may_day}\nWren, 0\nOwl, 0\nCrow 2\nCounty: York",
      "Wren, 1\n{may_day}",
    ),
  )
}

test "any sighting more, fewer or different makes another checklist" {
  expect not are_grouped(
    may_day,
    each(
      "{may_day}\nWren, 1",
      "{may_day}\nOwl, 1",
      may_day.replace("\nOwl, X", ""),
      may_day.replace("Owl", "Wren"),
      may_day.replace("X", "1"),
      may_day.replace("3", "4"),
      may_day.replace("Owl", "County: York\nOwl"),
      "{may_day}, 2027-05-02",
    ),
  )
}

test "messages with no sightings aren't grouped" {
  body = each("", "County: Kent", "Owl, 1", "County: Kent\nOwl, 0, 2027-05-01")
  expect not are_grouped(body, body)
}

test "nor are those from two addresses, or from none" {
  senders = ["ann@x.org", "bob@x.org", "", "", "bob@x.org"]
  expect groups_of(senders.map(sender => message_from(sender, may_day))) == [0, 1, 2, 3, 1]
}
