import ./submission

fn checklist_by(name: Str, text: Text) -> Checklist {
  var list = Checklist(Observer { address: "{name}@x.org", name })
  expect list.apply(submission.read([text])).problems == []
  list
}

fn summary(checklists: [Checklist]) -> List<Text> {
  first_seen(checklists).map((tick, first) => {
    observers = first.credits.map(credit => credit.observer.name).join("+")
    "{tick.county} {tick.year} {tick.species} {first.date} {observers}"
  })
}

test "the earliest date wins, whichever checklist comes first" {
  ann = checklist_by("ann", "County: Kent\nDate: 2027-05-02\nJay, 1\nOwl, 1, 2027-01-31")
  bob = checklist_by("bob", "County: kent county\nDate: 2027-02-01\nJAY, 1\nOwl, 1")
  expect summary(each([ann, bob], [bob, ann]))
    == ["kent 2027 jay 2027-02-01 bob", "kent 2027 owl 2027-01-31 ann"]
}

test "observers who tie share the credit" {
  text = "County: Kent\nJay, 1, 2027-05-01"
  expect summary([checklist_by("ann", text), checklist_by("bob", text)])
    == ["kent 2027 jay 2027-05-01 ann+bob"]
}

test "each county and year has a list of its own" {
  text = "County: Kent\nJay, 1, 2026-12-31\nJay, 1, 2027-01-01\nCounty: York\nJay, 1, 9999-12-31"
  expect summary([checklist_by("ann", text)]) == [
    "kent 2026 jay 2026-12-31 ann",
    "kent 2027 jay 2027-01-01 ann",
    "york 9999 jay 9999-12-31 ann",
  ]
}

expect summary([]) == []
