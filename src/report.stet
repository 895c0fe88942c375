// The text that the tool prints.
import printf
import unicode
import ./checklist { Checklist, Sighting }
import ./club_list { ClubList }
import ./mail { Message }
import ./names
import ./problems { Problem }
import ./unknown_names
import ./year_lists { FirstSeen, Tick }

// One table for each county and year, with the species in the order that they were first seen.
pub fn year_lists(firsts: Map<Tick, FirstSeen>) -> Text {
  rows = firsts.entry_list().sorted_by(row => {
    (
      row.key.county[..],
      row.key.year,
      row.value.date,
      names.words_of(shown(row.value).species.text),
    )
  })

  counties = rows
    .chunks_by(row => row.key.county[..])
    .sorted_by(years => names.county_words_of(shown(years[0].value).county.text))

  var tables = List<Text>()
  for years in counties {
    for list in years.chunks_by(row => row.key.year) {
      county = shown(list[0].value).county.text
      cells = list.map(row => cells_of(row.value))
      tables.push(
        "{county} {list[0].key.year}: {list.size} species\n{unicode.format_table(cells, [])}"
      )
    }
  }

  tables.join("\n")
}

// The sighting whose spellings are printed.
fn shown(first: FirstSeen) -> read Sighting { first.credits[0].sighting }

fn cells_of(first: FirstSeen) -> List<Text> {
  var observers = first.credits.map(credit => credit.observer)
  observers.sort_by(observer => observer.address[..])
  observers.dedup_by(observer => observer.address[..])
  credited = observers.map(observer => observer.name).join("; ")
  ["{first.date}", shown(first).species.text, credited]
}

// Writes each checklist that has any sightings, in the form that observers send.
pub fn checklists(lists: [Checklist]) -> Text {
  var texts = List<Text>()
  for list in lists {
    if list.sightings.is_empty() { continue }
    var text = "Observer: {printf.replace_control_chars(list.observer.address)}\n"
    for run in list.sightings.chunks_by(sighting => sighting.county.key[..]) {
      text.add("County: {run[0].county.text}\n")
      for sighting in run { text.add("{sighting.line().write()}\n") }
    }

    texts.push(text)
  }

  texts.join("\n")
}

// One line that says where a problem is and what came of it.
pub fn notice(message: Message, problem: Problem) -> Text {
  var text = "{message.origin.file}: message {message.origin.number}"
  if message.sender is some(sender) { text.add(" from {sender.address}") }
  if not message.subject.is_empty() { text.add(" ({message.subject})") }
  if not problem.about.is_empty() { text.add(": \"{problem.about}\"") }
  text.add(": {problem.reason.message}")
  if problem.earlier is some(sighting) { text.add(" {sighting.county.text}, {sighting.date}") }
  printf.replace_control_chars(text)
}

// One line for each name on the checklist that isn't in the club's list.
pub fn unknown_notices(list: Checklist, club: ClubList) -> List<Text> {
  unknown_names.on(list, club).map((_, unknown) => {
    what = "unknown {unknown.kind.name} \"{unknown.name.text}\", earliest date {unknown.date}"
    printf.replace_control_chars(
      "checklist from {list.observer.address}: {what}: not counted, since it isn't in the club's list"
    )
  })
}
