// Finds the birds and counties on a checklist that aren't in the club's list.
import time
import ./checklist { Checklist }
import ./club_list { ClubList }
import ./names { Name }

pub type Kind = bird | county

// `date` is that of the name's earliest sighting on the checklist.
pub data Unknown { kind: Kind, name: Name, date: time.Date }

// The result is by kind and key, in the order of the checklist's lines.
pub fn on(list: Checklist, club: ClubList) -> Map<(Kind, Text), Unknown> {
  var found = Map<(Kind, Text), Unknown>()
  for sighting in list.sightings {
    if not club.counties.has(sighting.county.key) {
      add(edit found, Unknown { kind: :county, name: sighting.county, date: sighting.date })
    }

    if not club.birds.has(sighting.species.key) {
      add(edit found, Unknown { kind: :bird, name: sighting.species, date: sighting.date })
    }
  }

  found
}

fn add(edit found: Map<(Kind, Text), Unknown>, unknown: Unknown) {
  edit earliest = found.get_or_insert((unknown.kind, unknown.name.key), unknown)
  if unknown.date < earliest.date { earliest = unknown }
}
