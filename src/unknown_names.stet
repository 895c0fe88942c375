// Finds the birds and counties on a checklist that aren't in the club's list.
import time
import ./checklist { Checklist, Sighting }
import ./club_list { ClubList }
import ./names { Name }
import ./year_lists { Tick }

pub type Kind = bird | county

// `date` is that of the name's earliest sighting on the checklist.
pub data Unknown { kind: Kind, name: Name, date: time.Date }

// The result is by kind and key, in the order of the checklist's lines.
pub fn on(list: Checklist, club: ClubList) -> Map<(Kind, Text), Unknown> {
  // Each unknown name that has a sighting is found, with no later a date than that sighting's.
  claim every sighting in list.sightings {
    (club.birds.has(sighting.species.key)
        or is_found(result, :bird, sighting.species, sighting.date))
      and (club.counties.has(sighting.county.key)
        or is_found(result, :county, sighting.county, sighting.date))
  }

  // Each is found once, really is unknown, and has a sighting on that date.
  claim every key, unknown in result {
    key == (unknown.kind, unknown.name.key) and is_backed(list.sightings, club, unknown)
  }

  var found = Map<(Kind, Text), Unknown>()
  for sighting in list.sightings {
    if not club.counties.has(sighting.county.key) {
      add(edit found, Unknown { kind: :county, name: sighting.county, date: sighting.date })
    }

    if not club.birds.has(sighting.species.key) {
      add(edit found, Unknown { kind: :bird, name: sighting.species, date: sighting.date })
    }
  }

  found
}

fn add(edit found: Map<(Kind, Text), Unknown>, unknown: Unknown) {
  edit earliest = found.get_or_insert((unknown.kind, unknown.name.key), unknown)
  if unknown.date < earliest.date { earliest = unknown }
}

spec fn is_found(
  found: Map<(Kind, Text), Unknown>,
  kind: Kind,
  name: Name,
  date: time.Date,
) -> Bool {
  found.get((kind, name.key)) is some(unknown) and unknown.date <= date
}

spec fn is_backed(sightings: [Sighting], club: ClubList, unknown: Unknown) -> Bool {
  any sighting in sightings {
    sighting.date == unknown.date and match unknown.kind {
      :bird => sighting.species == unknown.name and not club.birds.has(unknown.name.key)
      :county => sighting.county == unknown.name and not club.counties.has(unknown.name.key)
    }
  }
}

// A sighting that stands is on a year list, is reported, or is of an Uncounted bird.
pub proof fn none_is_lost(
  checklists: [Checklist],
  club: ClubList,
  list: Checklist,
  sighting: Sighting,
) {
  require checklists.has(list), list.sightings.has(sighting)

  firsts = year_lists.first_seen(checklists, club)
  found = on(list, club)
  claim found.has((:bird, sighting.species.key))
    or found.has((:county, sighting.county.key))
    or (club.birds.get(sighting.species.key) is some(bird)
      and if bird.counts_as is some(species) {
        club.counties.get(sighting.county.key) is some(county) and firsts.has(Tick {
          county: county.key,
          year: sighting.date.year,
          species: species.key,
        })
      } else {
        true
      })
}
