// Works out when each species was first seen in each county and year, and by whom.
import time
import ./checklist { Checklist, Observer, Sighting }

// A row of a year list. `county` and `species` are the keys of their names.
pub data Tick { county: Text, year: Int, species: Text }

pub data Record { sighting: Sighting, observer: Observer }

// The earliest date for a tick, with every record of it on that day.
pub data FirstSeen { date: time.Date, records: List<Record> }

pub fn tick_of(sighting: Sighting) -> Tick {
  Tick { county: sighting.county.key, year: sighting.date.year, species: sighting.species.key }
}

pub fn first_seen(checklists: [Checklist]) -> Map<Tick, FirstSeen> {
  // Each sighting's species is listed, no later than that sighting. If that's the first day, its
  // observer is credited.
  claim every list in checklists {
    every sighting in list.sightings { is_covered(result, sighting, list.observer) }
  }

  // Nothing is listed, dated or credited without a sighting that stands.
  claim every tick, first in result { is_backed(checklists, tick, first) }

  var firsts = Map<Tick, FirstSeen>()
  for list in checklists {
    for sighting in list.sightings {
      add(edit firsts, Record { sighting, observer: list.observer })
    }
  }

  firsts
}

fn add(edit firsts: Map<Tick, FirstSeen>, take record: Record) {
  date = record.sighting.date
  edit first = firsts.get_or_insert(tick_of(record.sighting), FirstSeen { date, records: [] })
  if date < first.date { first = FirstSeen { date, records: [] } }
  if date == first.date { first.records.push(record) }
}

spec fn is_covered(firsts: Map<Tick, FirstSeen>, sighting: Sighting, observer: Observer) -> Bool {
  firsts.get(tick_of(sighting)) is some(first)
    and first.date <= sighting.date
    and (first.date != sighting.date or first.records.has(Record { sighting, observer }))
}

spec fn is_backed(checklists: [Checklist], tick: Tick, first: FirstSeen) -> Bool {
  first.records.size > 0 and every record in first.records {
    record.sighting.county.key == tick.county
      and record.sighting.species.key == tick.species
      and record.sighting.date.year == tick.year
      and record.sighting.date == first.date
      and stands(checklists, record)
  }
}

spec fn stands(checklists: [Checklist], record: Record) -> Bool {
  any list in checklists {
    list.observer == record.observer and list.sightings.has(record.sighting)
  }
}
