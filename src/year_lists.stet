// Works out when each species was first seen in each county and year, and by whom.
import time
import ./checklist { Checklist, Observer, Sighting }
import ./club_list { ClubList }

// A row of a year list. `county` and `species` are the keys of their names.
pub data Tick { county: Text, year: Int, species: Text }

// A sighting and its observer. It has the names that it's listed under, so a form has its species'.
pub data Credit { sighting: Sighting, observer: Observer }

// The earliest date for a tick, with a credit for each sighting of it on that day.
pub data FirstSeen { date: time.Date, credits: List<Credit> }

pub fn tick_of(sighting: Sighting) -> Tick {
  Tick { county: sighting.county.key, year: sighting.date.year, species: sighting.species.key }
}

// With no club list, every name counts.
pub fn first_seen(checklists: [Checklist], club: ClubList? = none) -> Map<Tick, FirstSeen> {
  // The species of each sighting that counts is listed, no later than that sighting. If that's the
  // first day, its observer is credited.
  claim every list in checklists {
    every sighting in list.sightings {
      if counted_as(sighting, club) is some(counted) { is_covered(result, counted, list.observer) }
    }
  }

  // Nothing is listed, dated or credited without a sighting that stands, and that counts.
  claim every tick, first in result { is_backed(checklists, club, tick, first) }

  // A row has only the official names of one of the club's counties and one of its species. Their
  // keys are the row's, so no species is listed twice.
  claim if club is some(known) {
    every tick, first in result {
      every credit in first.credits {
        known.counties.get(tick.county) == credit.sighting.county
          and known.has_species(credit.sighting.species)
      }
    }
  }

  var firsts = Map<Tick, FirstSeen>()
  for list in checklists {
    for sighting in list.sightings {
      listed = as_listed(sighting, club) else continue
      add(edit firsts, Credit { sighting: listed, observer: list.observer })
    }
  }

  firsts
}

// The sighting under the names that a year list gives it, or none if it's on no list.
fn as_listed(sighting: Sighting, club: ClubList?) -> Sighting? {
  known = club else return sighting
  county = try known.counties.get(sighting.county.key)
  bird = try known.birds.get(sighting.species.key)
  Sighting { species: try bird.counts_as, count: sighting.count, county, date: sighting.date }
}

fn add(edit firsts: Map<Tick, FirstSeen>, take credit: Credit) {
  date = credit.sighting.date
  edit first = firsts.get_or_insert(tick_of(credit.sighting), FirstSeen { date, credits: [] })
  if date < first.date { first = FirstSeen { date, credits: [] } }
  if date == first.date { first.credits.push(credit) }
}

spec fn counted_as(sighting: Sighting, club: ClubList?) -> Sighting? {
  known = club else return sighting
  if known.counties.get(sighting.county.key) is some(county)
      and known.birds.get(sighting.species.key) is some(bird)
      and bird.counts_as is some(species) {
    Sighting { ..sighting, species, county }
  } else {
    none
  }
}

spec fn is_covered(firsts: Map<Tick, FirstSeen>, sighting: Sighting, observer: Observer) -> Bool {
  firsts.get(tick_of(sighting)) is some(first)
    and first.date <= sighting.date
    and (first.date != sighting.date or first.credits.has(Credit { sighting, observer }))
}

spec fn is_backed(checklists: [Checklist], club: ClubList?, tick: Tick, first: FirstSeen) -> Bool {
  first.credits.size > 0 and every credit in first.credits {
    credit.sighting.county.key == tick.county
      and credit.sighting.species.key == tick.species
      and credit.sighting.date.year == tick.year
      and credit.sighting.date == first.date
      and stands(checklists, club, credit)
  }
}

spec fn stands(checklists: [Checklist], club: ClubList?, credit: Credit) -> Bool {
  any list in checklists {
    list.observer == credit.observer
      and any sighting in list.sightings { counted_as(sighting, club) == credit.sighting }
  }
}
