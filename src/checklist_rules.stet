// What a message does to a checklist, for the claims to name. None of this runs, and it shares no
// helper with the code that it judges.
//
// `before` is the checklist's sightings before the message, `listed` is those of one line's
// species, and `usual` is the checklist's county and date.
part of checklist

spec fn are_lines_applied(
  after: [Sighting],
  entries: [Entry],
  before: [Sighting],
  usual: Outing,
) -> Bool {
  every sighting: Sighting {
    after.has(sighting)
      == ((before.has(sighting) and not is_taken_off(sighting, entries, before, usual))
        or is_put_on(sighting, entries, before, usual))
  }
}

spec fn is_taken_off(
  sighting: Sighting,
  entries: [Entry],
  before: [Sighting],
  usual: Outing,
) -> Bool {
  any entry in entries { takes_off(entry, sighting, listed_for(entry, before), usual) }
}

spec fn is_put_on(sighting: Sighting, entries: [Entry], before: [Sighting], usual: Outing) -> Bool {
  any entry in entries {
    sighting_for(entry, listed_for(entry, before), usual) == sighting
  }
}

spec fn is_any_refused(entries: [Entry], before: [Sighting], usual: Outing) -> Bool {
  any entry in entries { is_refused(entry, listed_for(entry, before), usual) }
}

spec fn has_refusal(found: [Problem]) -> Bool {
  any problem in found { problem.reason is :needs_county | :needs_date }
}

spec fn listed_for(entry: Entry, before: [Sighting]) -> [Sighting] {
  before.filter(sighting => sighting.species.key == entry.species.key)
}

spec fn is_zero(entry: Entry) -> Bool { entry.line.count is :counted(0) }

spec fn is_refused(entry: Entry, listed: [Sighting], usual: Outing) -> Bool {
  not is_zero(entry) and sighting_for(entry, listed, usual) is none
}

spec fn takes_off(entry: Entry, sighting: Sighting, listed: [Sighting], usual: Outing) -> Bool {
  if is_zero(entry) { return listed.has(sighting) and agrees(entry, sighting) }
  corrected_by(entry, listed).has(sighting) and not is_refused(entry, listed, usual)
}

// Whether the sighting has any county and date that the line gives.
spec fn agrees(entry: Entry, sighting: Sighting) -> Bool {
  (if entry.outing.county is some(county) { county.key == sighting.county.key } else { true })
    and (if entry.outing.date is some(date) { date == sighting.date } else { true })
}

// A line with a count corrects a species that has just one county and date, whatever the line
// gives.
spec fn corrected_by(entry: Entry, listed: [Sighting]) -> [Sighting] {
  shared = shared_by(listed, Headings {})
  if shared.county is not none and shared.date is not none { return listed }
  listed.filter(sighting => agrees(entry, sighting))
}

// What the line doesn't give comes from the sightings that it corrects, or else from the checklist.
spec fn sighting_for(entry: Entry, listed: [Sighting], usual: Outing) -> Sighting? {
  if is_zero(entry) { return none }
  corrected = corrected_by(entry, listed)
  known = if corrected.is_empty() { usual } else { shared_by(corrected, Headings {}) }
  county = (entry.outing.county else known.county) else return none
  date = (entry.outing.date else known.date) else return none
  Sighting { species: entry.species, count: entry.line.count, county, date }
}

// The county, if these have just one between them, and likewise the date.
spec fn shared_by(sightings: [Sighting], headings: Headings) -> Outing {
  county = if sightings.is_empty() { headings.counties.first() } else { sightings[0].county }
  date = if sightings.is_empty() { headings.dates.first() } else { sightings[0].date }
  has_one_county = sightings.all(other => other.county.key == county?.key)
    and headings.counties.all(other => other.key == county?.key)
  has_one_date =
    sightings.all(other => other.date == date) and headings.dates.all(other => other == date)
  Outing {
    county: if has_one_county { county } else { none },
    date: if has_one_date { date } else { none },
  }
}

spec fn is_named(entries: [Entry], sighting: Sighting) -> Bool {
  any entry in entries { entry.species.key == sighting.species.key }
}

spec fn is_withdrawn(entries: [Entry], sighting: Sighting) -> Bool {
  any entry in entries {
    entry.species.key == sighting.species.key and is_bare_zero(entry)
  }
}

spec fn is_bare_zero(entry: Entry) -> Bool {
  entry.line.count is :counted(0) and entry.outing.county is none and entry.outing.date is none
}

spec fn is_listed(entries: [Entry], sighting: Sighting) -> Bool {
  sighting.count is not :counted(0) and any entry in entries {
    entry.species == sighting.species and entry.line.count == sighting.count
  }
}

spec fn has_same_birds(a: [Sighting], b: [Sighting]) -> Bool {
  a.size == b.size and every at in 0..a.size {
    a[at].species == b[at].species and a[at].count == b[at].count
  }
}
