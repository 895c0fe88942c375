// What a message does to a checklist, for the claims to name. None of this runs, and it shares no
// helper with the code that it judges.
//
// `before` is the checklist's sightings before the message, `listed` is those of one line's
// species, and `usual` is the checklist's county and date.
part of checklist

spec fn are_lines_applied(
  after: [Sighting],
  entries: [Entry],
  before: [Sighting],
  usual: Outing,
) -> Bool {
  every sighting: Sighting {
    after.has(sighting)
      == ((before.has(sighting) and not is_taken_off(sighting, entries, before, usual))
        or is_put_on(sighting, entries, before, usual))
  }
}

spec fn is_taken_off(
  sighting: Sighting,
  entries: [Entry],
  before: [Sighting],
  usual: Outing,
) -> Bool {
  any entry in entries { takes_off(entry, sighting, listed_for(entry, before), usual) }
}

spec fn is_put_on(sighting: Sighting, entries: [Entry], before: [Sighting], usual: Outing) -> Bool {
  any entry in entries {
    sighting_for(entry, listed_for(entry, before), usual) == sighting
  }
}

spec fn is_any_counted(entries: [Entry], before: [Sighting], usual: Outing) -> Bool {
  any entry in entries {
    sighting_for(entry, listed_for(entry, before), usual) is not none
  }
}

spec fn is_any_refused(entries: [Entry], before: [Sighting], usual: Outing) -> Bool {
  any entry in entries { is_refused(entry, listed_for(entry, before), usual) }
}

spec fn has_refusal(found: [Problem]) -> Bool {
  any problem in found { problem.reason is :needs_county | :needs_date }
}

spec fn listed_for(entry: Entry, before: [Sighting]) -> [Sighting] {
  before.filter(sighting => sighting.species.key == entry.species.key)
}

spec fn is_zero(entry: Entry) -> Bool { entry.line.count is :counted(0) }

spec fn is_refused(entry: Entry, listed: [Sighting], usual: Outing) -> Bool {
  not is_zero(entry) and sighting_for(entry, listed, usual) is none
}

spec fn takes_off(entry: Entry, sighting: Sighting, listed: [Sighting], usual: Outing) -> Bool {
  if is_zero(entry) { return listed.has(sighting) and agrees(entry, sighting) }
  corrected_by(entry, listed).has(sighting) and not is_refused(entry, listed, usual)
}

// Whether the sighting has any county and date that the line gives.
spec fn agrees(entry: Entry, sighting: Sighting) -> Bool {
  (if entry.outing.county is some(county) { county.key == sighting.county.key } else { true })
    and (if entry.outing.date is some(date) { date == sighting.date } else { true })
}

// A line with a count corrects a species that has just one county and date, whatever the line
// gives.
spec fn corrected_by(entry: Entry, listed: [Sighting]) -> [Sighting] {
  shared = shared_by(listed, Headings {})
  if shared.county is not none and shared.date is not none { return listed }
  listed.filter(sighting => agrees(entry, sighting))
}

// What the line doesn't give comes from the sightings that it corrects, or else from the checklist.
spec fn sighting_for(entry: Entry, listed: [Sighting], usual: Outing) -> Sighting? {
  if is_zero(entry) { return none }
  corrected = corrected_by(entry, listed)
  known = if corrected.is_empty() { usual } else { shared_by(corrected, Headings {}) }
  county = (entry.outing.county else known.county) else return none
  date = (entry.outing.date else known.date) else return none
  Sighting { species: entry.species, count: entry.line.count, county, date }
}

// The county, if these have just one between them, and likewise the date.
spec fn shared_by(sightings: [Sighting], headings: Headings) -> Outing {
  county = if sightings.is_empty() { headings.counties.first() } else { sightings[0].county }
  date = if sightings.is_empty() { headings.dates.first() } else { sightings[0].date }
  has_one_county = sightings.all(other => other.county.key == county?.key)
    and headings.counties.all(other => other.key == county?.key)
  has_one_date =
    sightings.all(other => other.date == date) and headings.dates.all(other => other == date)
  Outing {
    county: if has_one_county { county } else { none },
    date: if has_one_date { date } else { none },
  }
}

// At most one heading of each kind, and no line that's reported.
spec fn is_a_move(sent: Submission) -> Bool {
  sent.headings.counties.size <= 1
    and sent.headings.dates.size <= 1
    and every problem in sent.problems { problem.reason is :unused_heading }
}

spec fn can_move(before: [Sighting], to: Headings) -> Bool {
  shared = shared_by(before, Headings {})
  (to.counties.is_empty() or shared.county is not none)
    and (to.dates.is_empty() or shared.date is not none)
}

spec fn is_moved(after: [Sighting], before: [Sighting], to: Headings) -> Bool {
  has_same_birds(after, before) and every at in 0..after.size {
    after[at].county == (to.counties.first() else before[at].county)
      and after[at].date == (to.dates.first() else before[at].date)
  }
}

pub spec fn is_written(entries: [Entry], sighting: Sighting) -> Bool {
  any entry in entries {
    entry.species == sighting.species
      and entry.line.count == sighting.count
      and not is_zero(entry)
      and agrees(entry, sighting)
  }
}

pub spec fn is_zeroed(entries: [Entry], sighting: Sighting) -> Bool {
  any entry in entries {
    is_zero(entry) and entry.species.key == sighting.species.key and agrees(entry, sighting)
  }
}

// Whether the observer plainly took the sighting off its county or date, or the compiler is told.
spec fn may_go(sighting: Sighting, entries: [Entry], found: [Problem]) -> Bool {
  is_zeroed(entries, sighting)
    or is_redated(entries, sighting)
    or is_reported(found, :moved, sighting)
}

// Whether a line gives the sighting another date of its own, and no other county.
spec fn is_redated(entries: [Entry], sighting: Sighting) -> Bool {
  any entry in entries {
    entry.species.key == sighting.species.key
      and not is_zero(entry)
      and (entry.line.date is some(date) and date != sighting.date)
      and (if entry.outing.county is some(county) {
        county.key == sighting.county.key
      } else {
        true
      })
  }
}

// Whether they're of one species, in one county on one date.
spec fn is_same_bird_and_outing(a: Sighting, b: Sighting) -> Bool {
  a.species.key == b.species.key and a.county.key == b.county.key and a.date == b.date
}

spec fn is_standing(after: [Sighting], sighting: Sighting) -> Bool {
  any other in after { is_same_bird_and_outing(other, sighting) }
}

spec fn is_reported(found: [Problem], reason: Reason, sighting: Sighting) -> Bool {
  any problem in found {
    problem.reason == reason
      and problem.earlier is some(other)
      and is_same_bird_and_outing(other, sighting)
  }
}

// The sighting of a line that leaves nothing to be inherited.
pub spec fn in_full(entry: Entry) -> Sighting? {
  if is_zero(entry) { return none }
  county = entry.outing.county else return none
  date = entry.outing.date else return none
  Sighting { species: entry.species, count: entry.line.count, county, date }
}

pub spec fn Checklist.has_date(self, date: time.Date) -> Bool {
  @headings.dates.has(date) or any sighting in @sightings { sighting.date == date }
}

pub spec fn Checklist.has_county(self, county: Name) -> Bool {
  @headings.counties.has(county) or any sighting in @sightings { sighting.county == county }
}

pub spec fn gives_date(sent: Submission, date: time.Date) -> Bool {
  sent.headings.dates.has(date) or any entry in sent.entries { entry.outing.date == date }
}

pub spec fn gives_county(sent: Submission, county: Name) -> Bool {
  sent.headings.counties.has(county) or any entry in sent.entries { entry.outing.county == county }
}

pub spec fn is_listed(entries: [Entry], sighting: Sighting) -> Bool {
  sighting.count is not :counted(0) and any entry in entries {
    entry.species == sighting.species and entry.line.count == sighting.count
  }
}

spec fn has_same_birds(a: [Sighting], b: [Sighting]) -> Bool {
  a.size == b.size and every at in 0..a.size {
    a[at].species == b[at].species and a[at].count == b[at].count
  }
}

proof fn zeros_treat_alike(entries: [Entry], a: Sighting, b: Sighting) {
  claim if is_same_bird_and_outing(a, b) { is_zeroed(entries, a) == is_zeroed(entries, b) }
}

proof fn lines_do_no_harm(after: [Sighting], entries: [Entry], before: [Sighting], usual: Outing) {
  require are_lines_applied(after, entries, before, usual)
  claim every sighting in after {
    (before.has(sighting) and not is_zeroed(entries, sighting)) or is_written(entries, sighting)
  }

  claim every sighting in after {
    usual.date == sighting.date
      or before.any(other => other.date == sighting.date)
      or entries.any(entry => entry.outing.date == sighting.date)
  }

  claim every sighting in after {
    usual.county == sighting.county
      or before.any(other => other.county == sighting.county)
      or entries.any(entry => entry.outing.county == sighting.county)
  }

  claim every sighting in before {
    after.has(sighting) or is_zeroed(entries, sighting) or any other in after {
      other.species.key == sighting.species.key and is_written(entries, other)
    }
  }

  prove every entry in entries {
    if sighting_for(entry, listed_for(entry, before), usual) is some(sighting) {
      after.has(sighting) and is_written(entries, sighting)
    }
  }

  prove every entry in entries {
    if sighting_for(entry, listed_for(entry, before), usual) is some(sighting) {
      (entry.outing.date == sighting.date
          or usual.date == sighting.date
          or before.any(other => other.date == sighting.date))
        and (entry.outing.county == sighting.county
          or usual.county == sighting.county
          or before.any(other => other.county == sighting.county))
    }
  }
}
