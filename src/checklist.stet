// One observer's checklist, with the sightings on it that still stand.
part checklist_rules

import time
import ./line { Count, Line }
import ./names { Name }
import ./problems { Problem, Reason }
import ./submission { Entry, Headings, Outing, Submission }

// `address` is in lower case, and is what identifies an observer.
pub data Observer { address: Text, name: Text }

pub data Sighting { species: Name, count: Count, county: Name, date: time.Date }

pub fn Sighting.line(self) -> Line { Line { species: @species.text, count: @count, date: @date } }

// `headings` are the latest of each kind that the observer sent.
pub type Checklist {
  pub readonly observer: Observer,
  pub readonly sightings: List<Sighting>,
  headings: Headings,
}

pub fn Checklist.new(take observer: Observer) -> Checklist {
  claim result.observer == observer and result.sightings.is_empty()
  claim result.headings.counties.is_empty() and result.headings.dates.is_empty()

  Checklist { observer, sightings: [], headings: Headings {} }
}

// What came of a message: all that's wrong with it, and whether any of its lines was counted.
pub data Outcome { problems: List<Problem>, gave_sighting: Bool = false }

// Applies the checklist's first message or a correction.
pub fn Checklist.apply(edit self, sent: Submission) -> Outcome {
  claim @observer == old @observer

  // A species line takes off the sightings that it's about, and no others. One with a count puts
  // its own on, or else is reported. Nothing else is put on.
  spec before = old @sightings
  spec inherited = shared_by(before, old @headings)
  claim sent.entries.is_empty() or are_lines_applied(@sightings, sent.entries, before, inherited)
  claim if is_any_refused(sent.entries, before, inherited) { has_refusal(result.problems) }
  claim result.gave_sighting == is_any_counted(sent.entries, before, inherited)

  // With no species line, it moves every sighting if that's clearly meant, and otherwise none.
  claim if sent.entries.is_empty() {
    if is_a_move(sent) and can_move(before, sent.headings) {
      is_moved(@sightings, before, sent.headings)
    } else {
      @sightings == before
    }
  }

  // The latest headings of each kind are kept.
  claim @headings.counties
    == if sent.headings.counties.is_empty() {
      old @headings.counties
    } else {
      sent.headings.counties
    }

  claim @headings.dates
    == if sent.headings.dates.is_empty() { old @headings.dates } else { sent.headings.dates }

  // The claims from here on are about what mustn't go wrong, whatever the rules above say.

  // No sighting is made up: each was there before, or is what one of the lines says.
  claim sent.entries.is_empty()
    or every sighting in @sightings { before.has(sighting) or is_written(sent.entries, sighting) }

  // Nor is a date or a county, even for later lines to inherit.
  claim every date: time.Date {
    if @has_date(date) { (old self).has_date(date) or gives_date(sent, date) }
  }

  claim every county: Name {
    if @has_county(county) { (old self).has_county(county) or gives_county(sent, county) }
  }

  // A line with a count, a county and a date is always counted.
  claim every entry in sent.entries {
    if in_full(entry) is some(sighting) { @sightings.has(sighting) }
  }

  // A zero retracts the sightings that agree with it, though another line may list one again.
  claim every sighting in @sightings {
    not is_zeroed(sent.entries, sighting) or is_written(sent.entries, sighting)
  }

  // If a retracted species is left standing in that county on that date, the compiler is told.
  claim every sighting in before {
    if is_zeroed(sent.entries, sighting) and is_standing(@sightings, sighting) {
      is_reported(result.problems, :listed_again, sighting)
    }
  }

  // A sighting with no zero only goes if a line of the same species takes its place. So a
  // correction leaves alone the species that it doesn't name.
  claim sent.entries.is_empty() or every sighting in before {
    @sightings.has(sighting) or is_zeroed(sent.entries, sighting) or any other in @sightings {
      other.species.key == sighting.species.key and is_written(sent.entries, other)
    }
  }

  // A species line never takes a sighting off its county or its date without a notice, unless
  // there's a 0 for it, or a line that changes only its date and has that date on it.
  claim sent.entries.is_empty() or every sighting in before {
    is_standing(@sightings, sighting) or may_go(sighting, sent.entries, result.problems)
  }

  outcome = if sent.is_only_headings() and not @sightings.is_empty() {
    Outcome { problems: move_all(edit @sightings, sent.headings) }
  } else {
    usual = outing_of(@sightings, @headings)
    of_lines = replace_lines(edit @sightings, sent.entries, usual)
    proof lines_do_no_harm(@sightings, sent.entries, before, inherited)
    Outcome { ..of_lines, problems: sent.problems + of_lines.problems }
  }

  if not sent.headings.counties.is_empty() { @headings.counties = sent.headings.counties }
  if not sent.headings.dates.is_empty() { @headings.dates = sent.headings.dates }
  outcome
}

// What `apply` makes of the checklist, and what it reports. Claims can't call `apply` itself.
pub fn Checklist.applied(self, sent: Submission) -> (Checklist, List<Problem>) {
  var list = copy self
  outcome = list.apply(sent)
  (list, outcome.problems)
}

// Gives every sighting the corrected county or date, if it's clear which one was wrong.
fn move_all(edit sightings: List<Sighting>, headings: Headings) -> List<Problem> {
  claim if can_move(old sightings, headings) {
    is_moved(sightings, old sightings, headings)
  } else {
    sightings == old sightings
  }

  county = headings.counties.first()
  date = headings.dates.first()
  before = outing_of(sightings, Headings {})
  if (county is not none and before.county is none) or (date is not none and before.date is none) {
    return [Problem { reason: :unclear_move }]
  }

  for edit sighting in sightings {
    if county is some(name) { sighting.county = name }
    if date is some(day) { sighting.date = day }
  }

  []
}

// Each line is compared with the checklist as it was, so one line can't replace another.
fn replace_lines(edit sightings: List<Sighting>, entries: [Entry], usual: Outing) -> Outcome {
  claim are_lines_applied(sightings, entries, old sightings, usual)
  claim if is_any_refused(entries, old sightings, usual) { has_refusal(result.problems) }
  claim result.gave_sighting == is_any_counted(entries, old sightings, usual)
  claim if entries.is_empty() { sightings == old sightings }
  claim every sighting in old sightings {
    is_standing(sightings, sighting) or may_go(sighting, entries, result.problems)
  }

  claim every sighting in old sightings {
    if is_zeroed(entries, sighting) and is_standing(sightings, sighting) {
      is_reported(result.problems, :listed_again, sighting)
    }
  }

  by_species = sightings.group_by(sighting => sighting.species.key)
  zeroed = zeroed_by(entries, sightings)
  var retracted = Set<Sighting>(), added = List<Sighting>(), found = List<Problem>()
  for at, entry in entries {
    invariant every sighting: Sighting {
      retracted.has(sighting) == is_taken_off(sighting, entries[..at], sightings, usual)
    }

    invariant every sighting: Sighting {
      added.has(sighting) == is_put_on(sighting, entries[..at], sightings, usual)
    }

    invariant added.is_empty() == not is_any_counted(entries[..at], sightings, usual)
    invariant if is_any_refused(entries[..at], sightings, usual) { has_refusal(found) }
    invariant every sighting in retracted {
      is_standing(added, sighting) or may_go(sighting, entries, found)
    }

    invariant every sighting in sightings {
      if is_zeroed(entries, sighting) and is_standing(added, sighting) {
        is_reported(found, :listed_again, sighting)
      }
    }

    listed: [Sighting] = by_species.get(entry.species.key) else []
    prove identical(listed, listed_for(entry, sightings))
    prove every sighting in listed { sighting.species.key == entry.species.key }
    prove every sighting in sightings {
      sighting.species.key != entry.species.key or listed.has(sighting)
    }

    change = change_for(entry, listed, usual)

    // A line that lists a retracted sighting again also replaces it, so `warning_for` sees that.
    prove every sighting in sightings {
      if change.added is some(again) and is_same_bird_and_outing(again, sighting) {
        change.retracted.has(sighting)
          and is_same_bird_and_outing(change.retracted[0], sighting)
          and zeroed.has(change.retracted[0]) == is_zeroed(entries, sighting)
      }
    } by {
      zeros_treat_alike(entries, change.retracted.first() else sighting, sighting)
    }

    retracted.extend(change.retracted)
    if change.added is some(sighting) { added.push(sighting) }
    if change.remark is some(reason) { found.push(Problem { reason, about: entry.line.write() }) }
    if warning_for(entry, change, zeroed) is some(problem) { found.push(problem) }
  }

  // A zero takes off all of that bird on that outing, so only an added one can stand in its place.
  prove every sighting in sightings {
    not is_zeroed(entries, sighting) or every other in sightings {
      retracted.has(other) or not is_same_bird_and_outing(other, sighting)
    }
  }

  gave_sighting = not added.is_empty()
  sightings.retain(sighting => not retracted.has(sighting))
  sightings.append(added)
  Outcome { problems: found, gave_sighting }
}

// The sightings that the lines with a count of 0 retract.
fn zeroed_by(entries: [Entry], sightings: [Sighting]) -> Set<Sighting> {
  claim every sighting in sightings { result.has(sighting) == is_zeroed(entries, sighting) }

  zeros = entries.filter(entry => entry.line.count is :counted(0))
  by_species = zeros.group_by(zero => zero.species.key)
  var zeroed = Set<Sighting>()
  for at, sighting in sightings {
    invariant every other in zeroed { is_zeroed(entries, other) }
    invariant every other in sightings[..at] { zeroed.has(other) or not is_zeroed(entries, other) }

    own: [Entry] = by_species.get(sighting.species.key) else []
    prove identical(own, zeros.filter(zero => zero.species.key == sighting.species.key))
    if own.any(zero => is_from(sighting, zero.outing)) { zeroed.add(sighting) }
  }

  zeroed
}

// A line that replaces a sighting is followed, but is reported if that may not have been meant.
fn warning_for(entry: Entry, change: Change, zeroed: Set<Sighting>) -> Problem? {
  added = try change.added
  earlier = try change.retracted.first()  // All that a line replaces have one county and date.
  is_new_county = added.county.key != earlier.county.key
  is_new_date = added.date != earlier.date
  reason = if zeroed.has(earlier) {
    if is_new_county or is_new_date { return none }
    Reason.listed_again
  } else if is_new_county or (is_new_date and entry.line.date != added.date) {
    Reason.moved
  } else {
    return none
  }

  Problem { reason, about: entry.line.write(), earlier }
}

// What one line does.
data Change { retracted: List<Sighting> = [], added: Sighting? = none, remark: Reason? = none }

// `listed` is the checklist's sightings of the line's species.
fn change_for(entry: Entry, listed: [Sighting], usual: Outing) -> Change {
  claim result.added == sighting_for(entry, listed, usual)
  claim every sighting: Sighting {
    result.retracted.has(sighting) == takes_off(entry, sighting, listed, usual)
  }

  claim if is_refused(entry, listed, usual) { result.remark is some(:needs_county | :needs_date) }
  claim result.added is none or every sighting in result.retracted {
    sighting.county.key == result.retracted[0].county.key
      and sighting.date == result.retracted[0].date
  }

  matching = listed.filter(sighting => is_from(sighting, entry.outing))
  if entry.line.count is :counted(0) {
    return Change {
      remark: if matching.is_empty() { :nothing_to_retract } else { none },
      retracted: matching,
    }
  }

  // If the species has one county and date, that sighting is meant, even if the line moves it.
  is_single =
    listed.all(other => other.date == listed[0].date and other.county.key == listed[0].county.key)
  replaced = if is_single { copy listed } else { matching }
  prove identical(replaced, corrected_by(entry, listed))
  before = if replaced.is_empty() { usual } else { outing_of(replaced, Headings {}) }
  county = entry.outing.county else before.county else return Change { remark: :needs_county }
  date = entry.outing.date else before.date else return Change { remark: :needs_date }
  Change {
    remark: if replaced.is_empty() and not listed.is_empty() { :replaces_nothing } else { none },
    retracted: replaced,
    added: Sighting { species: entry.species, count: entry.line.count, county, date },
  }
}

fn is_from(sighting: Sighting, outing: Outing) -> Bool {
  (outing.county is none or outing.county?.key == sighting.county.key)
    and (outing.date is none or outing.date == sighting.date)
}

// The county and the date that all of these agree on, if they do.
fn outing_of(sightings: [Sighting], headings: Headings) -> Outing {
  claim result == shared_by(sightings, headings)

  counties = sightings.map(sighting => sighting.county) + headings.counties
  dates = sightings.map(sighting => sighting.date) + headings.dates
  Outing {
    county: if counties.all(county => county.key == counties[0].key) {
      counties.first()
    } else {
      none
    },
    date: if dates.all(date => date == dates[0]) { dates.first() } else { none },
  }
}
