// One observer's checklist, with the sightings on it that still stand.
import time
import ./line { Count }
import ./names { Name }
import ./problems { Problem, Reason }
import ./submission { Entry, Submission }

// `address` is in lower case, and is what identifies an observer.
pub data Observer { address: Text, name: Text }

pub data Sighting { species: Name, count: Count, county: Name, date: time.Date }

pub type Checklist { pub readonly observer: Observer, pub readonly sightings: List<Sighting> }

pub fn Checklist.new(take observer: Observer) -> Checklist { Checklist { observer, sightings: [] } }

// Adds a message's lines, and returns a problem for each that couldn't be used.
pub fn Checklist.apply(edit self, sent: Submission) -> List<Problem> {
  var found = List<Problem>()
  for entry in sent.entries {
    sighting = sighting_of(entry) catch reason {
      found.push(Problem { reason, about: entry.line.write() })
      continue
    }

    @sightings.push(sighting)
  }

  found
}

fn sighting_of(entry: Entry) -> Sighting {
  if entry.line.count is :counted(0) { fail Reason.nothing_to_retract }
  county = entry.outing.county else fail Reason.needs_county
  date = entry.outing.date else fail Reason.needs_date
  Sighting { species: entry.species, count: entry.line.count, county, date }
}
