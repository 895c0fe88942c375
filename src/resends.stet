// Finds the messages that have the same checklist, whatever their Message-IDs.
import time
import ./mail { Message }
import ./submission { Entry }

// A sighting without its spellings. `birds` is -1 if they weren't counted.
data Record { species: Str, birds: Int, county: Str, date: time.Date }

Record is Ordered

// Gives each message a number, which it shares just with those that have its sender and its
// sightings. One with no sender or no sightings shares it with none.
pub fn groups_of(messages: [Message]) -> List<Size> {
  var groups = List<Size>(), firsts = Map<(Str, List<Record>), Size>()
  for at, message in messages {
    records = records_of(message.content.entries)
    if message.sender is some(sender) and not records.is_empty() {
      groups.push(firsts.get_or_insert((sender.address[..], records), at))
    } else {
      groups.push(at)
    }
  }

  groups
}

// The sightings that these lines would start a checklist with, in order and once each.
fn records_of(entries: [Entry]) -> List<Record> {
  var records = entries.filter_map(entry => record_of(entry))
  records.sort()
  records.dedup()
  records
}

// A new checklist has no county or date for a line to inherit.
fn record_of(entry: Entry) -> Record? {
  birds = match entry.line.count {
    :counted(0) => return none
    :counted(birds) => birds
    :present => -1
  }

  county = entry.outing.county else return none
  Record { species: entry.species.key, birds, county: county.key, date: try entry.outing.date }
}
