// Finds resends, which have the sightings of an earlier checklist but not its Message-ID.
import time
import ./checklist
import ./mail { Message }
import ./submission { Entry }

// Whether they have one sender and just the same sightings, and there's at least one.
pub spec fn is_same_checklist(a: Message, b: Message) -> Bool {
  opaque
  a.sender is not none
    and a.sender?.address == b.sender?.address
    and (any entry in a.content.entries { checklist.in_full(entry) is not none })
    and has_all(a.content.entries, b.content.entries)
    and has_all(b.content.entries, a.content.entries)
}

spec fn has_all(entries: [Entry], wanted: [Entry]) -> Bool {
  every entry in wanted {
    checklist.in_full(entry) is none or any other in entries { is_same_sighting(entry, other) }
  }
}

spec fn is_same_sighting(a: Entry, b: Entry) -> Bool {
  first = checklist.in_full(a) else return false
  second = checklist.in_full(b) else return false
  first.species.key == second.species.key
    and first.count == second.count
    and first.county.key == second.county.key
    and first.date == second.date
}

// A sighting without its spellings. `birds` is -1 if they weren't counted.
data SightingKey { species: Str, birds: Int, county: Str, date: time.Date }

SightingKey is Ordered

// Gives each message a number, which it shares just with those that have its sender and its
// sightings. One with no sender or no sightings shares it with none.
pub fn groups_of(messages: [Message]) -> List<Size> {
  claim result.size == messages.size
  claim every a in 0..messages.size {
    every b in 0..messages.size {
      a == b or (result[a] == result[b]) == is_same_checklist(messages[a], messages[b])
    }
  }

  var groups = List<Size>(), firsts = Map<Fingerprint, Size>()
  for at, message in messages {
    invariant groups.size == at
    invariant every key, first in firsts { first < at and fingerprint(messages[first]) == key }
    invariant every done in 0..at {
      if fingerprint(messages[done]) is some(key) {
        firsts.get(key) == groups[done]
      } else {
        groups[done] == done
      }
    }

    groups.push(if fingerprint(message) is some(key) { firsts.get_or_insert(key, at) } else { at })
  }

  prove every a in 0..messages.size {
    every b in 0..messages.size {
      is_same_checklist(messages[a], messages[b])
        == (fingerprint(messages[a]) is not none
          and fingerprint(messages[a]) == fingerprint(messages[b]))
    }
  } by {
    fingerprints_agree(messages[a], messages[b])
  }

  groups
}

// Who sent a message, and the sightings that it would start a checklist with, in order and once
// each.
data Fingerprint { address: Str, sightings: List<SightingKey> }

fn fingerprint(message: Message) -> Fingerprint? {
  sender = message.sender else return none
  sightings = keys_of(message.content.entries)
  if sightings.is_empty() { none } else { Fingerprint { address: sender.address, sightings } }
}

fn keys_of(entries: [Entry]) -> List<SightingKey> {
  claim result.strictly_sorted((a, b) => a < b)
  claim every key in result {
    any entry in entries { key_of(entry) == key }
  }

  claim every entry in entries {
    if key_of(entry) is some(key) { result.has(key) }
  }

  var keys = entries.filter_map(entry => key_of(entry))
  keys.sort()
  keys.dedup()
  keys
}

// A new checklist has no county or date for a line to inherit.
fn key_of(entry: Entry) -> SightingKey? {
  birds = match entry.line.count {
    :counted(0) => return none
    :counted(birds) => birds
    :present => -1
  }

  county = entry.outing.county else return none
  SightingKey { species: entry.species.key, birds, county: county.key, date: try entry.outing.date }
}

proof fn fingerprints_agree(a: Message, b: Message) {
  claim is_same_checklist(a, b) == (fingerprint(a) is not none and fingerprint(a) == fingerprint(b))

  first = keys_of(a.content.entries)
  second = keys_of(b.content.entries)
  prove has_all(a.content.entries, b.content.entries) == every key in second { first.has(key) }
  prove has_all(b.content.entries, a.content.entries) == every key in first { second.has(key) }
  if has_all(a.content.entries, b.content.entries)
      and has_all(b.content.entries, a.content.entries) {
    same_members_sorted(first, second, (x, y) => x < y)
  }
}
