// Why the ledger's claims about earlier messages still hold after one more.
part of ledger

// Whether `now` has taken in one new message since `was`, and keeps track of the rest as before.
spec fn is_next(was: Contents, now: Contents, message: Message) -> Bool {
  now.history == was.history + [message]
    and (message.id is none or every seen in was.history { seen.id != message.id })
    and was.starts.size == was.checklists.size <= now.checklists.size
    and now.starts.size == now.checklists.size
    and (every at, list in was.checklists {
      now.checklists[at].observer == list.observer and now.starts[at] == was.starts[at]
    })
    and (every id: Text {
      message.id == id or now.positions.get(id) == was.positions.get(id)
    })
    and if message.id is some(id) and now.positions.get(id) is some(at) {
      at < now.checklists.size and is_by(message, now.checklists[at])
    } else {
      true
    }
}

// Only this message can have put a sighting on.
proof fn retractions_still_hold(start: Ledger, now: Contents, message: Message) {
  was = start.contents

  require is_next(was, now, message)
  require every at, list in was.checklists {
    every sighting in now.checklists[at].sightings {
      list.sightings.has(sighting)
        or (own_checklist(was, message) == at and may_restore(message, sighting))
    }
  }

  claim every step in 0..was.history.size {
    now.has_taken_effect(step) or is_early(now.history, step)
  }

  prove every step in 0..was.history.size {
    every at in 0..was.checklists.size {
      every sighting in now.checklists[at].sightings {
        if was.is_restored(step, at, sighting) or not was.checklists[at].sightings.has(sighting) {
          now.is_restored(step, at, sighting)
        }
      }
    }
  }
}

// Only this message can have taken a sighting off.
proof fn lines_still_stand(start: Ledger, now: Contents, message: Message) {
  was = start.contents

  require is_next(was, now, message)
  require every at, list in was.checklists {
    every sighting in list.sightings {
      now.checklists[at].sightings.has(sighting)
        or (own_checklist(was, message) == at and may_change(message, sighting))
    }
  }

  claim every step in 0..was.history.size { now.is_still_counted(step) }

  prove every step in 0..was.history.size {
    every at in 0..was.checklists.size {
      every sighting: Sighting {
        if was.is_changed(step, at, sighting)
            or (was.checklists[at].sightings.has(sighting)
              and not now.checklists[at].sightings.has(sighting)) {
          now.is_changed(step, at, sighting)
        }
      }
    }
  }
}

// What backed each checklist still does, and this message backs whatever is new.
proof fn checklists_stay_backed(start: Ledger, now: Contents, message: Message) {
  was = start.contents

  require now.history == was.history + [message]
  require every at, list in now.checklists {
    before = was.checklists.get(at) else Checklist(list.observer)
    list == before or is_made_from(list, before, message)
  }

  claim every list in now.checklists { is_backed(list, now.history) }
}

// Whether all that's on the checklist was there before, or is in its observer's message.
spec fn is_made_from(list: Checklist, before: Checklist, message: Message) -> Bool {
  sent = message.content
  list.observer == before.observer
    and is_by(message, list)
    and (every sighting in list.sightings {
      checklist.is_listed(sent.entries, sighting) or any other in before.sightings {
        other.species == sighting.species and other.count == sighting.count
      }
    })
    and (every date: time.Date {
      not list.has_date(date) or before.has_date(date) or checklist.gives_date(sent, date)
    })
    and every county: Name {
      not list.has_county(county)
        or before.has_county(county)
        or checklist.gives_county(sent, county)
    }
}
