// What the claims about the ledger say. A step is a position in its history.
part of ledger

spec data Start { step: Int }

// The sender's own checklist that the message replies to.
spec fn own_checklist(contents: Contents, message: Message) -> Size? {
  parent = message.reply_to else return none
  at = contents.positions.get(parent) else return none
  if at < contents.checklists.size
      and message.sender?.address == contents.checklists[at].observer.address {
    at
  } else {
    none
  }
}

// Whether the checklist began with just this message's sightings, and from its sender.
spec fn Contents.began_like(self, at: Int, message: Message) -> Bool {
  step = @starts.get(at)?.step else return false
  @history.get(step) is some(first) and resends.is_same_checklist(first, message)
}

spec fn Contents.remembers(self, message: Message) -> Bool {
  sender = message.sender else return true
  id = message.id else return true
  @positions.get(id) is some(at)
    and at < @checklists.size
    and @checklists[at].observer.address == sender.address
}

// Whether the message at this step came no later than its parent, which has the same sender.
pub spec fn is_early(history: [Message], step: Int) -> Bool {
  0 <= step < history.size
    and history[step].reply_to is not none
    and any later in step..history.size {
      history[later].id == history[step].reply_to
        and history[later].sender?.address == history[step].sender?.address
    }
}

// If the message at this step replies to its sender's own checklist, it's part of that checklist.
// What its zeros agree with is gone, unless it or a later correction lists that again or moves the
// list.
pub spec fn Contents.has_taken_effect(self, step: Int) -> Bool {
  message = @history.get(step) else return false
  at = own_checklist(self, message) else return true
  (if message.id is some(id) { @positions.get(id) == at } else { true })
    and every sighting in @checklists[at].sightings {
      not checklist.is_zeroed(message.content.entries, sighting) or @is_restored(step, at, sighting)
    }
}

spec fn Contents.is_restored(self, step: Int, at: Int, sighting: Sighting) -> Bool {
  opaque
  0 <= step and any later in step..@history.size {
    own_checklist(self, @history[later]) == at and may_restore(@history[later], sighting)
  }
}

spec fn may_restore(message: Message, sighting: Sighting) -> Bool {
  checklist.is_written(message.content.entries, sighting) or may_move(message)
}

spec fn may_move(message: Message) -> Bool {
  message.content.entries.is_empty()
    and not (message.content.headings.counties.is_empty()
      and message.content.headings.dates.is_empty())
}

// Whether the message at this step corrected nothing, and repeats the one that began the checklist.
spec fn Contents.is_resend(self, step: Int, at: Int) -> Bool {
  message = @history.get(step) else return false
  first = @starts.get(at)?.step else return false
  first < step
    and @began_like(at, message)
    and (own_checklist(self, message) is none or is_early(@history, step))
}

// Only a later correction of the same checklist can take off one of this message's full lines.
spec fn Contents.is_still_counted(self, step: Int) -> Bool {
  message = @history.get(step) else return false
  id = message.id else return true
  at = @positions.get(id) else return true
  if @is_resend(step, at) { return true }
  at < @checklists.size and every entry in message.content.entries {
    if checklist.in_full(entry) is some(sighting) {
      @checklists[at].sightings.has(sighting) or @is_changed(step, at, sighting)
    }
  }
}

spec fn Contents.is_changed(self, step: Int, at: Int, sighting: Sighting) -> Bool {
  opaque
  0 <= step and any later in step + 1..@history.size {
    own_checklist(self, @history[later]) == at and may_change(@history[later], sighting)
  }
}

spec fn may_change(message: Message, sighting: Sighting) -> Bool {
  may_move(message)
    or any entry in message.content.entries { entry.species.key == sighting.species.key }
}

spec fn is_backed(list: Checklist, history: [Message]) -> Bool {
  (every sighting in list.sightings {
    any message in history {
      is_by(message, list) and checklist.is_listed(message.content.entries, sighting)
    }
  })
    and (every date: time.Date {
      not list.has_date(date) or any message in history {
        is_by(message, list) and checklist.gives_date(message.content, date)
      }
    })
    and every county: Name {
      not list.has_county(county) or any message in history {
        is_by(message, list) and checklist.gives_county(message.content, county)
      }
    }
}

spec fn is_by(message: Message, list: Checklist) -> Bool {
  message.sender?.address == list.observer.address
}
