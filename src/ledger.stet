// All the checklists in the inbox, and who may correct each.
part ledger_rules

import time
import ./checklist { Checklist, Observer, Sighting }
import ./inbox
import ./mail { Message }
import ./names { Name }
import ./problems { Problem }
import ./resends

// `positions` gives the checklist that each Message-ID began, resent or corrected, and `originals`
// the one that each group of messages began. Only claims can read the rest: `history` is the
// messages so far, `groups` has the group of each, and `starts` the step that began each checklist.
pub type Ledger {
  pub readonly checklists: List<Checklist>,
  positions: Map<Text, Size>,
  originals: Map<Size, Size>,
  pub readonly history: ProofOnly<List<Message>>,
  pub readonly groups: ProofOnly<List<Size>>,
  starts: ProofOnly<List<Start>>,
}
  claim every _, at in @positions { at < @checklists.size }
  claim every _, at in @originals { at < @checklists.size }

  // `originals` is only an index of the messages that began the checklists.
  claim @groups.size == @history.size and @starts.size == @checklists.size
  claim every at, start in @starts {
    0 <= start.step < @history.size
      and is_by(@history[start.step], @checklists[at])
      and @originals.get(@groups[start.step]) == at
  }

  claim every group, at in @originals { @groups[@starts[at].step] == group }

  // No observer has two checklists that began with the same sightings.
  claim every at in 0..@checklists.size {
    every earlier in 0..at { not @began_like(earlier, @history[@starts[at].step]) }
  }

  // No Message-ID takes effect twice, and each leads to a checklist of its sender's.
  claim inbox.has_no_duplicates(@history)
  claim every id, _ in @positions { @history.any(message => message.id == id) }
  claim every message in @history { @remembers(message) }

  // A reply to the sender's own checklist has taken effect, unless it came before its parent.
  claim every step in 0..@history.size { @has_taken_effect(step) or is_early(@history, step) }

  // A line with a count, a county and a date stands until its sender corrects it. A resend's
  // lines are those of the message that it repeats.
  claim every step in 0..@history.size { @is_still_counted(step) }

  // Every species, count, date and county on a checklist is one that its observer sent.
  claim every list in @checklists { is_backed(list, @history) }

pub fn Ledger.new() -> Ledger {
  Ledger {
    checklists: [],
    positions: Map(),
    originals: Map(),
    history: proof_only([]),
    groups: proof_only([]),
    starts: proof_only([]),
  }
}

// Takes a message as a correction, a resend or a new checklist, and returns all that's wrong with
// it. `group` is its number from `resends.groups_of`.
pub fn Ledger.receive(edit self, message: Message, group: Size) -> List<Problem> {
  proved require message.id is none or every seen in @history { seen.id != message.id }
  proved require every step, seen in @history {
    (@groups[step] == group) == resends.is_same_checklist(seen, message)
  }

  claim @history == old @history + [message] and @groups == old @groups + [group]

  // A checklist only changes if the message replies to it, and comes from its sender.
  claim @checklists.size >= old @checklists.size
  claim every at, list in old @checklists {
    @checklists[at] == list
      or (message.reply_to is some(id)
        and (old @positions).get(id) == at
        and message.sender?.address == list.observer.address)
  }

  // A checklist never changes hands.
  claim every at, list in old @checklists { @checklists[at].observer == list.observer }

  // A Message-ID only leads to its sender's checklist that it began, resent or replied to.
  claim every id, at in @positions {
    (old @positions).get(id) == at
      or (message.id == id
        and message.sender?.address == @checklists[at].observer.address
        and (at == old @checklists.size
          or (old self).began_like(at, message)
          or (message.reply_to is some(parent) and (old @positions).get(parent) == at)))
  }

  // A reply to the sender's own checklist takes effect on it. Any other message from a sender
  // begins a new one, unless it's a resend, which changes none. In each case its Message-ID leads
  // to that checklist, and its problems are passed on.
  spec size = old @checklists.size
  spec own = own_checklist(old self, message)
  spec original = if own is none { (old @originals).get(group) } else { none }
  claim if message.sender is some(observer) {
    target = own else original else size
    before = if own is none { Checklist(observer) } else { (old @checklists)[target] }
    (after, problems) = before.applied(message.content)
    @checklists.size == max(size, target + 1)
      and (if original is none {
        @checklists[target] == after
      } else {
        @checklists == old @checklists
      })
      and @starts
        == (if target == size {
          old @starts + [Start { step: old @history.size }]
        } else {
          old @starts
        })
      and (if message.id is some(id) { @positions.get(id) == target } else { true })
      and every problem in problems { result.has(problem) }
  } else {
    @checklists == old @checklists and @positions == old @positions and not result.is_empty()
  }

  // It's a resend of the checklist that began with its sightings, and if there's none it's new.
  claim if message.sender is not none and own is none {
    if @checklists.size == size {
      original is some(at) and (old self).began_like(at, message)
    } else {
      every at in 0..size { not (old self).began_like(at, message) }
    }
  }

  // Sending a checklist again as a new message brings nothing back, whatever has become of it.
  claim if message.reply_to is none and any at in 0..size { (old self).began_like(at, message) } {
    @checklists == old @checklists
  }

  // No Message-ID is forgotten or led elsewhere.
  claim every id, at in old @positions { @positions.get(id) == at }

  sender = message.sender else {
    @history = proof_only(@history + [message])
    @groups = proof_only(@groups + [group])
    return [Problem { reason: :no_sender }]
  }

  corrected = @corrected_by(message, sender)
  resent = if corrected is none { @originals.get(group) } else { none }
  prove every other in 0..@checklists.size {
    (@originals.get(group) == other) == @began_like(other, message)
  }

  prove if resent is some(other) {
    @began_like(other, message) and @checklists[other].observer.address == sender.address
  }

  @history = proof_only(@history + [message])
  @groups = proof_only(@groups + [group])
  at = corrected else resent else @checklists.size
  if at == @checklists.size {
    @checklists.push(Checklist(sender))
    @originals[group] = at
    @starts = proof_only(@starts + [Start { step: @history.size - 1 }])
  }

  if message.id is some(id) { @positions[id] = at }

  // A resend is only read for its problems, which are those that it would have as a new checklist.
  var found = if resent is none {
    @checklists[at].apply(message.content).problems
  } else {
    Checklist(sender).applied(message.content).1
  }

  // Earlier replies still lead where they did, unless this is a parent that came late.
  spec start = old self
  prove every earlier in start.history {
    if own_checklist(start, earlier) is some(other) {
      own_checklist(self, earlier) == other
    } else {
      own_checklist(self, earlier) is none
        or (message.id is not none
          and earlier.reply_to == message.id
          and earlier.sender?.address == sender.address)
    }
  }

  prove @history.size == start.history.size + 1 and @history[start.history.size] == message
  prove every step, earlier in start.history { identical(@history[step], earlier) }
  prove every earlier in start.history {
    if earlier.id is some(id) { @positions.get(id) == start.positions.get(id) }
  }

  // A retraction still holds, since only this message can have put a sighting on.
  prove if own is not none { own_checklist(self, message) == at }
  prove every other, list in start.checklists {
    every sighting in @checklists[other].sightings {
      list.sightings.has(sighting)
        or (own_checklist(self, message) == other and may_restore(message, sighting))
    }
  }

  prove every step in 0..start.history.size {
    if is_early(start.history, step) { is_early(@history, step) }
  }

  prove every step in 0..start.history.size {
    every other in 0..size {
      every sighting in @checklists[other].sightings {
        if start.is_restored(step, other, sighting)
            or not start.checklists[other].sightings.has(sighting) {
          @is_restored(step, other, sighting)
        }
      }
    }
  }

  prove every step in 0..start.history.size {
    if start.has_taken_effect(step) and own_checklist(start, start.history[step]) is not none {
      @has_taken_effect(step)
    }
  }

  prove every step in 0..start.history.size { @has_taken_effect(step) or is_early(@history, step) }
  prove @has_taken_effect(start.history.size) or is_early(@history, start.history.size)

  // A line still stands, since only this message can have taken one off.
  prove every other, list in start.checklists {
    every sighting in list.sightings {
      @checklists[other].sightings.has(sighting)
        or (own_checklist(self, message) == other and may_change(message, sighting))
    }
  }

  prove every step in 0..start.history.size {
    every other in 0..size {
      if start.is_resend(step, other) { @is_resend(step, other) }
    }
  }

  prove every step in 0..start.history.size {
    every other in 0..size {
      every sighting: Sighting {
        if start.is_changed(step, other, sighting)
            or (start.checklists[other].sightings.has(sighting)
              and not @checklists[other].sightings.has(sighting)) {
          @is_changed(step, other, sighting)
        }
      }
    }
  }

  prove every step in 0..start.history.size { @is_still_counted(step) }
  prove @is_still_counted(start.history.size)

  // What backed each checklist still does, and this message backs whatever is new.
  prove every list in start.checklists { is_backed(list, @history) }
  prove @history.has(message) and is_by(message, @checklists[at])
  prove if resent is none { is_backed(@checklists[at], @history) } by {
    stays_backed(
      if corrected is none { Checklist(sender) } else { start.checklists[at] },
      @checklists[at],
      @history,
      message,
    )
  }

  prove is_backed(@checklists[at], @history)

  if corrected is none and message.reply_to is some(id) and not message.content.entries.is_empty() {
    found.insert(0, Problem { reason: :not_a_correction, about: "In-Reply-To: <{id}>" })
  }

  found
}

// The position of the checklist that the message replies to, if that's the sender's own.
fn Ledger.corrected_by(self, message: Message, sender: Observer) -> Size? {
  at = try @positions.get(try message.reply_to)
  if @checklists[at].observer.address == sender.address { at } else { none }
}
