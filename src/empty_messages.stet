// An observer who forgets a list sends it in reply to the message that should have had it. A
// message is empty if neither it, nor any message that it corrects, directly or not, gave a
// sighting.
import ./checklist { Checklist }
import ./inbox
import ./mail { Message }
import ./order
import ./threads

// Makes a new message of each list that replies to its sender's own empty message. This has to come
// before the messages are put in order, since a new message waits for nothing and may be a resend.
pub fn detach_lists(take messages: List<Message>) -> List<Message> {
  proved require inbox.has_no_duplicates(messages)

  // Just those lists lose their parents, and nothing else changes.
  spec sent = old messages
  spec empty = find_empty(sent, threads.corrected_parents(sent, threads.parents_of(sent)))
  claim result.size == sent.size and every at, message in sent {
    if has_full_line(message)
        and any parent in 0..sent.size { threads.corrects(sent, at, parent) and empty[parent] } {
      result[at] == Message { ..message, reply_to: none }
    } else {
      result[at] == message
    }
  }

  // A correction of a list is never cut off from it.
  claim every at in 0..sent.size {
    every parent in 0..sent.size {
      if threads.corrects(sent, at, parent) and has_full_line(sent[parent]) {
        result[at] == sent[at]
      }
    }
  }

  corrected = threads.corrected_parents(messages, threads.parents_of(messages))
  is_empty = find_empty(messages, corrected)
  is_new = List.filled_by(messages.size, at => {
    corrected[at] is some(parent) and is_empty[parent] and is_list(messages[at])
  })

  var detached = messages
  for at, edit message in detached {
    if is_new[at] { message.reply_to = none }
  }

  detached
}

// Returns whether each message is empty.
//
// A line such as "Owl, 1" gives a sighting only if there's a county and a date to inherit by its
// turn. So each checklist that begins with no sighting is worked out here, as a draft.
// `draft_of` gives the draft that each message began or corrected.
fn find_empty(messages: [Message], corrected: [Size?]) -> List<Bool> {
  proved require inbox.has_no_duplicates(messages) and threads.are_corrected(messages, corrected)
  claim result.size == messages.size
  claim every at in 0..messages.size { is_judged_right(messages, result, at) }

  var is_empty = List.filled(messages.size, false), is_done = List.filled(messages.size, false)
  var drafts = List<Checklist>(), draft_of = Map<Size, Size>()

  // No resend is part of a draft, so each message can be in a group of its own.
  turns = order.of(messages, List.filled_by(messages.size, at => Size(at)))
  for step, at in turns {
    invariant every other in 0..messages.size { is_done[other] == turns[..step].has(other) }
    invariant every other in 0..messages.size {
      not is_empty[other] or (is_done[other] and draft_of.has(other))
    }

    invariant every other in 0..messages.size {
      not is_done[other] or is_judged_right(messages, is_empty, other)
    }

    invariant every other in 0..messages.size {
      not is_done[other]
        or threads.is_in_circle(messages, other)
        or (if corrected[other] is some(parent) { is_done[parent] } else { true })
    }

    is_done[at] = true
    message = messages[at]
    sender = message.sender else continue

    // The message that goes first in a circle is judged as if it corrected nothing.
    above = if corrected[at] is some(parent) and is_done[parent] { parent } else { none }
    is_empty_above = if above is some(parent) { is_empty[parent] } else { true }

    // This list will be a new message, so it's part of no draft, and nor are its corrections.
    if is_empty_above and is_list(message) { continue }
    draft = if above is some(parent) {
      draft_of.get(parent) else continue
    } else {
      drafts.push(Checklist(sender))
      drafts.size - 1
    }

    draft_of[at] = draft
    outcome = drafts[draft].apply(message.content)
    is_empty[at] = is_empty_above and not outcome.gave_sighting
  }

  is_empty
}

// A list has a full line, which is one with a count, a county and a date that it needn't inherit.
fn is_list(message: Message) -> Bool {
  claim result == has_full_line(message)

  message.content.entries.any(entry => {
    entry.line.count is not :counted(0)
      and entry.outing.county is not none
      and entry.outing.date is not none
  })
}

spec fn has_full_line(message: Message) -> Bool {
  any entry in message.content.entries { checklist.in_full(entry) is not none }
}

// This leaves open a circle, and a reply to an empty message whose lines may inherit.
spec fn is_judged_right(messages: [Message], is_empty: [Bool], at: Size) -> Bool {
  message = messages.get(at) else return false
  if is_empty.size != messages.size { return false }
  if message.sender is none or has_full_line(message) { return not is_empty[at] }
  if threads.corrects_nothing(messages, at) { return is_empty[at] }
  threads.is_in_circle(messages, at) or every parent in 0..messages.size {
    if threads.corrects(messages, at, parent) {
      if message.content.entries.all(entry => entry.line.count is :counted(0)) {
        is_empty[at] == is_empty[parent]
      } else {
        is_empty[parent] or not is_empty[at]
      }
    }
  }
}
