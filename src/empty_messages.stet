// An observer who forgets a list sends it in reply to the message that should have had it. A
// message is empty if neither it, nor any message that it corrects, directly or not, gave a
// sighting.
import ./checklist { Checklist }
import ./inbox
import ./mail { Message }
import ./order

// Makes a new message of each list that replies to its sender's own empty message. This has to come
// before the messages are put in order, since a new message waits for nothing and may be a resend.
pub fn detach_lists(take messages: List<Message>) -> List<Message> {
  proved require inbox.has_no_resends(messages)

  parents = order.parents_of(messages)
  is_empty = find(messages, parents)
  is_new = List.filled_by(messages.size, at => {
    parents[at] is some(parent)
      and is_empty[parent]
      and not order.is_no_correction(messages, parents, at)
      and has_full_line(messages[at])
  })

  var detached = messages
  for at, edit message in detached {
    if is_new[at] { message.reply_to = none }
  }

  detached
}

// Returns whether each message is empty.
//
// A line such as "Owl, 1" gives a sighting only if there's a county and a date to inherit by its
// turn. So each checklist that begins with no sighting is worked out here, as a draft.
fn find(messages: [Message], parents: [Size?]) -> List<Bool> {
  proved require inbox.has_no_resends(messages)

  var is_empty = List.filled(messages.size, false), is_done = List.filled(messages.size, false)
  var drafts = List<Checklist>(), draft_of = Map<Size, Size>()

  // No resend is part of a draft, so each message can be in a group of its own.
  for at in order.of(messages, List.filled_by(messages.size, at => Size(at))) {
    is_done[at] = true
    message = messages[at]
    sender = message.sender else continue
    corrected = if parents[at] is some(parent)
        and is_done[parent]
        and not order.is_no_correction(messages, parents, at) {
      parent
    } else {
      none
    }

    is_empty_above = if corrected is some(parent) { is_empty[parent] } else { true }
    if is_empty_above and has_full_line(message) { continue }
    draft = if corrected is some(parent) { draft_of.get(parent) else continue } else { drafts.size }
    if draft == drafts.size { drafts.push(Checklist(sender)) }
    draft_of[at] = draft
    is_empty[at] = is_empty_above and not drafts[draft].would_gain_from(message.content)
    _ = drafts[draft].apply(message.content)
  }

  is_empty
}

// Whether the message has a sighting whose county and date it gives itself.
fn has_full_line(message: Message) -> Bool {
  message.content.entries.any(entry => {
    entry.line.count is not :counted(0)
      and entry.outing.county is not none
      and entry.outing.date is not none
  })
}
