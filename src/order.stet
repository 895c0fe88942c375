// The order in which messages take effect. An export needn't be sorted, and a checklist that was
// delayed may arrive after its own correction.
part order_queues, order_rules

import ./inbox
import ./mail { Message }
import ./threads

// Returns each position in `messages` once. They go by the time they were sent, except that a reply
// waits for the message that it answers. A resend goes directly after the message that it repeats,
// so that replies to either wait equally long. `groups` is from `resends.groups_of`.
pub fn of(messages: [Message], groups: [Size]) -> List<Size> {
  proved require inbox.has_no_duplicates(messages) and groups.size == messages.size

  // Each message comes once.
  claim every at in result { at < messages.size }
  claim every at in 0..messages.size { result.has(at) }
  claim result.all_distinct(at => at)

  // A reply comes after its parent, unless it's part of a circle of replies or is a resend.
  claim follows_parents(messages, groups, result)

  // Resends apart, a message only comes after a later one if it was still waiting for its parent.
  claim goes_by_time(messages, groups, result)

  // No correction can take effect after a checklist but before one of its resends.
  claim keeps_resends_together(messages, groups, result)

  parents = threads.parents_of(messages)
  corrected = threads.corrected_parents(messages, parents)
  var resends = ResendQueue(groups, corrected), by_time = TimeQueue(messages, parents)
  var circles = CircleQueue(messages)
  var order = List<Size>(), is_placed = List.filled(messages.size, false)
  loop {
    invariant is_placed.size == messages.size
    invariant every at in order { at < messages.size }
    invariant every at in 0..messages.size { is_placed[at] == order.has(at) }
    invariant order.all_distinct(at => at)
    invariant resends.is_up_to_date(messages, groups, order, is_placed)
    invariant by_time.is_up_to_date(messages, parents, is_placed)
    invariant circles.is_up_to_date(messages, is_placed)
    invariant follows_parents(messages, groups, order)
    invariant goes_by_time(messages, groups, order)
    invariant keeps_resends_together(messages, groups, order)

    spec is_due = not resends.due.is_empty()
    at = resends.next()
      else by_time.next()
      else circles.next(messages, parents, is_placed)
      else break

    // A resend, or the first of a circle, comes up again when its own turn comes.
    if is_placed[at] { continue }
    prove is_due or has_every_twin(messages, groups, order)
    prove is_due or is_free(parents, is_placed, at) or threads.is_in_circle(messages, at)
    prove is_due or every other in 0..messages.size {
      other == at
        or is_placed[other]
        or not is_free(parents, is_placed, other)
        or is_earlier(messages, at, other)
    }

    is_placed[at] = true
    order.push(at)
    by_time.release_replies_to(at)
    if corrected[at] is none { resends.release_group(groups[at]) }
  }

  order
}
