// The order in which messages take effect. An export needn't be sorted, and a checklist that was
// lost may be resent after its own correction.
part order_rules

import ./inbox
import ./mail { Message }
import ./threads

// Sorts by time, with undated messages last and ties in the inbox's order.
data Turn { is_undated: Bool, sent_at: Moment, at: Size }

Turn is Ordered

fn turn_of(messages: [Message], at: Size) -> Turn {
  sent_at = messages[at].sent_at
  Turn { is_undated: sent_at is none, sent_at: sent_at else Moment.epoch(), at }
}

// Returns each position in `messages` once. They go by the time they were sent, except that a reply
// waits for the message that it answers. A resend goes directly after the message that it repeats,
// so that replies to either wait equally long. `groups` is from `resends.groups_of`.
pub fn of(messages: [Message], groups: [Size]) -> List<Size> {
  proved require inbox.has_no_duplicates(messages) and groups.size == messages.size

  // Each message comes once.
  claim every at in result { at < messages.size }
  claim every at in 0..messages.size { result.has(at) }
  claim result.all_distinct(at => at)

  // A reply comes after its parent, unless it's part of a circle of replies or is a resend.
  claim follows_parents(messages, groups, result)

  // Resends apart, a message only comes after a later one if it was still waiting for its parent.
  claim goes_by_time(messages, groups, result)

  // No correction can take effect after a checklist but before one of its resends.
  claim keeps_resends_together(messages, groups, result)

  parents = threads.parents_of(messages)
  corrected = threads.corrected_parents(messages, parents)
  var ready = Heap<Turn>(), replies = List.filled(messages.size, List<Size>())
  for at, parent in parents {
    invariant replies.size == messages.size
    invariant is_heap(ready.items(), (a, b) => a < b)
    invariant every other in 0..messages.size {
      every reply in replies[other] { reply < at and parents[reply] == other }
    }

    invariant every reply in 0..at {
      if parents[reply] is some(other) {
        replies[other].has(reply)
      } else {
        ready.items().has(turn_of(messages, reply))
      }
    }

    invariant every turn in ready.items() {
      turn.at < at and turn == turn_of(messages, turn.at) and parents[turn.at] is none
    }

    if parent is some(other) {
      replies[other].push(at)
    } else {
      ready.push(turn_of(messages, at), (a, b) => a < b)
    }
  }

  var unchecked = List.filled_by(messages.size, at => turn_of(messages, at)).sorted().reversed()
  var order = List<Size>(), is_placed = List.filled(messages.size, false)
  var unplaced = List
    .filled_by(messages.size, at => Size(at))
    .filter(at => corrected[at] is none)
    .group_by(at => groups[at])
  var resends = List<Size>()
  loop {
    invariant is_placed.size == messages.size
    invariant every at in order { at < messages.size }
    invariant every at in 0..messages.size { is_placed[at] == order.has(at) }
    invariant order.all_distinct(at => at)
    invariant every turn in unchecked { turn.at < messages.size }
    invariant every at in 0..messages.size { is_placed[at] or unchecked.has(turn_of(messages, at)) }
    invariant are_all_free(ready, messages, parents, is_placed)

    invariant every at in 0..messages.size {
      is_placed[at]
        or not is_free(parents, is_placed, at)
        or ready.items().has(turn_of(messages, at))
    }

    invariant follows_parents(messages, groups, order)
    invariant goes_by_time(messages, groups, order)
    invariant keeps_resends_together(messages, groups, order)

    // A group leaves `unplaced` when its first message is placed, and the rest wait in `resends`.
    invariant every group, members in unplaced {
      every at in members {
        at < messages.size and groups[at] == group and threads.corrects_nothing(messages, at)
      }
    }

    invariant every at in 0..messages.size {
      not threads.corrects_nothing(messages, at)
        or if unplaced.get(groups[at]) is some(members) {
          members.has(at) and not is_placed[at]
        } else {
          is_placed[at] or resends.has(at)
        }
    }

    invariant every at in resends {
      order.size > 0
        and are_twins(messages, groups, order[order.size - 1], at)
        and not unplaced.has(groups[at])
    }

    spec is_repeat = not resends.is_empty()
    at = if resends.pop() is some(resend) {
      resend
    } else if ready.pop((a, b) => a < b) is some(turn) {
      turn.at
    } else {
      // Whatever is left leads back to a circle of replies, so one of those can't wait.
      left = unchecked.last() else break
      if is_placed[left.at] {
        unchecked.pop()
        continue
      }

      circle = threads.circle_above(parents, left.at)
      circle.min_by(member => turn_of(messages, member)) else panic("a circle isn't empty")
    }

    if is_placed[at] { continue }
    prove is_repeat or has_every_twin(messages, groups, order)
    prove is_repeat or is_free(parents, is_placed, at) or threads.is_in_circle(messages, at)
    prove is_repeat or every other in 0..messages.size {
      other == at
        or is_placed[other]
        or not is_free(parents, is_placed, other)
        or is_earlier(messages, at, other)
    }

    is_placed[at] = true
    order.push(at)
    if corrected[at] is none and unplaced.swap_remove(groups[at]) is some(group) { resends = group }

    for done, reply in replies[at] {
      invariant are_all_free(ready, messages, parents, is_placed)

      invariant every other in 0..messages.size {
        is_placed[other]
          or not is_free(parents, is_placed, other)
          or ready.items().has(turn_of(messages, other))
          or replies[at][done..].has(other)
      }

      ready.push(turn_of(messages, reply), (a, b) => a < b)
    }
  }

  order
}
