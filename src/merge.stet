// Turns the whole inbox into checklists.
import ./empty_messages
import ./inbox { Inbox }
import ./ledger { Ledger }
import ./mail { Message }
import ./order
import ./report
import ./resends
import ./threads

// Returns the corrected checklists, and a notice for each problem, in the inbox's order.
pub fn of(take received: Inbox) -> (Ledger, List<Text>) {
  // The ledger gets every message once, in order, so its own claims are about the whole inbox.
  spec taken = empty_messages.detach_lists((old received).messages)
  spec turns = order.of(taken, resends.groups_of(taken))
  claim result.0.contents.history == turns.map(at => taken[at])

  // Every reply to its sender's own checklist has taken effect on it, wherever it is in the inbox.
  claim every step, at in turns {
    result.0.contents.has_taken_effect(step) or threads.is_in_circle(taken, at)
  }

  messages = empty_messages.detach_lists(received.messages)
  var book = Ledger(), notices = List.filled(messages.size, List<Text>())
  groups = resends.groups_of(messages)
  positions = order.of(messages, groups)
  for step, at in positions {
    invariant book.contents.history == positions[..step].map(done => messages[done])
    invariant book.contents.groups == positions[..step].map(done => groups[done])

    message = messages[at]
    notices[at] = book.receive(message, groups[at]).map(problem => report.notice(message, problem))
  }

  // Only a resend or a circle goes ahead of its parent, and a resend's parent isn't its sender's.
  prove every step, at in positions {
    if ledger.is_early(book.contents.history, step) {
      any later in step..positions.size {
        threads.replies_to(messages, at, positions[later])
          and messages[positions[later]].sender?.address == messages[at].sender?.address
          and not positions[..step].has(positions[later])
      }
    }
  }

  prove every at in 0..messages.size {
    if threads.replies_to(messages, at, at) { threads.is_in_circle(messages, at) }
  } by {
    threads.self_reply_is_circle(messages, at)
  }

  prove every step, at in positions {
    if ledger.is_early(book.contents.history, step) { threads.is_in_circle(messages, at) }
  }

  (book, notices.flat_map(lines => lines))
}

// Only here for its claim: a duplicate changes no checklist and no notice.
pub fn is_unchanged_by(received: Inbox, duplicate: Message) -> Bool {
  claim if duplicate.id is not none and received.messages.any(seen => seen.id == duplicate.id) {
    result
  }

  var with_duplicate = copy received
  with_duplicate.add(duplicate)
  (book, notices) = of(received)
  (new_book, new_notices) = of(with_duplicate)
  new_book.checklists() == book.checklists() and new_notices == notices
}
