// Turns the whole inbox into checklists.
import ./inbox { Inbox }
import ./ledger { Ledger }
import ./mail { Message }
import ./order
import ./report
import ./resends

// Returns the corrected checklists, and a notice for each problem, in the inbox's order.
pub fn of(received: Inbox) -> (Ledger, List<Text>) {
  // The ledger gets every message once, in order, so its own claims are about the whole inbox.
  spec turns = order.of(received.messages, resends.groups_of(received.messages))
  claim result.0.history == turns.map(at => received.messages[at])

  // Every reply to its sender's own checklist has taken effect on it, wherever it is in the inbox.
  claim every step, at in turns {
    result.0.has_taken_effect(step) or order.is_in_circle(received.messages, at)
  }

  var book = Ledger(), notices = List.filled(received.messages.size, List<Text>())
  groups = resends.groups_of(received.messages)
  positions = order.of(received.messages, groups)
  for step, at in positions {
    invariant book.history == positions[..step].map(done => received.messages[done])
    invariant book.groups == positions[..step].map(done => groups[done])

    message = received.messages[at]
    notices[at] = book.receive(message, groups[at]).map(problem => report.notice(message, problem))
  }

  // Only a resend or a circle goes ahead of its parent, and a resend's parent isn't its sender's.
  prove every step, at in positions {
    if ledger.is_early(book.history, step) {
      any later in step..positions.size {
        order.is_reply(received.messages, at, positions[later])
          and received.messages[positions[later]].sender?.address
            == received.messages[at].sender?.address
          and not positions[..step].has(positions[later])
      }
    }
  }

  prove every at in 0..received.messages.size {
    if order.is_reply(received.messages, at, at) { order.is_in_circle(received.messages, at) }
  } by {
    order.self_reply_is_circle(received.messages, at)
  }

  prove every step, at in positions {
    if ledger.is_early(book.history, step) { order.is_in_circle(received.messages, at) }
  }

  (book, notices.flat_map(lines => lines))
}

// Only here for its claim: a resend changes no checklist and no notice.
pub fn is_unchanged_by(received: Inbox, resend: Message) -> Bool {
  claim if resend.id is not none and received.messages.any(seen => seen.id == resend.id) { result }

  var with_resend = copy received
  with_resend.add(resend)
  (book, notices) = of(received)
  (new_book, new_notices) = of(with_resend)
  new_book.checklists == book.checklists and new_notices == notices
}
