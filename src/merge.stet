// Turns the whole inbox into checklists.
import ./inbox { Inbox }
import ./ledger { Ledger }
import ./mail { Message }
import ./order
import ./report
import ./resends

// Returns the corrected checklists, and a notice for each problem, in the inbox's order.
pub fn of(received: Inbox) -> (Ledger, List<Text>) {
  // The ledger gets every message once, in order, so its own claims are about the whole inbox.
  claim result.0.history == order.of(received.messages, resends.groups_of(received.messages))
    .map(at => received.messages[at])

  // Every reply to its sender's own checklist has taken effect on it, wherever it is in the inbox.
  claim every step, at in order.of(received.messages, resends.groups_of(received.messages)) {
    result.0.has_taken_effect(step) or order.is_in_circle(received.messages, at)
  }

  var book = Ledger(), notices = List.filled(received.messages.size, List<Text>())
  groups = resends.groups_of(received.messages)
  positions = order.of(received.messages, groups)
  for step, at in positions {
    invariant book.history == positions[..step].map(done => received.messages[done])

    message = received.messages[at]
    notices[at] = book.receive(message, groups[at]).map(problem => report.notice(message, problem))
  }

  (book, notices.flat_map(lines => lines))
}

// Only here for its claim: a resend changes no checklist and no notice.
pub fn is_unchanged_by(received: Inbox, resend: Message) -> Bool {
  claim if resend.id is not none and received.messages.any(seen => seen.id == resend.id) { result }

  var with_resend = copy received
  with_resend.add(resend)
  (book, notices) = of(received)
  (new_book, new_notices) = of(with_resend)
  new_book.checklists == book.checklists and new_notices == notices
}
