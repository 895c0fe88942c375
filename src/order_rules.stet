// What the claims about the order of messages say. Messages are named by their positions.
part of order

spec fn is_waiting(messages: [Message], at: Int, done: [Size]) -> Bool {
  any parent in 0..messages.size {
    threads.replies_to(messages, at, parent) and not done.has(parent)
  }
}

// Whether they're in one group, and neither is a correction.
spec fn are_twins(messages: [Message], groups: [Size], a: Int, b: Int) -> Bool {
  0 <= a < groups.size
    and 0 <= b < groups.size
    and groups[a] == groups[b]
    and threads.corrects_nothing(messages, a)
    and threads.corrects_nothing(messages, b)
}

// Whether the message at this step repeats the one before it.
spec fn is_resend(messages: [Message], groups: [Size], order: [Size], step: Int) -> Bool {
  0 < step < order.size and are_twins(messages, groups, order[step - 1], order[step])
}

// Nothing else comes between a message and its resends.
spec fn keeps_resends_together(messages: [Message], groups: [Size], order: [Size]) -> Bool {
  every step in 1..order.size {
    is_resend(messages, groups, order, step) or has_every_twin(messages, groups, order[..step])
  }
}

spec fn has_every_twin(messages: [Message], groups: [Size], done: [Size]) -> Bool {
  every at in done {
    every other in 0..messages.size {
      not are_twins(messages, groups, at, other) or done.has(other)
    }
  }
}

pub spec fn follows_parents(messages: [Message], groups: [Size], order: [Size]) -> Bool {
  every step, at in order {
    not is_waiting(messages, at, order[..step])
      or threads.is_in_circle(messages, at)
      or is_resend(messages, groups, order, step)
  }
}

// At each step but a resend's, every other message is done, is waiting for its parent, or was sent
// later.
spec fn goes_by_time(messages: [Message], groups: [Size], order: [Size]) -> Bool {
  every step, at in order {
    is_resend(messages, groups, order, step) or every other in 0..messages.size {
      other == at
        or order[..step].has(other)
        or is_waiting(messages, other, order[..step])
        or is_earlier(messages, at, other)
    }
  }
}

// Undated messages count as the latest, and the inbox's order settles a tie.
spec fn is_earlier(messages: [Message], a: Int, b: Int) -> Bool {
  0 <= a < messages.size
    and 0 <= b < messages.size
    and match (messages[a].sent_at, messages[b].sent_at) {
      (some(first), some(second)) => first < second or (first == second and a < b)
      (some(_), none) => true
      (none, some(_)) => false
      (none, none) => a < b
    }
}

// Whether the message has no parent left to wait for.
spec fn is_free(parents: [Size?], is_placed: [Bool], at: Int) -> Bool {
  0 <= at < parents.size
    and if parents[at] is some(parent) {
      parent < is_placed.size and is_placed[parent]
    } else {
      true
    }
}

spec fn are_all_free(
  ready: Heap<Turn>,
  messages: [Message],
  parents: [Size?],
  is_placed: [Bool],
) -> Bool {
  is_heap(ready.items(), (a, b) => a < b) and every turn in ready.items() {
    turn.at < messages.size
      and turn == turn_of(messages, turn.at)
      and is_free(parents, is_placed, turn.at)
  }
}
