// What the claims about the order of messages say. Messages are named by their positions.
part of order

spec fn is_waiting(messages: [Message], at: Int, done: [Size]) -> Bool {
  any parent in 0..messages.size {
    threads.replies_to(messages, at, parent) and not done.has(parent)
  }
}

// Whether they're in one group, and neither is a correction.
spec fn are_twins(messages: [Message], groups: [Size], a: Int, b: Int) -> Bool {
  0 <= a < groups.size
    and 0 <= b < groups.size
    and groups[a] == groups[b]
    and threads.corrects_nothing(messages, a)
    and threads.corrects_nothing(messages, b)
}

// Whether the message at this step repeats the one before it.
spec fn is_resend(messages: [Message], groups: [Size], order: [Size], step: Int) -> Bool {
  0 < step < order.size and are_twins(messages, groups, order[step - 1], order[step])
}

// Nothing else comes between a message and its resends.
spec fn keeps_resends_together(messages: [Message], groups: [Size], order: [Size]) -> Bool {
  every step in 1..order.size {
    is_resend(messages, groups, order, step) or has_every_twin(messages, groups, order[..step])
  }
}

spec fn has_every_twin(messages: [Message], groups: [Size], done: [Size]) -> Bool {
  every at in done {
    every other in 0..messages.size {
      not are_twins(messages, groups, at, other) or done.has(other)
    }
  }
}

pub spec fn follows_parents(messages: [Message], groups: [Size], order: [Size]) -> Bool {
  every step, at in order {
    not is_waiting(messages, at, order[..step])
      or threads.is_in_circle(messages, at)
      or is_resend(messages, groups, order, step)
  }
}

// At each step but a resend's, every other message is done, is waiting for its parent, or was sent
// later.
spec fn goes_by_time(messages: [Message], groups: [Size], order: [Size]) -> Bool {
  every step, at in order {
    is_resend(messages, groups, order, step) or every other in 0..messages.size {
      other == at
        or order[..step].has(other)
        or is_waiting(messages, other, order[..step])
        or is_earlier(messages, at, other)
    }
  }
}

// Undated messages count as the latest, and the inbox's order settles a tie.
spec fn is_earlier(messages: [Message], a: Int, b: Int) -> Bool {
  0 <= a < messages.size
    and 0 <= b < messages.size
    and match (messages[a].sent_at, messages[b].sent_at) {
      (some(first), some(second)) => first < second or (first == second and a < b)
      (some(_), none) => true
      (none, some(_)) => false
      (none, none) => a < b
    }
}

// Whether the message has no parent left to wait for.
spec fn is_free(parents: [Size?], is_placed: [Bool], at: Int) -> Bool {
  0 <= at < parents.size
    and if parents[at] is some(parent) {
      parent < is_placed.size and is_placed[parent]
    } else {
      true
    }
}

spec fn is_turn(messages: [Message], turn: Turn) -> Bool {
  turn.at < messages.size and turn == turn_of(messages, turn.at)
}

// Each message that corrects nothing is held with its whole group, is placed, or is due. Those that
// are due repeat the last one that was placed.
spec fn ResendQueue.is_up_to_date(
  self,
  messages: [Message],
  groups: [Size],
  order: [Size],
  is_placed: [Bool],
) -> Bool {
  groups.size == messages.size
    and is_placed.size == messages.size
    and (every group, members in @held {
      every at in members {
        at < messages.size and groups[at] == group and threads.corrects_nothing(messages, at)
      }
    })
    and (every at in 0..messages.size {
      not threads.corrects_nothing(messages, at)
        or if @held.get(groups[at]) is some(members) {
          members.has(at) and not is_placed[at]
        } else {
          is_placed[at] or @due.has(at)
        }
    })
    and every at in @due {
      order.size > 0
        and are_twins(messages, groups, order[order.size - 1], at)
        and not @held.has(groups[at])
    }
}

// Each reply is held at its parent. Only free messages are ready, and all of them are until they're
// placed.
spec fn TimeQueue.is_up_to_date(
  self,
  messages: [Message],
  parents: [Size?],
  is_placed: [Bool],
) -> Bool {
  @held.size == messages.size
    and parents.size == messages.size
    and is_placed.size == messages.size
    and is_heap(@ready.items(), (a, b) => a < b)
    and (every parent in 0..messages.size {
      every turn in @held[parent] { is_turn(messages, turn) and parents[turn.at] == parent }
    })
    and (every at in 0..messages.size {
      if parents[at] is some(parent) {
        parent < messages.size and @held[parent].has(turn_of(messages, at))
      }
    })
    and (every turn in @ready.items() {
      is_turn(messages, turn) and is_free(parents, is_placed, turn.at)
    })
    and every at in 0..messages.size {
      is_placed[at]
        or not is_free(parents, is_placed, at)
        or @ready.items().has(turn_of(messages, at))
    }
}

// It has each message that's still to be placed.
spec fn CircleQueue.is_up_to_date(self, messages: [Message], is_placed: [Bool]) -> Bool {
  is_placed.size == messages.size
    and (every turn in @latest_first { turn.at < messages.size })
    and every at in 0..messages.size { is_placed[at] or @latest_first.has(turn_of(messages, at)) }
}
