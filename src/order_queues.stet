// The three places that the next message can come from.
part of order

// Sorts by time, with undated messages last and ties in the inbox's order.
data Turn { is_undated: Bool, sent_at: Moment, at: Size }

Turn is Ordered

fn turn_of(messages: [Message], at: Size) -> Turn {
  sent_at = messages[at].sent_at
  Turn { is_undated: sent_at is none, sent_at: sent_at else Moment.epoch(), at }
}

// The messages that correct nothing wait in `held`, by group, until one of their group is placed.
// The others are then its resends, and are `due` at once.
type ResendQueue { held: Map<Size, List<Size>>, due: List<Size> = [] }

fn ResendQueue.new(groups: [Size], corrected: [Size?]) -> ResendQueue {
  positions = List.filled_by(groups.size, at => Size(at))
  ResendQueue { held: positions.filter(at => corrected[at] is none).group_by(at => groups[at]) }
}

fn ResendQueue.next(edit self) -> Size? { @due.pop() }

fn ResendQueue.release_group(edit self, group: Size) {
  if @held.swap_remove(group) is some(members) { @due = members }
}

// A reply waits in `held`, at its parent's position, until that's placed. The rest are `ready`.
type TimeQueue { held: List<List<Turn>>, ready: Heap<Turn> = Heap() }

fn TimeQueue.new(messages: [Message], parents: [Size?]) -> TimeQueue {
  proved require threads.are_parents(messages, parents)
  claim result.is_up_to_date(messages, parents, List.filled(messages.size, false))

  var held = List.filled(messages.size, List<Turn>()), ready = Heap<Turn>()
  for at, parent in parents {
    invariant held.size == messages.size
    invariant is_heap(ready.items(), (a, b) => a < b)
    invariant every other in 0..messages.size {
      every turn in held[other] { is_turn(messages, turn) and parents[turn.at] == other }
    }

    invariant every turn in ready.items() { is_turn(messages, turn) and parents[turn.at] is none }
    invariant every done in 0..at {
      if parents[done] is some(other) {
        held[other].has(turn_of(messages, done))
      } else {
        ready.items().has(turn_of(messages, done))
      }
    }

    turn = turn_of(messages, at)
    if parent is some(other) { held[other].push(turn) } else { ready.push(turn, (a, b) => a < b) }
  }

  TimeQueue { held, ready }
}

// The earliest message that isn't waiting for its parent.
fn TimeQueue.next(edit self) -> Size? { @ready.pop((a, b) => a < b)?.at }

fn TimeQueue.release_replies_to(edit self, parent: Size) {
  proved require is_heap(@ready.items(), (a, b) => a < b)
  claim is_heap(@ready.items(), (a, b) => a < b)
  claim every turn: Turn {
    @ready.items().has(turn) == ((old @ready).items().has(turn) or @held[parent].has(turn))
  }

  for done, reply in @held[parent] {
    invariant every turn: Turn {
      @ready.items().has(turn)
        == ((old @ready).items().has(turn) or @held[parent][..done].has(turn))
    }

    @ready.push(reply, (a, b) => a < b)
  }
}

// Once the other queues are empty, each message that's left leads back to a circle of replies.
// `latest_first` has all of those, among messages that have been placed.
type CircleQueue { latest_first: List<Turn> }

fn CircleQueue.new(messages: [Message]) -> CircleQueue {
  turns = List.filled_by(messages.size, at => turn_of(messages, at))
  CircleQueue { latest_first: turns.sorted().reversed() }
}

// Finds the circle above the earliest message that's left, and returns the earliest of that circle,
// which can't wait for its parent.
fn CircleQueue.next(edit self, messages: [Message], parents: [Size?], is_placed: [Bool]) -> Size? {
  proved require threads.are_parents(messages, parents) and @is_up_to_date(messages, is_placed)
  claim @is_up_to_date(messages, is_placed)
  claim if result is some(at) {
    at < messages.size and threads.is_in_circle(messages, at)
  } else {
    every at in 0..messages.size { is_placed[at] }
  }

  while @latest_first.last() is some(turn) and is_placed[turn.at] { @latest_first.pop() }

  earliest = try @latest_first.last()
  circle = threads.circle_above(parents, earliest.at)
  circle.min_by(member => turn_of(messages, member)) else panic("a circle isn't empty")
}
