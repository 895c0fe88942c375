// The order in which messages take effect. An export needn't be sorted, and a checklist that was
// lost may be resent after its own correction.
import ./mail { Message }

// Sorts by time, with undated messages last and ties in the inbox's order.
data Turn { is_undated: Bool, sent_at: Moment, at: Size }

Turn is Ordered

fn turn_of(messages: [Message], at: Size) -> Turn {
  sent_at = messages[at].sent_at
  Turn { is_undated: sent_at is none, sent_at: sent_at else Moment.epoch(), at }
}

// Returns each position in `messages` once. They go by the time they were sent, except that a reply
// waits for the message that it answers.
pub fn of(messages: [Message]) -> List<Size> {
  parents = parents_of(messages)
  var ready = Heap<Turn>(), replies = List.filled(messages.size, List<Size>())
  for at, parent in parents {
    if parent is some(other) {
      replies[other].push(at)
    } else {
      ready.push(turn_of(messages, at), (a, b) => a < b)
    }
  }

  var unchecked = List.filled_by(messages.size, at => turn_of(messages, at)).sorted().reversed()
  var order = List<Size>(), is_placed = List.filled(messages.size, false)
  loop {
    at = if ready.pop((a, b) => a < b) is some(turn) {
      turn.at
    } else {
      // Whatever is left leads back to a circle of replies, so one of those can't wait.
      left = unchecked.last() else break
      if is_placed[left.at] {
        unchecked.pop()
        continue
      }

      circle = circle_above(parents, left.at)
      circle.min_by(member => turn_of(messages, member)) else panic("a circle isn't empty")
    }

    if is_placed[at] { continue }
    is_placed[at] = true
    order.push(at)
    for reply in replies[at] { ready.push(turn_of(messages, reply), (a, b) => a < b) }
  }

  order
}

// The position of the message that each one answers, if that's in the inbox.
fn parents_of(messages: [Message]) -> List<Size?> {
  var positions = Map<Text, Size>()
  for at, message in messages {
    if message.id is some(id) { positions[id] = at }
  }

  messages.map(message => positions.get(try message.reply_to))
}

// Follows replies up from `start` until one comes round again. The circle begins and ends with it.
fn circle_above(parents: [Size?], start: Size) -> List<Size> {
  var path = List<Size>(), steps_to = Map<Size, Size>(), at = start
  while not steps_to.has(at) {
    steps_to[at] = path.size
    path.push(at)
    at = parents[at] else panic("a message that's still waiting has a parent")
  }

  path.push(at)
  path.split_off(steps_to[at])
}
