// Which message replies to which. Messages are named by their positions in the inbox.
import ./inbox
import ./mail { Message }

// The position of the message that each one answers, if that's in the inbox.
pub fn parents_of(messages: [Message]) -> List<Size?> {
  proved require inbox.has_no_duplicates(messages)
  claim are_parents(messages, result)

  var positions = Map<Text, Size>()
  for at, message in messages {
    invariant every id, other in positions { other < at and messages[other].id == id }
    invariant every other in 0..at {
      if messages[other].id is some(id) { positions.get(id) == other }
    }

    if message.id is some(id) { positions[id] = at }
  }

  messages.map(message => positions.get(try message.reply_to))
}

// The position of the message that each one corrects. That's its parent, if it's another message
// from the same sender. `parents` is from `parents_of`.
pub fn corrected_parents(messages: [Message], parents: [Size?]) -> List<Size?> {
  proved require are_parents(messages, parents)
  claim are_corrected(messages, result)

  List.filled_by(messages.size, at => {
    parent = try parents[at]
    is_own = messages[parent].sender?.address == messages[at].sender?.address
    if is_own and parent != at { parent } else { none }
  })
}

// Follows replies up from `start` until one comes round again. The circle begins and ends with it.
pub fn circle_above(parents: [Size?], start: Size) -> List<Size> {
  claim result.size >= 2 and result[0] == result[result.size - 1]
  claim every step in 1..result.size {
    parents.get(result[step - 1]) is some(parent) and parent == result[step]
  }

  var path = List<Size>(), steps_to = Map<Size, Size>(), at = start
  while not steps_to.has(at) {
    invariant every other, step in steps_to { step < path.size and path[step] == other }
    invariant every step in 1..path.size {
      parents.get(path[step - 1]) is some(parent) and parent == path[step]
    }

    invariant path.is_empty() or (parents.get(path[path.size - 1]) is some(parent) and parent == at)

    steps_to[at] = path.size
    path.push(at)
    at = parents[at] else panic("a message that's still waiting has a parent")
  }

  path.push(at)
  path.split_off(steps_to[at])
}

pub spec fn replies_to(messages: [Message], reply: Int, parent: Int) -> Bool {
  0 <= reply < messages.size
    and 0 <= parent < messages.size
    and messages[reply].reply_to is not none
    and messages[reply].reply_to == messages[parent].id
}

pub spec fn corrects(messages: [Message], reply: Int, parent: Int) -> Bool {
  replies_to(messages, reply, parent)
    and reply != parent
    and messages[reply].sender?.address == messages[parent].sender?.address
}

pub spec fn corrects_nothing(messages: [Message], at: Int) -> Bool {
  0 <= at < messages.size
    and every parent in 0..messages.size { not corrects(messages, at, parent) }
}

pub spec fn are_parents(messages: [Message], parents: [Size?]) -> Bool {
  parents.size == messages.size and every at, parent in parents {
    (if parent is some(other) { replies_to(messages, at, other) } else { true })
      and every other in 0..messages.size { not replies_to(messages, at, other) or parent == other }
  }
}

pub spec fn are_corrected(messages: [Message], corrected: [Size?]) -> Bool {
  corrected.size == messages.size and every at, parent in corrected {
    (if parent is some(other) { corrects(messages, at, other) } else { true })
      and every other in 0..messages.size { not corrects(messages, at, other) or parent == other }
  }
}

pub spec fn is_in_circle(messages: [Message], at: Size) -> Bool {
  any circle: List<Size> { circle.has(at) and is_circle(messages, circle) }
}

// Each is a reply to the next, and the last is the first again.
spec fn is_circle(messages: [Message], circle: [Size]) -> Bool {
  circle.size >= 2
    and circle[0] == circle[circle.size - 1]
    and every step in 1..circle.size { replies_to(messages, circle[step - 1], circle[step]) }
}

pub proof fn self_reply_is_circle(messages: [Message], at: Size) {
  claim if replies_to(messages, at, at) { is_in_circle(messages, at) }

  circle: List<Size> = [at, at]
  prove if replies_to(messages, at, at) { circle.has(at) and is_circle(messages, circle) }
}
