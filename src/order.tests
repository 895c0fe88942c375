import ./resends
import ./submission

type Few = Int where 0 <= it < 6

// A message whose Message-ID is its position.
data Stub { parent: Few? = none, second: Few? = none }

// With no `groups`, each message is in one of its own.
fn order_of(stubs: [Stub], groups: List<Size>? = none) -> List<Size> {
  messages = List.filled_by(stubs.size, at => Message {
    origin: mail.Origin { file: "inbox", number: at + 1 },
    id: "{at}",
    reply_to: stubs[at].parent.map(parent => "{parent}"),
    sent_at: stubs[at].second.map(second => Moment.from_seconds(second)),
    sender: none,
    subject: "",
    content: submission.Submission {},
  })

  of(messages, groups else resends.groups_of(messages))
}

test "messages go by time, with ties in the inbox's order and undated ones last" {
  expect order_of([Stub {}, Stub { second: 2 }, Stub { second: 1 }, Stub { second: 1 }])
    == [2, 3, 1, 0]
}

test "a reply waits for its parent, even if the sender's clock was slow" {
  stubs = [
    Stub { parent: 1, second: 0 },
    Stub { parent: 3, second: 2 },
    Stub { parent: 3, second: 3 },
    Stub { second: 4 },
  ]
  expect order_of(stubs) == [3, 1, 0, 2]
}

test "circles of replies, and replies to missing mail, aren't lost" {
  expect order_of([Stub { parent: 0 }, Stub { parent: 2 }, Stub { parent: 1 }, Stub { parent: 5 }])
    == [3, 0, 1, 2]
}

test "a circle starts at its earliest message, and the replies to it wait" {
  expect order_of([Stub { parent: 1, second: 0 }, Stub { parent: 1, second: 1 }]) == [1, 0]
  stubs = [
    Stub { parent: 1, second: 0 },
    Stub { parent: 2, second: 2 },
    Stub { parent: 3, second: 3 },
    Stub { parent: 1, second: 1 },
  ]
  expect order_of(stubs) == [3, 2, 1, 0]
}

test "a resend follows the message that it repeats, but a correction keeps its turn" {
  stubs = [Stub {}, Stub { second: 1 }, Stub { second: 2 }, Stub { parent: 1, second: 3 }]
  expect order_of(stubs, [0, 0, 2, 0]) == [1, 0, 2, 3]
}

test "each message takes effect once" (stubs: List<Stub>) {
  expect order_of(stubs).sorted() == List.filled_by(stubs.size, at => Size(at))
}

// The message and its ancestors, nearest first. A circle is gone round at least once.
fn ancestry(stubs: [Stub], at: Int) -> List<Int> {
  var line: List<Int> = [at]
  while line.size <= stubs.size
      and stubs[line[line.size - 1]].parent is some(parent)
      and parent < stubs.size {
    line.push(parent)
  }

  line
}

// The claims let any message in a circle go ahead of its parent.
test "only the earliest message of a circle goes ahead of its parent" (stubs: List<Stub>) {
  order = order_of(stubs)
  for step, at in order {
    line = ancestry(stubs, at)
    is_ahead = line.size > 1 and order[step..].has(Size(line[1]))
    earliest = line.min_by(other => (stubs[other].second else 99, other))
    expect is_ahead == (line[1..].has(at) and earliest == at)
  }
}
