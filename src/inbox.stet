// The club's mail, without duplicates. A duplicate is a message whose Message-ID has been seen. The
// same checklist under another Message-ID is a resend, which resends.stet finds.
import ./mail { Message }

pub type Inbox { pub readonly messages: List<Message>, ids: Set<Text> }
  // `ids` is only an index of the messages.
  claim every id: Text { @ids.has(id) == @messages.any(message => message.id == id) }
  claim has_no_duplicates(@messages)

pub spec fn has_no_duplicates(messages: [Message]) -> Bool {
  every at, message in messages {
    message.id is none or every other in 0..at { messages[other].id != message.id }
  }
}

pub fn Inbox.new() -> Inbox { Inbox { messages: [], ids: Set() } }

pub fn Inbox.add(edit self, take message: Message) {
  // A duplicate changes nothing, and any other message is kept.
  spec arrived = old message
  spec is_duplicate = arrived.id is not none and (old @messages).any(seen => seen.id == arrived.id)
  claim if is_duplicate {
    identical(self, old self)
  } else {
    @messages == old @messages + [arrived]
  }

  if message.id is some(id) {
    if @ids.has(id) { return }
    @ids.add(id)
  }

  @messages.push(message)
}
