// All the checklists in the inbox, and who may correct each.
import ./checklist { Checklist, Observer }
import ./mail { Message }
import ./problems { Problem }

// `positions` gives the checklist that each Message-ID began or corrected.
pub type Ledger { pub readonly checklists: List<Checklist>, positions: Map<Text, Size> }
  claim every _, at in @positions { at < @checklists.size }

pub fn Ledger.new() -> Ledger { Ledger { checklists: [], positions: Map() } }

// Takes a message as a correction or as a new checklist, and returns all that's wrong with it.
pub fn Ledger.receive(edit self, message: Message) -> List<Problem> {
  // A checklist only changes if the message replies to it, and comes from its sender.
  claim @checklists.size >= old @checklists.size
  claim every at, list in old @checklists {
    @checklists[at] == list
      or (message.reply_to is some(id)
        and (old @positions).get(id) == at
        and message.sender?.address == list.observer.address)
  }

  // A checklist never changes hands.
  claim every at, list in old @checklists { @checklists[at].observer == list.observer }

  // A Message-ID only leads to its sender's checklist that it began, or that it replied to.
  claim every id, at in @positions {
    (old @positions).get(id) == at
      or (message.id == id
        and message.sender?.address == @checklists[at].observer.address
        and (at == old @checklists.size
          or (message.reply_to is some(parent) and (old @positions).get(parent) == at)))
  }

  // A reply to the sender's own checklist takes effect on it, and any other message from a sender
  // begins a new one. Either way, its Message-ID leads there, and its problems are passed on.
  spec size = old @checklists.size
  spec own = own_checklist(old self, message)
  claim if message.sender is some(observer) {
    target = own else size
    before = if own is none { Checklist(observer) } else { (old @checklists)[target] }
    (after, problems) = before.applied(message.content)
    @checklists.size == max(size, target + 1)
      and @checklists[target] == after
      and (if message.id is some(id) { @positions.get(id) == target } else { true })
      and every problem in problems { result.has(problem) }
  } else {
    identical(self, old self) and not result.is_empty()
  }

  // No other Message-ID is forgotten or led elsewhere.
  claim every id, at in old @positions { message.id == id or @positions.get(id) == at }

  sender = message.sender else return [Problem { reason: :no_sender }]
  corrected = @corrected_by(message, sender)
  at = corrected else @checklists.size
  if corrected is none { @checklists.push(Checklist(sender)) }
  if message.id is some(id) { @positions[id] = at }

  var found = @checklists[at].apply(message.content)
  if corrected is none and message.reply_to is some(id) and not message.content.entries.is_empty() {
    found.insert(0, Problem { reason: :not_a_correction, about: "In-Reply-To: <{id}>" })
  }

  found
}

// The position of the checklist that the message replies to, if that's the sender's own.
fn Ledger.corrected_by(self, message: Message, sender: Observer) -> Size? {
  at = try @positions.get(try message.reply_to)
  if @checklists[at].observer.address == sender.address { at } else { none }
}

spec fn own_checklist(book: Ledger, message: Message) -> Size? {
  parent = message.reply_to else return none
  at = book.positions.get(parent) else return none
  if message.sender?.address == book.checklists[at].observer.address { at } else { none }
}
