// All the checklists in the inbox.
import ./checklist { Checklist }
import ./mail { Message }
import ./problems { Problem }

pub type Ledger { pub readonly checklists: List<Checklist> }

pub fn Ledger.new() -> Ledger { Ledger { checklists: [] } }

// Returns all that's wrong with the message.
pub fn Ledger.receive(edit self, message: Message) -> List<Problem> {
  sender = message.sender else return [Problem { reason: :no_sender }]
  var list = Checklist(sender)
  found = message.content.problems + list.apply(message.content)
  @checklists.push(list)
  found
}
