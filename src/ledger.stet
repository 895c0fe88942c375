// All the checklists in the inbox, and who may correct each.
part ledger_proofs, ledger_rules

import time
import ./checklist { Checklist, Observer, Sighting }
import ./inbox
import ./mail { Message }
import ./names { Name }
import ./problems { Problem }
import ./resends

// `positions` gives the checklist that each Message-ID began, resent or corrected, and `originals`
// the one that each group of messages began. Only claims can read the rest: `history` is the
// messages so far, `groups` has the group of each, and `starts` the step that began each checklist.
pub type Contents {
  pub readonly checklists: List<Checklist> = [],
  positions: Map<Text, Size> = Map(),
  originals: Map<Size, Size> = Map(),
  pub readonly history: ProofOnly<List<Message>> = proof_only([]),
  pub readonly groups: ProofOnly<List<Size>> = proof_only([]),
  starts: ProofOnly<List<Start>> = proof_only([]),
}

// What a message is to the ledger, with the position of the checklist that it corrects or repeats.
type Role = correction(Size) | resend(Size) | new_checklist

fn Contents.role_of(self, message: Message, sender: Observer, group: Size) -> Role {
  if message.reply_to is some(parent)
      and @positions.get(parent) is some(at)
      and @checklists[at].observer.address == sender.address {
    return :correction(at)
  }

  if @originals.get(group) is some(at) { :resend(at) } else { :new_checklist }
}

fn Contents.add(edit self, message: Message, group: Size) -> List<Problem> {
  @history = proof_only(@history + [message])
  @groups = proof_only(@groups + [group])
  sender = message.sender else return [Problem { reason: :no_sender }]
  role = @role_of(message, sender, group)
  at = match role {
    :correction(existing) | :resend(existing) => existing
    :new_checklist => @start_checklist(sender, group)
  }

  if message.id is some(id) { @positions[id] = at }
  match role {
    :correction(_) => @checklists[at].apply(message.content).problems
    :new_checklist => with_notice_if_reply(message, @checklists[at].apply(message.content).problems)

    // A resend is only read for the problems that it would have as a new checklist.
    :resend(_) => with_notice_if_reply(message, Checklist(sender).applied(message.content).1)
  }
}

// Returns the new checklist's position.
fn Contents.start_checklist(edit self, sender: Observer, group: Size) -> Size {
  at = @checklists.size
  @checklists.push(Checklist(sender))
  @originals[group] = at
  @starts = proof_only(@starts + [Start { step: @history.size - 1 }])
  at
}

// A reply with species lines may have been meant as a correction, so it's reported if it isn't one.
fn with_notice_if_reply(message: Message, take found: List<Problem>) -> List<Problem> {
  id = message.reply_to else return found
  if message.content.entries.is_empty() { return found }
  [Problem { reason: :not_a_correction, about: "In-Reply-To: <{id}>" }] + found
}

// The contents, with what always holds of them. They're a type of their own because their methods,
// and the lemmas in ledger_proofs.stet, are used midway through a change.
pub type Ledger { pub readonly contents: Contents }
  claim every _, at in @contents.positions { at < @contents.checklists.size }
  claim every _, at in @contents.originals { at < @contents.checklists.size }

  // `originals` is only an index of the messages that began the checklists.
  claim @contents.groups.size == @contents.history.size
    and @contents.starts.size == @contents.checklists.size
  claim every at, start in @contents.starts {
    0 <= start.step < @contents.history.size
      and is_by(@contents.history[start.step], @contents.checklists[at])
      and @contents.originals.get(@contents.groups[start.step]) == at
  }

  claim every group, at in @contents.originals {
    @contents.groups[@contents.starts[at].step] == group
  }

  // No observer has two checklists that began with the same sightings.
  claim every at in 0..@contents.checklists.size {
    every earlier in 0..at {
      not @contents.began_like(earlier, @contents.history[@contents.starts[at].step])
    }
  }

  // No Message-ID takes effect twice, and each leads to a checklist of its sender's.
  claim inbox.has_no_duplicates(@contents.history)
  claim every id, _ in @contents.positions { @contents.history.any(message => message.id == id) }
  claim every message in @contents.history { @contents.remembers(message) }

  // A reply to the sender's own checklist has taken effect, unless it came before its parent.
  claim every step in 0..@contents.history.size {
    @contents.has_taken_effect(step) or is_early(@contents.history, step)
  }

  // A line with a count, a county and a date stands until its sender corrects it. A resend's
  // lines are those of the message that it repeats.
  claim every step in 0..@contents.history.size { @contents.is_still_counted(step) }

  // Every species, count, date and county on a checklist is one that its observer sent.
  claim every list in @contents.checklists { is_backed(list, @contents.history) }

pub fn Ledger.new() -> Ledger { Ledger { contents: Contents {} } }

pub fn Ledger.checklists(self) -> [Checklist] { @contents.checklists }

// Takes a message as a correction, a resend or a new checklist, and returns all that's wrong with
// it. `group` is its number from `resends.groups_of`.
pub fn Ledger.receive(edit self, message: Message, group: Size) -> List<Problem> {
  proved require message.id is none or every seen in @contents.history { seen.id != message.id }
  proved require every step, seen in @contents.history {
    (@contents.groups[step] == group) == resends.is_same_checklist(seen, message)
  }

  spec was = old @contents
  claim @contents.history == was.history + [message] and @contents.groups == was.groups + [group]

  // A checklist only changes if the message replies to it, and comes from its sender.
  claim @contents.checklists.size >= was.checklists.size
  claim every at, list in was.checklists {
    @contents.checklists[at] == list
      or (message.reply_to is some(id)
        and was.positions.get(id) == at
        and message.sender?.address == list.observer.address)
  }

  // A checklist never changes hands.
  claim every at, list in was.checklists { @contents.checklists[at].observer == list.observer }

  // A Message-ID only leads to its sender's checklist that it began, resent or replied to.
  claim every id, at in @contents.positions {
    was.positions.get(id) == at
      or (message.id == id
        and message.sender?.address == @contents.checklists[at].observer.address
        and (at == was.checklists.size
          or was.began_like(at, message)
          or (message.reply_to is some(parent) and was.positions.get(parent) == at)))
  }

  // A reply to the sender's own checklist takes effect on it. Any other message from a sender
  // begins a new one, unless it's a resend, which changes none. In each case its Message-ID leads
  // to that checklist, and its problems are passed on.
  spec size = was.checklists.size
  spec own = own_checklist(was, message)
  spec original = if own is none { was.originals.get(group) } else { none }
  claim if message.sender is some(observer) {
    target = own else original else size
    before = if own is none { Checklist(observer) } else { was.checklists[target] }
    (after, problems) = before.applied(message.content)
    @contents.checklists.size == max(size, target + 1)
      and (if original is none {
        @contents.checklists[target] == after
      } else {
        @contents.checklists == was.checklists
      })
      and @contents.starts
        == (if target == size {
          was.starts + [Start { step: was.history.size }]
        } else {
          was.starts
        })
      and (if message.id is some(id) { @contents.positions.get(id) == target } else { true })
      and every problem in problems { result.has(problem) }
  } else {
    @contents.checklists == was.checklists
      and @contents.positions == was.positions
      and not result.is_empty()
  }

  // It's a resend of the checklist that began with its sightings, and if there's none it's new.
  claim if message.sender is not none and own is none {
    if @contents.checklists.size == size {
      original is some(at) and was.began_like(at, message)
    } else {
      every at in 0..size { not was.began_like(at, message) }
    }
  }

  // Sending a checklist again as a new message brings nothing back, whatever has become of it.
  claim if message.reply_to is none and any at in 0..size { was.began_like(at, message) } {
    @contents.checklists == was.checklists
  }

  // No Message-ID is forgotten or led elsewhere.
  claim every id, at in was.positions { @contents.positions.get(id) == at }

  prove every at in 0..size {
    (was.originals.get(group) == at) == was.began_like(at, message)
  }

  found = @contents.add(message, group)
  proof retractions_still_hold(old self, @contents, message)
  proof lines_still_stand(old self, @contents, message)
  proof checklists_stay_backed(old self, @contents, message)
  found
}
