// The order in which messages take effect. An export needn't be sorted, and a checklist that was
// lost may be resent after its own correction.
import ./mail { Message }

// Returns each position in `messages` once. They go by the time they were sent, except that a reply
// waits for the message that it answers.
pub fn of(messages: [Message]) -> List<Size> {
  // The sort is stable, so ties, and the undated messages at the end, keep the inbox's order.
  var by_time = List.filled_by(messages.size, at => Size(at))
  by_time.sort_by(at => (messages[at].sent_at is none, messages[at].sent_at else Moment.epoch()))

  // These hold ranks, which are positions in `by_time`.
  var ready = Heap<Size>(), waiting = Map<Text, List<Size>>()
  ids = Set.of(messages.filter_map(message => message.id))
  for rank, at in by_time {
    if messages[at].reply_to is some(parent) and ids.has(parent) {
      waiting.get_or_insert(parent, []).push(rank)
    } else {
      ready.push(rank, (a, b) => a < b)
    }
  }

  var ranks = List<Size>()
  while ready.pop((a, b) => a < b) is some(rank) {
    ranks.push(rank)
    id = messages[by_time[rank]].id else continue
    replies = waiting.swap_remove(id) else continue
    for reply in replies { ready.push(reply, (a, b) => a < b) }
  }

  // What's left replies to itself, or leads back to a circle of replies.
  ranks.append(waiting.values().flat_map(replies => replies).sorted())
  ranks.map(rank => by_time[rank])
}
