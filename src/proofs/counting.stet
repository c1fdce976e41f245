// Why a placeholder can't be settled if one of its chunks was lost or repeated.
part of round_trip

// Whether the reader has only chunks that were sent, but too few or too many for this placeholder.
spec fn is_miscounted(received: Assembly, sent: [Chunk], id: Id) -> Bool {
  are_all_from(received.history, sent)
    and received.slots.has(id)
    and chunks_for(received.history, id).size != chunks_for(sent, id).size
}

proof fn loss_changes_count(received: Assembly, sent: [Chunk], index: Int) {
  require sending.is_in_order(sent), 0 <= index < sent.size
  require received.history == sent[..index] + sent[index + 1..]

  spec id = sent[index].id
  claim is_miscounted(received, sent, id)

  prove received.slots.has(id) by {
    if sent.find_where(other => other.event.has_placeholder(id)) is some(position) {
      mentioned_has_slot(received, position, id)
    }
  }

  prove sent == sent[..index] + [sent[index]] + sent[index + 1..]
}

proof fn repeat_changes_count(received: Assembly, sent: [Chunk], index: Int, gap: Int) {
  require 0 <= index < sent.size, 0 <= gap <= sent.size
  require received.history == sent[..gap] + [sent[index]] + sent[gap..]
  claim is_miscounted(received, sent, sent[index].id)
}

proof fn miscounted_slot_is_open(received: Assembly, sent: [Chunk], id: Id) {
  require is_complete(:value, root_id, max_stream_depth, sent), is_miscounted(received, sent, id)
  claim not received.slots[id].is_settled()

  slot_is_complete(received, sent, id)
  prove received.slots[id].records(received.history, id)
  if chunks_for(received.history, id).last() is some(last) { prove chunks_for(sent, id).has(last) }
}
