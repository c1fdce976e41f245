// Why a reader accepts all that `encode` writes, and is left with nothing open.
part of round_trip

// Whether the placeholder's chunks suit it, the last of them settles it and tells how many came
// before, and the same goes for the placeholders in them, all within `room` levels.
spec fn is_complete(kind: Kind, id: Id, room: Int, sent: [Chunk]) -> Bool {
  decreases (room, 1)

  own = chunks_for(sent, id)
  room >= 0 and own.size > 0 and every index, next in own {
    next.event.suits(kind)
      and (next.event is :add(_)) == (index < own.size - 1)
      and tells_position(next.event, index)
      and if next.event.content() is some(content) { is_resolved(content, room, sent) }
  }
}

// Whether an event that settles its placeholder could only have come after `index` others for it.
spec fn tells_position(event: Event, index: Int) -> Bool {
  match event {
    :add(_) => true
    :end(count) => count is some(additions) and additions == index
    :value(_) | :error(_) => index == 0
  }
}

spec fn is_resolved(content: Fragment, room: Int, sent: [Chunk]) -> Bool {
  decreases (room, 0)
  claim if result { content.fits_in(room) }

  match content {
    :scalar(_) => room >= 0
    :group(_, children) => room >= 1
      and every child in children { is_resolved(child, room - 1, sent) }
    :section(_, inner) => room >= 1 and is_resolved(inner, room - 1, sent)
    :placeholder(kind, id) => room >= 1 and is_complete(kind, id, room - 1, sent)
  }
}

proof fn stream_is_complete(whole: Outline, levels: Int, sent: [Chunk]) {
  require whole.is_sent_in(sent), whole.fits_in(levels), levels <= max_result_depth
  claim is_complete(:value, root_id, max_stream_depth, sent)

  if chunks_for(sent, root_id)[0].event is :value(shell) {
    part_is_resolved(whole, levels, shell, 0, max_stream_depth, sent)
  }
}

// One level of a result takes at most three in a stream.
proof fn part_is_resolved(
  part: Outline,
  levels: Int,
  stand_in: Fragment,
  now: Time,
  room: Int,
  sent: [Chunk],
) {
  require is_sent(part, stand_in, now, sent), part.fits_in(levels), room >= 3 * levels + 3
  decreases (levels, 1)
  claim is_resolved(stand_in, room, sent)

  if unmarked(stand_in, part.entry) is some(inner) {
    left = if part.entry.section is none { room } else { room - 1 }
    if part.entry.ready <= now and part.entry.error is none {
      content_is_resolved(part, levels, inner, now, left, sent)
    } else if inner is :placeholder(_, id) and chunks_for(sent, id) is [only] {
      if only.event is :value(content) {
        content_is_resolved(part, levels, content, only.at, left - 1, sent)
      }
    }
  }
}

proof fn content_is_resolved(
  part: Outline,
  levels: Int,
  content: Fragment,
  now: Time,
  room: Int,
  sent: [Chunk],
) {
  require is_content_sent(part, content, now, sent), part.fits_in(levels), room >= 3 * levels + 1
  decreases (levels, 0)
  claim is_resolved(content, room, sent)

  if part.content is :group(_, children) {
    if content is :group(_, stand_ins) {
      prove every index in 0..stand_ins.size { is_resolved(stand_ins[index], room - 1, sent) } by {
        part_is_resolved(children[index], levels - 1, stand_ins[index], now, room - 1, sent)
      }
    } else if content is :placeholder(_, id) {
      own = chunks_for(sent, id)
      prove every index in 0..children.size {
        own[index].event is :add(item) and is_resolved(item, room - 1, sent)
      } by {
        if own[index].event is :add(added) {
          part_is_resolved(children[index], levels - 1, added, own[index].at, room - 1, sent)
        }
      }
    }
  }
}

spec fn are_all_from(history: [Chunk], sent: [Chunk]) -> Bool {
  every past in history { sent.has(past) }
}

proof fn slot_is_complete(received: Assembly, sent: [Chunk], id: Id) {
  require is_complete(:value, root_id, max_stream_depth, sent)
  require are_all_from(received.history, sent), received.slots.has(id)

  spec slot = received.slots[id]

  decreases slot.depth

  claim is_complete(slot.kind, id, max_stream_depth - slot.depth, sent)
  claim id == root_id or mention_count(received.history, id) > 0

  if slot.parent is some(parent_id)
      and received.slots.get(parent_id) is some(parent)
      and parent.arrivals.find_where(
        arrival => assembly.introduces(arrival.event, parent.depth, id, slot)
      ) is some(index)
      and parent.arrivals[index].event.content() is some(content) {
    slot_is_complete(received, sent, parent_id)
    prove chunks_for(sent, parent_id).has(chunks_for(received.history, parent_id)[index])
    placeholder_is_complete(
      content,
      max_stream_depth - parent.depth,
      slot.kind,
      id,
      slot.depth - parent.depth - 1,
      sent,
    )
  }
}

proof fn placeholder_is_complete(
  content: Fragment,
  room: Int,
  kind: Kind,
  id: Id,
  depth: Int,
  sent: [Chunk],
) {
  require is_resolved(content, room, sent), content.has_placeholder_at(kind, id, depth)
  claim is_complete(kind, id, room - depth - 1, sent)
}

proof fn prefix_for(done: [Chunk], sent: [Chunk], id: Id) {
  require done.is_prefix_of(sent)
  claim chunks_for(sent, id) == chunks_for(done, id) + chunks_for(sent[done.size..], id)
  claim mention_count(sent, id) == mention_count(done, id) + mention_count(sent[done.size..], id)
}

proof fn mentioned_has_slot(received: Assembly, position: Int, id: Id) {
  require received.history.get(position) is some(past) and past.event.has_placeholder(id)
  claim received.slots.has(id)

  prove assembly.contains(received.slots, received.history[position].id, id)
}

proof fn next_is_allowed(received: Assembly, sent: [Chunk]) {
  require sending.is_in_order(sent), is_complete(:value, root_id, max_stream_depth, sent)
  require received.history.is_prefix_of(sent) and received.history.size < sent.size

  spec next = sent[received.history.size]
  claim received.allows(next)

  prove received.slots.has(next.id) by {
    if sent.find_where(other => other.event.has_placeholder(next.id)) is some(position) {
      mentioned_has_slot(received, position, next.id)
    }
  }

  prove every id: Id {
    next.event.mention_count(id) <= if received.slots.has(id) { 0 } else { 1 }
  } by {
    prefix_for(received.history, sent, id)
    if received.slots.has(id) { slot_is_complete(received, sent, id) }
  }

  slot_is_complete(received, sent, next.id)
  prefix_for(received.history, sent, next.id)
  prefix_for([next], sent[received.history.size..], next.id)
  prove chunks_for(sent, next.id).get(received.slots[next.id].arrivals.size) == next
}
