// Why joining neither loses a chunk nor invents a failure.
part of response

// Wherever the placeholder stands, what's joined for it shows the chunk.
spec fn slot_shows(received: Assembly, id: Id, sent: Chunk, position: Int) -> Bool {
  every part: Part {
    every here: Frozen<Place> {
      if is_joined_slot(received, part, id, here) { part.shows(sent, position) }
    }
  }
}

proof fn own_slot_shows(received: Assembly, position: Int) {
  require 0 <= position < received.history.size

  spec sent = received.history[position]
  claim received.slots.has(sent.id) and slot_shows(received, sent.id, sent, position)
}

proof fn root_shows(received: Assembly, id: Id, sent: Chunk, position: Int) {
  require received.slots.has(id), slot_shows(received, id, sent, position)
  decreases received.slots[id].depth
  claim slot_shows(received, root_id, sent, position)

  if received.slots[id].parent is some(parent) {
    prove every part: Part {
      every here: Frozen<Place> {
        if is_joined_slot(received, part, parent, here) { part.shows(sent, position) }
      }
    } by {
      parent_shows(received, part, parent, here, id, sent, position)
    }

    root_shows(received, parent, sent, position)
  }
}

proof fn parent_shows(
  received: Assembly,
  part: Part,
  parent: Id,
  here: Frozen<Place>,
  id: Id,
  sent: Chunk,
  position: Int,
) {
  require is_joined_slot(received, part, parent, here),
    assembly.contains(received.slots, parent, id)
  require slot_shows(received, id, sent, position)
  claim part.shows(sent, position)

  arrivals = received.slots[parent].arrivals
  if arrivals.find_where(arrival => arrival.event.has_placeholder(id)) is some(index)
      and arrivals[index].event.content() is some(content) {
    if part is :arrived(_, _, inner) {
      fragment_shows(received, inner, content, here, id, sent, position)
    } else if part is :streamed(source, _, children) {
      if children[index] is :arrived(item, _, inner) {
        fragment_shows(received, inner, content, item.place, id, sent, position)
      }
    }
  }
}

proof fn fragment_shows(
  received: Assembly,
  part: Part,
  content: Fragment,
  here: Frozen<Place>,
  id: Id,
  sent: Chunk,
  position: Int,
) {
  require is_joined(received, part, content, here), content.has_placeholder(id)
  require slot_shows(received, id, sent, position)
  claim part.shows(sent, position)
}

proof fn failure_was_sent(
  received: Assembly,
  part: Part,
  content: Fragment,
  here: Frozen<Place>,
  failure: Failure,
) {
  require is_joined(received, part, content, here), part.shows(failure.chunk(), failure.position)
  claim received.history.get(failure.position) == failure.chunk()
}
