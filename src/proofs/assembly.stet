// Why accepting a chunk keeps an Assembly's claims.
part of assembly

// The chunk is added to its own slot, and each new slot is for a placeholder in it.
spec fn is_step(before: Map<Id, Slot>, after: Map<Id, Slot>, position: Int, next: Chunk) -> Bool {
  target = before.get(next.id) else return false
  (every id, _ in before { after.has(id) }) and every id, slot in after {
    if before.get(id) is some(was) {
      if id == next.id { is_added(was, slot, position, next) } else { slot == was }
    } else {
      slot.arrivals.size == 0
        and slot.parent == next.id
        and introduces(next.event, target.depth, id, slot)
    }
  }
}

spec fn is_added(before: Slot, after: Slot, position: Int, next: Chunk) -> Bool {
  last = after.arrivals.last() else return false
  after.kind == before.kind
    and after.parent == before.parent
    and after.depth == before.depth
    and after.arrivals == before.arrivals + [last]
    and last.position == position
    and last.at == next.at
    and last.event == next.event
    and next.event.suits(before.kind)
}

proof fn step_keeps_record(
  before: Map<Id, Slot>,
  after: Map<Id, Slot>,
  history: [Chunk],
  next: Chunk,
) {
  require is_record_of(before, history), is_step(before, after, history.size, next)
  claim is_record_of(after, history + [next])

  prove every id, slot in after { slot.records(history + [next], id) }
}

proof fn step_keeps_root(
  before: Map<Id, Slot>,
  after: Map<Id, Slot>,
  history: [Chunk],
  next: Chunk,
) {
  require is_rooted(before), is_step(before, after, history.size, next)
  claim is_rooted(after)
}
