// Why joining the chunks that `encode` wrote gives the result back, with each part on time.
part of round_trip

// An error suits either kind of placeholder, so its chunk doesn't tell which kind the slot has.
spec fn gives_kind(content: Fragment, id: Id, kind: Kind) -> Bool {
  claim result or content.has_placeholder(id)

  match content {
    :scalar(_) => true
    :group(_, children) => every child in children { gives_kind(child, id, kind) }
    :section(_, inner) => gives_kind(inner, id, kind)
    :placeholder(own_kind, own_id) => own_id != id or own_kind == kind
  }
}

spec fn agrees_with_slots(received: Assembly, content: Fragment) -> Bool {
  every id, slot in received.slots { gives_kind(content, id, slot.kind) }
}

spec fn has_one_kind(received: Assembly, id: Id) -> Bool {
  received.slots.get(id) is some(slot) and every past in received.history {
    if past.event.content() is some(content) { gives_kind(content, id, slot.kind) }
  }
}

spec fn do_kinds_agree(received: Assembly) -> Bool {
  every id, _ in received.slots { has_one_kind(received, id) }
}

proof fn only_mention_gives_kind(content: Fragment, kind: Kind, id: Id, depth: Int) {
  require content.mention_count(id) <= 1, content.has_placeholder_at(kind, id, depth)
  claim gives_kind(content, id, kind)

  if content is :section(_, inner) {
    only_mention_gives_kind(inner, kind, id, depth - 1)
  } else if content is :group(_, children)
      and children.find_where(child => child.has_placeholder_at(kind, id, depth - 1))
        is some(index) {
    only_mention_gives_kind(children[index], kind, id, depth - 1)
  }
}

proof fn slot_has_one_kind(received: Assembly, id: Id) {
  require sending.is_in_order(received.history), received.slots.has(id)
  claim has_one_kind(received, id)

  slot = received.slots[id]
  if slot.parent is some(parent_id)
      and received.slots.get(parent_id) is some(parent)
      and parent.arrivals.first_where(
        arrival => assembly.introduces(arrival.event, parent.depth, id, slot)
      ) is some(first)
      and first.event.content() is some(content) {
    prove received.history[first.position].event == first.event
    rest_are_zero(received.history.map(past => past.event.mention_count(id)), first.position)
    only_mention_gives_kind(content, slot.kind, id, slot.depth - parent.depth - 1)
  }
}

proof fn rest_are_zero(counts: [Int], index: Int) {
  require counts.sum() <= 1, 0 <= index < counts.size and counts[index] > 0
  require every count in counts { count >= 0 }
  claim every other, count in counts {
    count == if other == index { 1 } else { 0 }
  }
}

proof fn whole_is_rebuilt(received: Assembly, planned: Outline, whole: Part) {
  require planned.is_sent_in(received.history), response.is_whole(received, whole)
  require do_kinds_agree(received)
  claim is_delivered(planned, whole, 0)

  if chunks_for(received.history, root_id)[0].event is :value(shell)
      and whole is :arrived(_, _, inner) {
    part_is_rebuilt(received, planned, shell, inner, 0, place.top())
  }
}

proof fn part_is_rebuilt(
  received: Assembly,
  planned: Outline,
  stand_in: Fragment,
  part: Part,
  now: Time,
  here: Frozen<Place>,
) {
  require is_sent(planned, stand_in, now, received.history),
    is_joined(received, part, stand_in, here)
  require do_kinds_agree(received), agrees_with_slots(received, stand_in)
  claim is_rebuilt(planned, part, now)

  if unmarked(stand_in, planned.entry) is some(content)
      and without_mark(part, planned.entry) is some(inner) {
    prove is_joined(received, inner, content, here)
    if planned.entry.ready <= now and planned.entry.error is none {
      content_is_rebuilt(received, planned, content, inner, now, here)
    } else if content is :placeholder(_, id) and chunks_for(received.history, id) is [only] {
      prove received.slots[id].records(received.history, id)
      if only.event is :value(value) and inner is :arrived(_, at, joined) {
        content_is_rebuilt(received, planned, value, joined, at, here)
      }
    }
  }
}

proof fn content_is_rebuilt(
  received: Assembly,
  planned: Outline,
  content: Fragment,
  part: Part,
  now: Time,
  here: Frozen<Place>,
) {
  require is_content_sent(planned, content, now, received.history),
    is_joined(received, part, content, here)
  require do_kinds_agree(received), agrees_with_slots(received, content)
  claim is_content_rebuilt(planned, part, now)

  if planned.content is :group(_, children) {
    if content is :group(shape, stand_ins) and part is :group(_, parts) {
      prove every index in 0..children.size { is_rebuilt(children[index], parts[index], now) } by {
        part_is_rebuilt(
          received,
          children[index],
          stand_ins[index],
          parts[index],
          now,
          place.below(here, shape.child_name(index)),
        )
      }
    } else if content is :placeholder(_, id) {
      own = chunks_for(received.history, id)
      prove received.slots[id].records(received.history, id)
      prove received.slots[id].arrivals[children.size].event is :end(_)
      if part is :streamed(source, ended, items) {
        prove ended == added_by(children, children.size, now) and items.size == children.size
        prove every index in 0..children.size {
          is_delivered(children[index], items[index], added_by(children, index + 1, now))
        } by {
          prove response.is_joined_item(received, items[index], source, index)
          if own[index].event is :add(stand_in) and items[index] is :arrived(item, at, inner) {
            part_is_rebuilt(received, children[index], stand_in, inner, at, item.place)
          }
        }
      }
    }
  }
}

proof fn part_is_on_time(planned: Outline, part: Part, now: Time, path: [Int], time: Time) {
  require is_rebuilt(planned, part, now), now <= time
  decreases (path.size, 1)
  claim has_come_by(part, path, time) == can_go_by(planned, path, time)

  // The content came either with the place around it, or in a chunk of its own.
  if without_mark(part, planned.entry) is some(inner) and planned.entry.error is none {
    if planned.entry.ready <= now {
      content_is_on_time(planned, inner, now, path, time)
    } else if inner is :arrived(_, at, content) and at <= time {
      content_is_on_time(planned, content, at, path, time)
    }
  }
}

proof fn content_is_on_time(planned: Outline, part: Part, now: Time, path: [Int], time: Time) {
  require is_content_rebuilt(planned, part, now),
    planned.entry.ready <= now <= time,
    planned.entry.error is none
  decreases (path.size, 0)
  claim has_come_by(part, path, time) == can_go_by(planned, path, time)

  // A child is sent with its group, or else once the items ahead of it have been.
  if path.first() is some(index)
      and planned.content is :group(_, children)
      and 0 <= index < children.size {
    if part is :group(_, parts) {
      part_is_on_time(children[index], parts[index], now, path[1..], time)
    } else if part is :streamed(_, _, items) and items[index] is :arrived(_, at, item) {
      list_waits_for_items(children, index + 1, now, time)
      if at <= time { part_is_on_time(children[index], item, at, path[1..], time) }
    }
  }
}

proof fn list_waits_for_items(items: [Outline], count: Int, start: Time, time: Time) {
  require 0 <= count <= items.size, start <= time
  claim (added_by(items, count, start) <= time)
    == every index in 0..count { lets_pass_by(items[index], time) }
}

spec fn is_exact(planned: Outline, part: Part) -> Bool {
  not failures.has_failure(part) and part.text() == planned.text()
}

proof fn part_is_exact(planned: Outline, part: Part, now: Time) {
  require is_rebuilt(planned, part, now), not planned.has_failure()
  claim is_exact(planned, part)

  // Neither a section's mark nor a late arrival adds to the text.
  if without_mark(part, planned.entry) is some(inner) {
    if planned.entry.ready <= now {
      content_is_exact(planned, inner, now)
    } else if inner is :arrived(_, at, content) {
      content_is_exact(planned, content, at)
    }
  }
}

proof fn content_is_exact(planned: Outline, part: Part, now: Time) {
  require is_content_rebuilt(planned, part, now), not planned.has_failure()
  claim is_exact(planned, part)

  // A streamed list is written just as any other is.
  if planned.content is :group(_, children) and part is :group(_, parts) | :streamed(_, _, parts) {
    prove every index in 0..children.size { is_exact(children[index], parts[index]) } by {
      if not planned.is_streamed() {
        part_is_exact(children[index], parts[index], now)
      } else if parts[index] is :arrived(_, at, item) {
        part_is_exact(children[index], item, at)
      }
    }
  }
}
