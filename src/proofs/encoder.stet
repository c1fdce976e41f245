// Why the chunks for a result's parts can be put together without disturbing each other.
part of encoder

// Some chunks that were made together, and the numbers from `first_id` to `last_id` that they took.
spec data Batch { chunks: List<Chunk>, first_id: Int, last_id: Int }

spec fn Encoder.since(self, before: Encoder) -> Batch {
  Batch {
    chunks: @chunks[min(before.chunks.size, @chunks.size)..],
    first_id: before.last_id + 1,
    last_id: @last_id,
  }
}

// Whether all that has changed is that a batch was added for `stand_in`, which is sent at `now`.
spec fn Encoder.has_served(self, before: Encoder, stand_in: Fragment, now: Time) -> Bool {
  batch = @since(before)
  @chunks == before.chunks + batch.chunks and batch.serves(:value(stand_in), now)
}

// Whether, besides that, any stream that has the batch sends the part's content as it should.
spec fn Encoder.has_cut_content(
  self,
  before: Encoder,
  part: Outline,
  content: Fragment,
  now: Time,
) -> Bool {
  @has_served(before, content, now) and every sent: List<Chunk> {
    if @since(before).is_in(sent) { is_content_sent(part, content, now, sent) }
  }
}

spec fn Batch.has_id(self, id: Id) -> Bool { @first_id <= id <= @last_id }

// Whether the batch can follow `holder`, which is sent at `now`. Each of its numbers stands in just
// one place, in the holder or in one of its own chunks, and no other number is used.
spec fn Batch.serves(self, holder: Event, now: Time) -> Bool {
  opaque
  @first_id <= @last_id + 1
    and (every next in @chunks { @has_id(next.id) and next.at >= now })
    and (every id: Id {
      holder.mention_count(id) + mention_count(@chunks, id) == if @has_id(id) { 1 } else { 0 }
    })
    and are_parents_first(@chunks)
    and is_each_in_time_order(@chunks)
}

// Whether the stream has the batch's chunks, and no others for the same placeholders.
spec fn Batch.is_in(self, sent: [Chunk]) -> Bool { @agrees_from(@first_id, sent) }

spec fn Batch.agrees_from(self, first_id: Int, sent: [Chunk]) -> Bool {
  every id: Id {
    if first_id <= id <= @last_id { chunks_for(sent, id) == chunks_for(@chunks, id) }
  }
}

spec fn Batch.then(self, between: [Chunk], other: Batch) -> Batch {
  Batch { chunks: @chunks + between + other.chunks, first_id: @first_id, last_id: other.last_id }
}

spec fn no_chunks(first_id: Int, last_id: Int) -> Batch { Batch { chunks: [], first_id, last_id } }

proof fn nothing_to_serve(holder: Event, last_id: Id, now: Time) {
  require every id: Id { not holder.has_placeholder(id) }
  claim no_chunks(last_id + 1, last_id).serves(holder, now)
}

proof fn batch_keeps_to_itself(batch: Batch, holder: Event, now: Time) {
  require batch.serves(holder, now)
  claim batch.first_id <= batch.last_id + 1
  claim every next in batch.chunks { batch.has_id(next.id) and next.at >= now }
  claim every id: Id {
    if holder.has_placeholder(id) { batch.has_id(id) }
  }

  claim every next in batch.chunks {
    every id: Id {
      if next.event.has_placeholder(id) { batch.has_id(id) }
    }
  }
}

proof fn child_is_served(
  done: Batch,
  shape: Shape,
  children: List<Fragment>,
  more: Batch,
  now: Time,
) {
  require children.size > 0, more.first_id == done.last_id + 1
  require done.serves(:value(:group(shape, children[..children.size - 1])), now)
  require more.serves(:value(children[children.size - 1]), now)
  claim done.then([], more).serves(:value(:group(shape, children)), now)
  claim every sent: List<Chunk> {
    if done.then([], more).is_in(sent) { done.is_in(sent) and more.is_in(sent) }
  }

  batch_keeps_to_itself(done, :value(:group(shape, children[..children.size - 1])), now)
  batch_keeps_to_itself(more, :value(children[children.size - 1]), now)
  batches_stay_apart(done, [], more)
}

proof fn chunk_is_served(done: Batch, kind: Kind, now: Time, next: Chunk, more: Batch) {
  spec holder = Event.value(:placeholder(kind, next.id))

  require more.first_id == done.last_id + 1, now <= next.at
  require done.serves(holder, now), more.serves(next.event, next.at)
  require every own in chunks_for(done.chunks, next.id) { own.at <= next.at }

  spec whole = done.then([next], more)
  claim whole.serves(holder, now)
  claim chunks_for(whole.chunks, next.id) == chunks_for(done.chunks, next.id) + [next]
  claim every sent: List<Chunk> {
    if whole.agrees_from(next.id + 1, sent) {
      done.agrees_from(next.id + 1, sent) and more.is_in(sent)
    }
  }

  batch_keeps_to_itself(done, holder, now)
  batch_keeps_to_itself(more, next.event, next.at)
  prove holder.has_placeholder(next.id)
  batches_stay_apart(done, [next], more)
}

proof fn child_is_added(
  start: Encoder,
  before: Encoder,
  after: Encoder,
  children: List<Fragment>,
  now: Time,
) {
  require children.size > 0
  require before.has_served(start, :group(:list, children[..children.size - 1]), now)
  require after.has_served(before, children[children.size - 1], now)
  claim after.has_served(start, :group(:list, children), now)
  claim every sent: List<Chunk> {
    if after.since(start).is_in(sent) {
      before.since(start).is_in(sent) and after.since(before).is_in(sent)
    }
  }

  child_is_served(before.since(start), :list, children, after.since(before), now)
}

proof fn sorted_batch_is_in_order(made: Batch, sent: [Chunk]) {
  require made.serves(:value(:placeholder(:value, root_id)), 0)
  require is_permutation(sent, made.chunks), chunk.is_in_time_order(sent), are_parents_first(sent)
  claim sending.is_in_order(sent)
}

proof fn batches_stay_apart(done: Batch, between: [Chunk], more: Batch) {
  require every next in done.chunks { next.id <= done.last_id }
  require every next in between { next.id <= done.last_id }
  require every next in more.chunks { next.id > done.last_id }
  claim every id: Id {
    chunks_for(done.then(between, more).chunks, id)
      == if id <= done.last_id {
        chunks_for(done.chunks, id) + chunks_for(between, id)
      } else {
        chunks_for(more.chunks, id)
      }
  }
}

// Whether `rest` is what's left of the items after the first `count`.
spec fn is_rest_of_items(rest: json.Items, items: json.Items, count: Int) -> Bool {
  left = rest.remaining_offsets().size
  rest.is_parsed()
    and count + left == items.remaining_offsets().size
    and every index in 0..left { identical(rest.nth(index), items.nth(count + index)) }
}

spec fn is_rest_of_members(rest: json.Members, members: json.Members, count: Int) -> Bool {
  left = rest.remaining_offsets().size
  rest.is_parsed()
    and count + left == members.remaining_offsets().size
    and every index in 0..left { identical(rest.nth(index), members.nth(count + index)) }
}

spec fn are_sent(parts: [Outline], stand_ins: [Fragment], now: Time, sent: [Chunk]) -> Bool {
  stand_ins.size <= parts.size
    and every index, stand_in in stand_ins { is_sent(parts[index], stand_in, now, sent) }
}

spec fn are_added(items: [Outline], additions: [Chunk], start: Time, sent: [Chunk]) -> Bool {
  additions.size <= items.size and every index, addition in additions {
    is_item_sent(items[index], addition, added_by(items, index + 1, start), sent)
  }
}
