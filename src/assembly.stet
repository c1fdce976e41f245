// Takes in a stream's chunks, and refuses any that breaks the stream's rules.
part proofs/assembly

import ./chunk {
  Chunk, Count, Event, Time, chunks_for, is_in_time_order, max_stream_depth, root_id,
}
import ./fragment { Id, Kind }

// `position` is how many chunks came before this one.
pub data Arrival { position: Size, at: Time, event: Event }

// A placeholder and what has arrived for it. `parent` is the placeholder whose chunk introduced it,
// and `depth` is how many levels are around its content.
pub data Slot { kind: Kind, parent: Id?, depth: Size, arrivals: List<Arrival> = [] }

pub fn Slot.is_settled(self) -> Bool {
  claim result
    == (@arrivals.last() is some(final) and final.event is :value(_) | :end(_) | :error(_))

  @arrivals.last() is some(last) and last.event.settles()
}

pub type Assembly {
  pub readonly slots: Map<Id, Slot>,
  pub readonly chunk_count: Size = 0,
  pub readonly now: Time = 0,
  pub readonly history: ProofOnly<List<Chunk>> = proof_only([]),  // the chunks that were accepted
}
  claim @history.size == @chunk_count and @now == (@history.last()?.at else 0)
  claim is_in_time_order(@history)
  // The slots hold every chunk that was accepted, and no others.
  claim is_record_of(@slots, @history)
  // Every placeholder hangs from the whole response, so none of its chunks is out of reach.
  claim is_rooted(@slots)
  // Nothing ever follows the chunk that settles a placeholder.
  claim every _, slot in @slots {
    every index in 0..slot.arrivals.size - 1 { slot.arrivals[index].event is :add(_) }
  }
  // A list whose end has a count has just that many items.
  claim every _, slot in @slots {
    every index, arrival in slot.arrivals { arrival.event.agrees_with(index) }
  }
  // A placeholder only contains deeper ones, which is why there can be no circle.
  claim every outer: Id {
    every inner: Id {
      if contains(@slots, outer, inner) {
        @slots.has(inner) and @slots[outer].depth < @slots[inner].depth
      }
    }
  }

pub type Refusal =
  | out_of_order(previous: Time)
  | unknown(Id)
  | already_settled(Id)
  | wrong_kind(Id, Kind)
  | wrong_count(Id, count: Count, additions: Size)
  | circular(List<Id>)
  | reused(Id)
  | too_deep

pub fn Refusal.message(self) -> Text {
  match self {
    :out_of_order(previous) => "its time is before the previous chunk's, which is {previous} ms"
    :unknown(id) => "no earlier chunk has placeholder #{id} in it"
    :already_settled(id) => "placeholder #{id} is already settled"
    :wrong_kind(id, :value) => "placeholder #{id} is a $wait, so it takes a value or an error"
    :wrong_kind(id, :list) => "placeholder #{id} is a $list, so it takes add, end or an error"
    :wrong_count(id, count, additions) =>
      "its count is {count}, but list #{id} had {additions.with_noun("addition", "additions")}"
    :circular(ids) => "circular reference: " + ids.map(id => "#{id}").join(" -> ")
    :reused(id) => "placeholder #{id} already stands in another place"
    :too_deep => "the response is nested more than {max_stream_depth} levels deep"
  }
}

pub fn Assembly.new() -> Assembly {
  var slots = Map<Id, Slot>()
  slots[root_id] = Slot { kind: :value, parent: none, depth: 0 }
  Assembly { slots }
}

// The stream's rules: a chunk comes in order of time, suits a placeholder that's open, has the
// right count if any, isn't too deep, and has only new placeholders in it, each of them once.
pub spec fn Assembly.allows(self, chunk: Chunk) -> Bool {
  chunk.at >= @now
    and @slots.get(chunk.id) is some(slot)
    and not slot.is_settled()
    and chunk.event.suits(slot.kind)
    and chunk.event.agrees_with(slot.arrivals.size)
    and @has_room_for(chunk.event, slot.depth)
}

pub spec fn Assembly.has_room_for(self, event: Event, depth: Int) -> Bool {
  content = event.content() else return true
  content.fits_in(max_stream_depth - depth) and every id: Id {
    content.mention_count(id) <= if @slots.has(id) { 0 } else { 1 }
  }
}

pub fn Assembly.accept(edit self, take chunk: Chunk) {
  claim succeeds == (old self).allows(old chunk)
  claim if (old @slots).get(old chunk.id) is some(slot) and slot.is_settled() { fails }
  claim if fails { identical(self, old self) } else { @history == old @history + [old chunk] }

  // What has arrived stays as it is, and the chunk goes to its own placeholder.
  claim if succeeds {
    every id, slot in old @slots {
      @slots.has(id)
        and @slots[id].arrivals
          == if id == old chunk.id {
            slot.arrivals
              + [Arrival { position: old @chunk_count, at: old chunk.at, event: old chunk.event }]
          } else {
            slot.arrivals
          }
    }
  }

  if chunk.at < @now { fail Refusal.out_of_order(@now) }
  target = @slots.get(chunk.id) else fail Refusal.unknown(chunk.id)
  if target.is_settled() { fail Refusal.already_settled(chunk.id) }
  if not takes(target.kind, chunk.event) { fail Refusal.wrong_kind(chunk.id, target.kind) }
  if chunk.event is :end(some(count)) and count != target.arrivals.size {
    fail Refusal.wrong_count(chunk.id, count, target.arrivals.size)
  }

  put_all(edit @slots, @new_slots(chunk))
  @history = proof_only(@history + [chunk])
  @slots[chunk.id].arrivals.push(Arrival {
    position: @chunk_count,
    at: chunk.at,
    event: take chunk.event,
  })

  @chunk_count += 1
  @now = chunk.at
  proof step_keeps_record(old @slots, @slots, old @history, old chunk)
  proof step_keeps_root(old @slots, @slots, old @history, old chunk)
}

fn put_all(edit slots: Map<Id, Slot>, added: Map<Id, Slot>) {
  claim every id: Id {
    slots.get(id) == if added.has(id) { added.get(id) } else { (old slots).get(id) }
  }

  for id, slot in added { slots[id] = slot }
}

table takes(kind: Kind, event: Event) -> Bool {
  _      | :error(_)          => true
  :value | :value(_)          => true
  :list  | :add(_) or :end(_) => true
  _      | _                  => false
}

// Returns an empty slot for each placeholder in the chunk, all of which have to be new.
fn Assembly.new_slots(self, chunk: Chunk) -> Map<Id, Slot> {
  require @slots.has(chunk.id)
  claim succeeds == @has_room_for(chunk.event, @slots[chunk.id].depth)
  claim if succeeds {
    every id, slot in result {
      not @slots.has(id) and slot.arrivals.is_empty() and slot.depth > @slots[chunk.id].depth
    }
  }

  claim if succeeds {
    every id: Id {
      if chunk.event.has_placeholder(id) { result.has(id) }
    }
  }

  claim if succeeds {
    every id, slot in result {
      slot.parent == chunk.id and introduces(chunk.event, @slots[chunk.id].depth, id, slot)
    }
  }

  var slots = Map<Id, Slot>()
  content = match chunk.event {
    :value(carried) | :add(carried) => carried
    :end(_) | :error(_) => return slots
  }

  depth = @slots[chunk.id].depth
  if depth + content.levels() > max_stream_depth { fail Refusal.too_deep }

  mentions = content.mentions()
  for index, mention in mentions {
    invariant every id: Id {
      mentions[..index].count(done => done.id == id) == if slots.has(id) { 1 } else { 0 }
    }

    if @slots.has(mention.id) or slots.has(mention.id) {
      fail @second_mention(chunk.id, mention.id)
    }

    slots[mention.id] = Slot {
      kind: mention.kind,
      parent: chunk.id,
      depth: depth + mention.depth + 1,
    }
  }

  slots
}

// Says what's wrong with a chunk for `holder` that mentions a placeholder which is already in use.
fn Assembly.second_mention(self, holder: Id, mentioned: Id) -> Refusal {
  var chain: List<Id> = [mentioned], next: Id? = holder
  while next is some(id) {
    chain.push(id)
    if id == mentioned { return :circular(chain.reversed()) }
    next = @slots[id].parent
  }

  :reused(mentioned)
}

pub fn Assembly.open_count(self) -> Size {
  claim (result == 0) == every _, slot in @slots { slot.is_settled() }

  @slots.count((_, slot) => not slot.is_settled())
}

pub spec fn is_record_of(slots: Map<Id, Slot>, history: [Chunk]) -> Bool {
  (every position, past in history {
    slots.get(past.id) is some(holder) and holder.has_position(position)
  }) and every id, slot in slots { slot.records(history, id) }
}

// Whether the arrivals are just this placeholder's chunks, in order, each with its true position.
pub spec fn Slot.records(self, history: [Chunk], id: Id) -> Bool {
  own = chunks_for(history, id)
  @arrivals.size == own.size and every index, arrival in @arrivals {
    own[index] == Chunk { at: arrival.at, id, event: arrival.event }
      and history.get(arrival.position) == own[index]
      and arrival.event.suits(@kind)
  }
}

pub spec fn Slot.has_position(self, position: Int) -> Bool {
  any arrival in @arrivals { arrival.position == position }
}

pub spec fn is_rooted(slots: Map<Id, Slot>) -> Bool {
  slots.has(root_id) and every id, slot in slots { slot.is_attached(slots, id) }
}

// Whether this is the whole response's slot, or one of its parent's chunks introduced it.
pub spec fn Slot.is_attached(self, slots: Map<Id, Slot>, id: Id) -> Bool {
  parent_id = @parent else return id == root_id and @kind is :value and @depth == 0
  parent = slots.get(parent_id) else return false
  any arrival in parent.arrivals { introduces(arrival.event, parent.depth, id, self) }
}

// Whether the event, which is `depth` levels down, has the slot's placeholder where the slot says.
pub spec fn introduces(event: Event, depth: Int, id: Id, slot: Slot) -> Bool {
  event.content() is some(content)
    and content.has_placeholder_at(slot.kind, id, slot.depth - depth - 1)
}

// Whether a chunk for `outer` has the placeholder `inner` in it.
pub spec fn contains(slots: Map<Id, Slot>, outer: Id, inner: Id) -> Bool {
  slots.has(outer) and any arrival in slots[outer].arrivals { arrival.event.has_placeholder(inner) }
}

// Whether each of the placeholders contains the next.
pub spec fn is_chain(slots: Map<Id, Slot>, ids: [Id]) -> Bool {
  ids.size >= 2 and every index in 1..ids.size { contains(slots, ids[index - 1], ids[index]) }
}

pub proof fn no_placeholder_contains_itself(assembly: Assembly, ids: [Id]) {
  require is_chain(assembly.slots, ids)
  claim ids[0] != ids[ids.size - 1]

  chain_goes_deeper(assembly, ids)
}

proof fn chain_goes_deeper(assembly: Assembly, ids: [Id]) {
  require is_chain(assembly.slots, ids)
  claim assembly.slots.get(ids[0]) is some(first)
    and assembly.slots.get(ids[ids.size - 1]) is some(last)
    and first.depth < last.depth

  if ids.size > 2 { chain_goes_deeper(assembly, ids[..ids.size - 1]) }
}
