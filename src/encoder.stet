// Cuts a result into chunks, as its plan says.
part proofs/encoder

import json
import ./chunk { Chunk, Event, Time, chunks_for, mention_count, root_id }
import ./fragment { Fragment, Id, Kind, Need, Shape }
import ./plan { Plan }
import ./sending { are_parents_first, is_each_in_time_order }

type Encoder { chunks: List<Chunk> = [], last_id: Id = root_id }

// Returns the chunks in the order that they're sent.
pub fn encode(original: json.Node, timing: Plan) -> List<Chunk> {
  claim sending.is_in_order(result)

  var encoder = Encoder {}
  shell = encoder.cut_part(Spot { node: original, plan: timing, depth: 0 }, 0)
  spec rest = encoder.since(Encoder {})
  var chunks = take encoder.chunks
  chunks.insert(0, Chunk { at: 0, id: root_id, event: :value(shell) })
  spec made = no_chunks(root_id, root_id).then([chunks[0]], rest)
  proof placeholder_is_served(:value, root_id, 0)
  proof chunk_is_served(no_chunks(root_id, root_id), :value, 0, chunks[0], rest)
  prove made.chunks == chunks
  sending.sort(edit chunks)
  proof sorted_batch_is_in_order(made, chunks)
  chunks
}

// A part of the result, with its share of the plan.
data Spot { node: json.Node, plan: read Plan, depth: Size }

fn Spot.child(self, name: Str, node: json.Node) -> Spot {
  Spot { node, plan: @plan.child(name), depth: @depth + 1 }
}

// The result's top-level parts are sections even if the plan doesn't mark them.
fn Spot.section(self) -> Need? {
  if @depth == 1 { @plan.entry.section else Need.required } else { @plan.entry.section }
}

// Returns what stands for the part in a chunk that's sent at `now`, and adds chunks for the rest.
fn Encoder.cut_part(edit self, spot: Spot, now: Time) -> Fragment {
  claim @has_served(old self, result, now)

  entry = spot.plan.entry
  is_here = entry.ready <= now and entry.error is none
  content = if is_here { @cut_content(spot, now) } else { @defer(spot, max(now, entry.ready)) }
  if spot.section() is some(need) { :section(need, content) } else { content }
}

fn Encoder.defer(edit self, spot: Spot, at: Time) -> Fragment {
  claim @has_served(old self, result, at)

  id = @new_id()
  position = @chunks.size
  spec before = self
  event: Event = if spot.plan.entry.error is some(message) {
    :error(message)
  } else {
    :value(@cut_content(spot, at))
  }

  proof placeholder_is_served(:value, id, at)
  proof chunk_is_served(no_chunks(id, id), :value, at, Chunk { at, id, event }, @since(before))
  spec whole = no_chunks(id, id).then([Chunk { at, id, event }], @since(before))
  @chunks.insert(position, Chunk { at, id, event })
  prove @since(old self) == whole
  :placeholder(:value, id)
}

fn Encoder.cut_content(edit self, spot: Spot, now: Time) -> Fragment {
  claim @has_served(old self, result, now)

  match spot.node.value() {
    :list(items) if spot.plan.entry.is_streamed => @stream_items(spot, items, now)
    :list(items) => {
      var children = List<Fragment>()
      for index, item in items {
        invariant @has_served(old self, :group(:list, children), now)

        spec before = self
        children.push(@cut_part(spot.child("{index}", item), now))
        proof child_is_added(old self, before, self, children, now)
      }

      :group(:list, children)
    }
    :object(members) => {
      var names = List<Text>(), children = List<Fragment>()
      for member in members {
        invariant @has_served(old self, :group(:list, children), now)

        spec before = self
        names.push(member.name)
        children.push(@cut_part(spot.child(member.name, member.value), now))
        proof child_is_added(old self, before, self, children, now)
      }

      :group(:object(names), children)
    }
    else => :scalar(spot.node.json())
  }
}

fn Encoder.stream_items(edit self, spot: Spot, items: json.Items, now: Time) -> Fragment {
  claim @has_served(old self, result, now)

  id = @new_id()
  var at = now
  for index, node in items {
    invariant @has_served(old self, :placeholder(:list, id), now) and now <= at
    invariant every own in chunks_for(@since(old self).chunks, id) { own.at <= at }

    spec before = self
    item = spot.child("{index}", node)

    // An optional item mustn't hold up the list, so if it's late, it's added as a placeholder.
    if item.section() != :optional { at = max(at, item.plan.entry.ready) }
    position = @chunks.size
    content = @cut_part(item, at)
    spec inside = @since(before)
    @chunks.insert(position, Chunk { at, id, event: :add(content) })
    proof chunk_is_served(before.since(old self), :list, now, @chunks[position], inside)
    prove @since(old self) == before.since(old self).then([@chunks[position]], inside)
  }

  spec done = @since(old self)
  @chunks.push(Chunk { at, id, event: :end })
  proof nothing_to_serve(:end, @last_id, at)
  proof chunk_is_served(done, :list, now, Chunk { at, id, event: :end }, @since(self))
  prove @since(old self) == done.then([Chunk { at, id, event: :end }], @since(self))
  :placeholder(:list, id)
}

fn Encoder.new_id(edit self) -> Id {
  @last_id += 1
  @last_id
}
