// Cuts a result into chunks, as its plan says.
part proofs/encoder

import json
import ./chunk { Chunk, Event, Time, chunks_for, mention_count, root_id }
import ./fragment { Fragment, Id, Kind, Need, Shape }
import ./outline { Content, Outline, added_by, is_content_sent, is_deferred, is_item_sent, is_sent }
import ./plan { Plan, max_result_depth }
import ./sending { are_parents_first, is_each_in_time_order }
import ./timing { TimedEntry }

type Encoder { chunks: List<Chunk> = [], last_id: Id = root_id }

// Returns the chunks in the order that they're sent.
pub fn encode(original: json.Node, plan: Plan) -> List<Chunk> {
  proved require is_result(original)
  claim sending.is_in_order(result)
  claim planned(original, plan).is_sent_in(result)

  var encoder = Encoder {}
  shell = encoder.cut_part(Spot { node: original, plan, depth: 0 }, 0)
  spec rest = encoder.since(Encoder {})
  var chunks = take encoder.chunks
  chunks.insert(0, Chunk { at: 0, id: root_id, event: :value(shell) })
  spec made = no_chunks(root_id, root_id).then([chunks[0]], rest)
  proof chunk_is_served(no_chunks(root_id, root_id), :value, 0, chunks[0], rest)
  sending.sort(edit chunks)
  proof sorted_batch_is_in_order(made, chunks)
  chunks
}

// Whether the value was parsed within the limit on a result's depth.
pub spec fn is_result(original: json.Node) -> Bool {
  original.is_in_fully_parsed_doc() and 0 <= original.depth_left() <= max_result_depth
}

// A part of the result, with its share of the plan.
data Spot { node: json.Node, plan: read Plan, depth: Size }

fn Spot.child(self, name: Str, node: json.Node) -> Spot {
  Spot { node, plan: @plan.child(name), depth: @depth + 1 }
}

// The result's top-level parts are sections even if the plan doesn't mark them.
fn Spot.section(self) -> Need? {
  if @depth == 1 { @plan.entry.section else Need.required } else { @plan.entry.section }
}

// The result as a tree, with the plan's entry for each part.
pub spec fn planned(original: json.Node, plan: Plan) -> Outline {
  Spot { node: original, plan, depth: 0 }.outline(original.depth_left())
}

// `room` is how many more levels the parser allowed.
spec fn Spot.outline(self, room: Int) -> Outline {
  decreases (room, 1)
  claim room < 0 or result.fits_in(room)

  content: Content = match @node.value() {
    :list(_) => :group(:list, @children(room))
    :object(members) =>
      :group(:object(member_list(members).map(member => Text(member.name))), @children(room))
    else => :scalar(@node.json())
  }

  Outline { entry: TimedEntry { ..@plan.entry, section: @section() }, content }
}

spec fn Spot.children(self, room: Int) -> [Outline] {
  decreases (room, 0)
  claim every child in result { child.fits_in(room - 1) }

  if room <= 0 { return [] }
  match @node.value() {
    :list(items) => range_list(0, items.remaining_offsets().size)
      .map(index => @child("{index}", items.nth(index)).outline(room - 1))
    :object(members) =>
      member_list(members).map(member => @child(member.name, member.value).outline(room - 1))
    else => []
  }
}

spec fn member_list(members: json.Members) -> [json.Member] {
  range_list(0, members.remaining_offsets().size).map(index => members.nth(index))
}

spec fn Spot.part(self) -> Outline { @outline(@node.depth_left()) }

// Returns what stands for the part in a chunk that's sent at `now`, and adds chunks for the rest.
fn Encoder.cut_part(edit self, spot: Spot, now: Time) -> Fragment {
  proved require spot.node.is_in_fully_parsed_doc()
  claim every sent: List<Chunk> {
    if @since(old self).is_in(sent) { is_sent(spot.part(), result, now, sent) }
  }

  claim @has_served(old self, result, now)

  entry = spot.plan.entry
  is_here = entry.ready <= now and entry.error is none
  content = if is_here { @cut_content(spot, now) } else { @defer(spot, max(now, entry.ready)) }
  if spot.section() is some(need) { :section(need, content) } else { content }
}

fn Encoder.defer(edit self, spot: Spot, at: Time) -> Fragment {
  proved require spot.node.is_in_fully_parsed_doc()
  claim every sent: List<Chunk> {
    if @since(old self).is_in(sent) { is_deferred(spot.part(), result, at, sent) }
  }

  claim @has_served(old self, result, at)

  id = @new_id()
  position = @chunks.size
  spec before = self
  event: Event = if spot.plan.entry.error is some(message) {
    :error(message)
  } else {
    :value(@cut_content(spot, at))
  }

  proof chunk_is_served(no_chunks(id, id), :value, at, Chunk { at, id, event }, @since(before))
  @chunks.insert(position, Chunk { at, id, event })
  :placeholder(:value, id)
}

fn Encoder.cut_content(edit self, spot: Spot, now: Time) -> Fragment {
  proved require spot.node.is_in_fully_parsed_doc()
  claim @has_cut_content(old self, spot.part(), result, now)

  match spot.node.value() {
    :list(items) if spot.plan.entry.is_streamed => @stream_items(spot, items, now)
    :list(items) => @cut_items(spot, items, now)
    :object(members) => @cut_members(spot, members, now)
    else => :scalar(spot.node.json())
  }
}

fn Encoder.cut_items(edit self, spot: Spot, items: json.Items, now: Time) -> Fragment {
  proved require spot.node.is_in_fully_parsed_doc()
  proved require not spot.plan.entry.is_streamed and identical(spot.node.value(), :list(items))
  claim @has_cut_content(old self, spot.part(), result, now)

  spec parts = spot.children(spot.node.depth_left())
  var children = List<Fragment>()
  for index, item in items {
    invariant is_rest_of_items(_rest, items, index) and children.size == index
    invariant every sent: List<Chunk> {
      if @since(old self).is_in(sent) { are_sent(parts, children, now, sent) }
    }

    invariant @has_served(old self, :group(:list, children), now)

    spec before = self
    children.push(@cut_part(spot.child("{index}", item), now))
    prove identical(item, items.nth(index))
    prove parts[index] == spot.child("{index}", item).part()
    proof child_is_added(old self, before, self, children, now)
  }

  :group(:list, children)
}

fn Encoder.cut_members(edit self, spot: Spot, members: json.Members, now: Time) -> Fragment {
  proved require spot.node.is_in_fully_parsed_doc()
  proved require identical(spot.node.value(), :object(members))
  claim @has_cut_content(old self, spot.part(), result, now)

  spec parts = spot.children(spot.node.depth_left())
  var names = List<Text>(), children = List<Fragment>()
  var rest = members
  while next_member(edit rest) is some(member) {
    invariant is_rest_of_members(rest, members, children.size)
    invariant names == member_list(members)[..children.size].map(done => Text(done.name))
    invariant every sent: List<Chunk> {
      if @since(old self).is_in(sent) { are_sent(parts, children, now, sent) }
    }

    invariant @has_served(old self, :group(:list, children), now)

    spec before = self
    spec index = children.size
    names.push(member.name)
    children.push(@cut_part(spot.child(member.name, member.value), now))
    prove identical(member, members.nth(index))
    prove parts[index] == spot.child(member.name, member.value).part()
    proof child_is_added(old self, before, self, children, now)
  }

  :group(:object(names), children)
}

// This is a function of its own because its claims are slow to prove inside a loop.
fn next_member(edit rest: json.Members) -> json.Member? {
  proved require rest.is_parsed()
  claim if result is some(member) {
    identical(member, (old rest).nth(0)) and is_rest_of_members(rest, old rest, 1)
  } else {
    (old rest).remaining_offsets().is_empty()
  }

  rest.next()
}

fn Encoder.stream_items(edit self, spot: Spot, items: json.Items, now: Time) -> Fragment {
  proved require spot.node.is_in_fully_parsed_doc()
  proved require spot.plan.entry.is_streamed and identical(spot.node.value(), :list(items))
  claim @has_cut_content(old self, spot.part(), result, now)

  id = @new_id()
  var at = now, count = 0
  spec parts = spot.children(spot.node.depth_left())
  for index, node in items {
    spec own = chunks_for(@since(old self).chunks, id)

    invariant is_rest_of_items(_rest, items, index)
      and own.size == index
      and count == index
      and at == added_by(parts, index, now)
    invariant every sent: List<Chunk> {
      if @since(old self).agrees_from(id + 1, sent) { are_added(parts, own, now, sent) }
    }

    invariant @has_served(old self, :placeholder(:list, id), now) and now <= at
    invariant every addition in own { addition.at <= at }

    spec before = self
    item = spot.child("{index}", node)

    // An optional item mustn't hold up the list, so if it's late, it's added as a placeholder.
    if item.section() != :optional { at = max(at, item.plan.entry.ready) }
    position = @chunks.size
    content = @cut_part(item, at)
    spec inside = @since(before)
    @chunks.insert(position, Chunk { at, id, event: :add(content) })
    count += 1
    proof chunk_is_served(before.since(old self), :list, now, @chunks[position], inside)
    prove @since(old self) == before.since(old self).then([@chunks[position]], inside)
    prove identical(node, items.nth(index))
    prove parts[index] == item.part()
  }

  spec done = @since(old self)
  @chunks.push(Chunk { at, id, event: :end(count) })
  spec end = @chunks[@chunks.size - 1]
  proof nothing_to_serve(end.event, @last_id, at)
  proof chunk_is_served(done, :list, now, end, @since(self))
  prove @since(old self) == done.then([end], @since(self))
  :placeholder(:list, id)
}

fn Encoder.new_id(edit self) -> Id {
  @last_id += 1
  @last_id
}
