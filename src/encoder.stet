// Cuts a result into chunks, as its plan says.
import json
import ./chunk { Chunk, Event, Time, root_id }
import ./fragment { Fragment, Id, Need }
import ./plan { Plan }

type Encoder { chunks: List<Chunk> = [], last_id: Id = root_id }

// Returns the chunks in the order that they're sent.
pub fn encode(original: json.Node, timing: Plan) -> List<Chunk> {
  var encoder = Encoder {}
  shell = encoder.cut_part(Spot { node: original, plan: timing, depth: 0 }, 0)
  var chunks = take encoder.chunks
  chunks.insert(0, Chunk { at: 0, id: root_id, event: :value(shell) })

  // Each chunk is ahead of those for the placeholders in it, and the sort keeps that order in a
  // tie.
  chunks.sort_by_int(next => next.at)
  chunks
}

// A part of the result, with its share of the plan.
data Spot { node: json.Node, plan: read Plan, depth: Size }

fn Spot.child(self, name: Str, node: json.Node) -> Spot {
  Spot { node, plan: @plan.child(name), depth: @depth + 1 }
}

// The result's top-level parts are sections even if the plan doesn't mark them.
fn Spot.section(self) -> Need? {
  if @depth == 1 { @plan.entry.section else Need.required } else { @plan.entry.section }
}

// Returns what stands for the part in a chunk that's sent at `now`, and adds chunks for the rest.
fn Encoder.cut_part(edit self, spot: Spot, now: Time) -> Fragment {
  entry = spot.plan.entry
  is_here = entry.ready <= now and entry.error is none
  content = if is_here { @cut_content(spot, now) } else { @defer(spot, max(now, entry.ready)) }
  if spot.section() is some(need) { :section(need, content) } else { content }
}

fn Encoder.defer(edit self, spot: Spot, at: Time) -> Fragment {
  id = @new_id()
  position = @chunks.size
  event: Event = if spot.plan.entry.error is some(message) {
    :error(message)
  } else {
    :value(@cut_content(spot, at))
  }

  @chunks.insert(position, Chunk { at, id, event })
  :placeholder(:value, id)
}

fn Encoder.cut_content(edit self, spot: Spot, now: Time) -> Fragment {
  match spot.node.value() {
    :list(items) if spot.plan.entry.is_streamed => @stream_items(spot, items, now)
    :list(items) => {
      var children = List<Fragment>()
      for index, item in items { children.push(@cut_part(spot.child("{index}", item), now)) }
      :group(:list, children)
    }
    :object(members) => {
      var names = List<Text>(), children = List<Fragment>()
      for member in members {
        names.push(member.name)
        children.push(@cut_part(spot.child(member.name, member.value), now))
      }

      :group(:object(names), children)
    }
    else => :scalar(spot.node.json())
  }
}

fn Encoder.stream_items(edit self, spot: Spot, items: json.Items, now: Time) -> Fragment {
  id = @new_id()
  var at = now
  for index, node in items {
    item = spot.child("{index}", node)

    // An optional item mustn't hold up the list, so if it's late, it's added as a placeholder.
    if item.section() != :optional { at = max(at, item.plan.entry.ready) }
    position = @chunks.size
    content = @cut_part(item, at)
    @chunks.insert(position, Chunk { at, id, event: :add(content) })
  }

  @chunks.push(Chunk { at, id, event: :end })
  :placeholder(:list, id)
}

fn Encoder.new_id(edit self) -> Id {
  @last_id += 1
  @last_id
}
