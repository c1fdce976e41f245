// The chunks that have arrived, joined into one tree that remembers when each part came.
part proofs/response

import json
import ./assembly { Assembly, Slot }
import ./chunk { Chunk, Time, root_id }
import ./fragment { Fragment, Id, Kind, Need, Shape }
import ./place { Place }

// Something that a later chunk brings. Its kind is :value for a value or one item of a list, and
// :list for whatever remains of a list.
pub data Source { id: Id, kind: Kind, place: Frozen<Place> }

// `position` orders failures, even those that came at the same time.
pub data Failure { source: Source, position: Size, at: Time, message: Text }

pub type Part =
  | scalar(Text)
  | group(Shape, List<Part>)
  | section(Need, Frozen<Place>, Part)
  | arrived(Source, Time, Part)
  // The items have arrived. Unless the list has ended, one more child is missing or has failed.
  | streamed(Source, ended: Time?, List<Part>)
  | missing(Source)
  | failed(Failure)

pub fn join(received: Assembly) -> Part {
  claim is_whole(received, result)

  join_placeholder(received, root_id, place.top())
}

fn join_fragment(received: Assembly, content: Fragment, here: Frozen<Place>) -> Part {
  claim is_joined(received, result, content, here)

  match content {
    :scalar(text) => :scalar(text)
    :group(shape, children) => :group(shape, List.filled_by(children.size, index => {
      join_fragment(received, children[index], place.below(here, shape.child_name(index)))
    }))
    :section(need, inner) => :section(need, here, join_fragment(received, inner, here))
    :placeholder(_, id) => join_placeholder(received, id, here)
  }
}

fn join_placeholder(received: Assembly, id: Id, here: Frozen<Place>) -> Part {
  claim is_joined_slot(received, result, id, here)

  slot = received.slots[id]
  source = Source { id, kind: slot.kind, place: here }
  var items = List<Part>(), rest = Part.missing(source)
  for index, arrival in slot.arrivals {
    invariant every done, part in items { is_joined_item(received, part, source, done) }
    invariant if rest is :missing(_) {
      rest == :missing(source) and items.size == index
    } else {
      is_rest(rest, slot, items.size, source) and items.size == index - 1
    }

    at = arrival.at
    match arrival.event {
      :value(content) => return :arrived(source, at, join_fragment(received, content, here))
      :add(content) => {
        item = Source { id, kind: :value, place: place.below(here, "{items.size}") }
        items.push(:arrived(item, at, join_fragment(received, content, item.place)))
      }
      :end(_) => return :streamed(source, at, items)
      :error(message) => rest = :failed(Failure { source, position: arrival.position, at, message })
    }
  }

  if slot.kind is :value { rest } else { :streamed(source, none, items + [rest]) }
}

// Returns the part as JSON, with a marker for whatever is missing or has failed.
pub fn Part.json(self) -> Text {
  claim result == @text()

  var out = ""
  @write(edit out)
  out
}

fn Part.write(self, edit out: Text) {
  claim out == old out + @text()

  match self {
    :scalar(text) => out.add(text)
    :group(shape, children) => shape.write(children, edit out, Part.write)
    :streamed(_, _, children) => Shape.list.write(children, edit out, Part.write)
    :section(_, _, inner) | :arrived(_, _, inner) => inner.write(edit out)
    :missing(source) => out.add(source.marker())
    :failed(failure) => out.add(failure.marker())
  }
}

fn Source.marker(self) -> Text {
  json.object().put(if @kind is :value { "$wait" } else { "$more" }, @id).finish()
}

fn Failure.marker(self) -> Text {
  json.object().put("$error", @message).put("part", @source.place.pointer()).finish()
}

// The part's JSON, with a marker in place of each thing that's missing or has failed.
pub spec fn Part.text(self) -> [u8] {
  match self {
    :scalar(text) => text.bytes
    :missing(source) => source.marker().bytes
    :failed(failure) => failure.marker().bytes
    :section(_, _, inner) | :arrived(_, _, inner) => inner.text()
    :group(shape, children) => shape.around(children.map(child => child.text()))
    :streamed(_, _, children) => Shape.list.around(children.map(child => child.text()))
  }
}

pub spec fn is_whole(received: Assembly, part: Part) -> Bool {
  is_joined_slot(received, part, root_id, place.top())
}

// Whether the part is the fragment, with what has arrived in place of each placeholder.
pub spec fn is_joined(
  received: Assembly,
  part: Part,
  content: Fragment,
  here: Frozen<Place>,
) -> Bool {
  match content {
    :scalar(text) => part == :scalar(text)
    :group(shape, children) => {
      :group(own_shape, parts) = part else return false
      own_shape == shape and parts.size == children.size and every index, inner in parts {
        is_joined(received, inner, children[index], place.below(here, shape.child_name(index)))
      }
    }
    :section(need, inside) => {
      :section(own_need, own_place, inner) = part else return false
      own_need == need and own_place == here and is_joined(received, inner, inside, here)
    }
    :placeholder(_, id) => is_joined_slot(received, part, id, here)
  }
}

// Whether the part is all that has arrived for the placeholder, with the time of each chunk.
pub spec fn is_joined_slot(received: Assembly, part: Part, id: Id, here: Frozen<Place>) -> Bool {
  slot = received.slots.get(id) else return false
  source = Source { id, kind: slot.kind, place: here }
  match part {
    :arrived(own, at, inner) => {
      [only] = slot.arrivals else return false
      :value(content) = only.event else return false
      own == source and at == only.at and is_joined(received, inner, content, here)
    }
    :streamed(own, ended, children) => {
      count = if ended is none { children.size - 1 } else { children.size }
      own == source
        and slot.kind is :list
        and 0 <= count <= slot.arrivals.size
        and (every index in 0..count { is_joined_item(received, children[index], source, index) })
        and if ended is some(at) {
          slot.arrivals[count..] is [last] and last.event is :end(_) and last.at == at
        } else {
          is_rest(children[count], slot, count, source)
        }
    }
    else => slot.kind is :value and is_rest(part, slot, 0, source)
  }
}

pub spec fn is_joined_item(received: Assembly, part: Part, list: Source, index: Int) -> Bool {
  slot = received.slots.get(list.id) else return false
  arrival = slot.arrivals.get(index) else return false
  :add(content) = arrival.event else return false
  :arrived(item, at, inner) = part else return false
  item == Source { id: list.id, kind: :value, place: place.below(list.place, "{index}") }
    and at == arrival.at
    and is_joined(received, inner, content, item.place)
}

// Whether the part stands for what follows the slot's first `count` arrivals: nothing, or an error.
pub spec fn is_rest(part: Part, slot: Slot, count: Int, source: Source) -> Bool {
  if slot.arrivals.size == count { return part == :missing(source) }
  last = slot.arrivals.last() else return false
  :error(message) = last.event else return false
  slot.arrivals.size == count + 1
    and part == :failed(Failure { source, position: last.position, at: last.at, message })
}

// Whether the part has a trace of the chunk: its time, and for an error its message and position.
pub spec fn Part.shows(self, sent: Chunk, position: Int) -> Bool {
  match self {
    :scalar(_) | :missing(_) => false
    :failed(failure) => failure.position == position and failure.chunk() == sent
    :section(_, _, inner) => inner.shows(sent, position)
    :group(_, children) => any child in children { child.shows(sent, position) }
    :arrived(source, at, inner) => (source.id == sent.id
        and at == sent.at
        and sent.event is :value(_) | :add(_))
      or inner.shows(sent, position)
    :streamed(source, ended, children) => (source.id == sent.id
        and ended == sent.at
        and sent.event is :end(_))
      or any child in children { child.shows(sent, position) }
  }
}

pub spec fn Failure.chunk(self) -> Chunk {
  Chunk { at: @at, id: @source.id, event: :error(@message) }
}

// Every chunk that was accepted is in the joined response.
pub proof fn no_chunk_is_lost(received: Assembly, whole: Part, position: Int) {
  require is_whole(received, whole), 0 <= position < received.history.size
  claim whole.shows(received.history[position], position)

  own_slot_shows(received, position)
  root_shows(received, received.history[position].id, received.history[position], position)
}

// Every failure in the joined response is the chunk that came at its position.
pub proof fn no_failure_is_invented(received: Assembly, whole: Part, failure: Failure) {
  require is_whole(received, whole), whole.shows(failure.chunk(), failure.position)
  claim received.history.get(failure.position) == failure.chunk()

  failure_was_sent(received, whole, :placeholder(:value, root_id), place.top(), failure)
}
