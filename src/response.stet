// The chunks that have arrived, joined into one tree that remembers when each part came.
import json
import ./assembly { Assembly }
import ./chunk { Time, root_id }
import ./fragment { Fragment, Id, Kind, Need, Shape }
import ./place { Place }

// Something that a later chunk brings. Its kind is :value for a value or one item of a list, and
// :list for whatever remains of a list.
pub data Source { id: Id, kind: Kind, place: Frozen<Place> }

// `position` orders failures, even those that came at the same time.
pub data Failure { source: Source, position: Size, at: Time, message: Text }

pub type Part =
  | scalar(Text)
  | group(Shape, List<Part>)
  | section(Need, Frozen<Place>, Part)
  | arrived(Source, Time, Part)
  // The items have arrived. Unless the list has ended, one more child is missing or has failed.
  | streamed(Source, ended: Time?, List<Part>)
  | missing(Source)
  | failed(Failure)

pub fn join(received: Assembly) -> Part { join_placeholder(received, root_id, place.top()) }

fn join_fragment(received: Assembly, content: Fragment, here: Frozen<Place>) -> Part {
  match content {
    :scalar(text) => :scalar(text)
    :group(shape, children) => :group(shape, List.filled_by(children.size, index => {
      join_fragment(received, children[index], place.below(here, shape.child_name(index)))
    }))
    :section(need, inner) => :section(need, here, join_fragment(received, inner, here))
    :placeholder(_, id) => join_placeholder(received, id, here)
  }
}

fn join_placeholder(received: Assembly, id: Id, here: Frozen<Place>) -> Part {
  slot = received.slots[id]
  source = Source { id, kind: slot.kind, place: here }
  var items = List<Part>(), rest = Part.missing(source)
  for arrival in slot.arrivals {
    at = arrival.at
    match arrival.event {
      :value(content) => return :arrived(source, at, join_fragment(received, content, here))
      :add(content) => {
        item = Source { id, kind: :value, place: place.below(here, "{items.size}") }
        items.push(:arrived(item, at, join_fragment(received, content, item.place)))
      }
      :end => return :streamed(source, at, items)
      :error(message) => rest = :failed(Failure { source, position: arrival.position, at, message })
    }
  }

  if slot.kind is :value { rest } else { :streamed(source, none, items + [rest]) }
}

// Returns the part as JSON, with a marker for whatever is missing or has failed.
pub fn Part.json(self) -> Text {
  var out = ""
  @write(edit out)
  out
}

fn Part.write(self, edit out: Text) {
  match self {
    :scalar(text) => out.add(text)
    :group(shape, children) => shape.write(children, edit out, Part.write)
    :streamed(_, _, children) => Shape.list.write(children, edit out, Part.write)
    :section(_, _, inner) | :arrived(_, _, inner) => inner.write(edit out)
    :missing(source) => {
      marker = if source.kind is :value { "$wait" } else { "$more" }
      out.add(json.object().put(marker, source.id).finish())
    }
    :failed(failure) => {
      pointer = failure.source.place.pointer()
      out.add(json.object().put("$error", failure.message).put("part", pointer).finish())
    }
  }
}
