// One installment of a response. It's framed as one line of JSON.
import json
import ./exact_json
import ./fragment { Fragment, Id, Kind }
import ./json_refusals { not_null }

// Milliseconds since the request.
pub type Time = Int where it >= 0

// How many `add` chunks a list had. An end in an older stream doesn't say.
pub type Count = Int where it >= 0

pub type Event =
  | value(Fragment)  // settles a placeholder for a value
  | add(Fragment)    // adds an item to a list, and leaves it open
  | end(Count?)      // settles a list
  | error(Text)      // settles either kind

pub data Chunk { at: Time, id: Id, event: Event }

// The whole response is a placeholder too, which is open from the start.
pub const root_id = 0

// How deep a stream may nest, so that walking it can't overflow the stack. Each list, object,
// section and placeholder is a level.
pub const max_stream_depth = 5000

const max_line_depth = max_stream_depth + 1  // The frame is one more level.

pub fn parse(line: [u8]) -> Chunk {
  document = exact_json.parse(line, max_line_depth)
  root = document.root()
  root.deny_unknown_names(["at", "id", "value", "add", "end", "count", "error"])
  at = root.at("at").int(min: 0)
  id = root.at("id").int(min: 0)
  has_count = root.get("count") is not none
  if has_count and root.get("end") is none {
    fail root.at("count").error("is only allowed on a list's end")
  }

  if root.entries().count() != if has_count { 4 } else { 3 } {
    fail root.error("a chunk has exactly one of value, add, end and error")
  }

  Chunk { at, id, event: read_event(root) }
}

fn read_event(root: json.Node) -> Event {
  if root.get("value") is some(value) { return :value(fragment.read(value)) }
  if root.get("add") is some(item) { return :add(fragment.read(item)) }
  if root.get("error") is some(message) { return :error(message.text()) }
  if not root.at("end").bool() { fail root.at("end").error("must be true") }
  :end(root.get("count").map(count => not_null(count).int(min: 0)))
}

const byte_order_mark = "\u{feff}"

// The parser can't tell half a token from a wrong one. One of these continues any JSON that's cut
// off, even in a number, an escape or a keyword.
const token_endings = [" ", "1111", "n", "rue", "ue", "e", "alse", "lse", "se", "ull", "ll", "l"]

// Whether the line is the start of a JSON object, with nothing wrong but that the rest is missing.
pub fn is_torn(line: [u8]) -> Bool {
  if byte_order_mark.bytes.starts_with(line) { return true }
  start = line.strip_prefix(byte_order_mark) else line
  if not start.trim_start().starts_with("\{") { return false }

  whole_chars = start.trim_partial_char()
  if whole_chars.size < start.size { return ends_too_soon(concat([whole_chars, "\u{fffd}"])) }
  token_endings.any(ending => ends_too_soon(concat([start, ending])))
}

fn ends_too_soon(source: [u8]) -> Bool {
  _ = exact_json.parse(source, max_line_depth) catch e {
    return e is json.Error(problem) and problem.offset == source.size
  }

  false
}

pub data TooLong { id: Id }

// Returns the chunk's line, with its newline.
pub fn Chunk.line(self) -> Text {
  // No line is written that's too long to be read back.
  claim if succeeds { result.size - 1 <= json.max_size }

  var out = "\{\"at\":{@at},\"id\":{@id},"
  match @event {
    :value(value) => {
      out.add(`"value":`)
      value.write(edit out)
    }
    :add(item) => {
      out.add(`"add":`)
      item.write(edit out)
    }
    :end(none) => out.add(`"end":true`)
    :end(some(count)) => out.add("\"end\":true,\"count\":{count}")
    :error(message) => out.add(`"error":` + json.quote(message))
  }

  out.push('}')
  if out.size > json.max_size { fail TooLong { id: @id } }
  out + "\n"
}

pub fn Event.settles(self) -> Bool { self is not :add(_) }

pub spec fn Event.has_placeholder(self, id: Id) -> Bool {
  match self {
    :value(content) | :add(content) => content.has_placeholder(id)
    :end(_) | :error(_) => false
  }
}

pub spec fn Event.content(self) -> Fragment? {
  match self {
    :value(content) | :add(content) => content
    :end(_) | :error(_) => none
  }
}

pub spec fn Event.mention_count(self, id: Id) -> Int {
  claim result >= 0 and (result > 0) == @has_placeholder(id)

  if @content() is some(content) { content.mention_count(id) } else { 0 }
}

pub spec fn Event.suits(self, kind: Kind) -> Bool {
  if kind is :value { self is :value(_) | :error(_) } else { self is not :value(_) }
}

// Whether the event may follow this many additions to its placeholder.
pub spec fn Event.agrees_with(self, additions: Int) -> Bool {
  if self is :end(some(count)) { count == additions }
}

pub spec fn chunks_for(chunks: [Chunk], id: Id) -> [Chunk] { chunks.filter(next => next.id == id) }

pub spec fn is_in_time_order(chunks: [Chunk]) -> Bool { chunks.sorted((a, b) => a.at < b.at) }

// How many places the placeholder stands in, in all of the chunks.
pub spec fn mention_count(chunks: [Chunk], id: Id) -> Int {
  claim result >= 0 and (result > 0) == any next in chunks { next.event.has_placeholder(id) }

  chunks.sum(next => next.event.mention_count(id))
}
