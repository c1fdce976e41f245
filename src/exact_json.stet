// Parses JSON, and refuses what couldn't be written back with the same meaning: an object that
// repeats a name, and a name that has half a surrogate pair.
import json
import ./place { Place }

// Where a member is repeated, both as in /feed/1/title and as in feed[1].title.
pub data Repeat { pointer: Text, field: Text }

pub fn parse(source: [u8], max_depth: Int) -> json.Doc {
  document = json.parse_with(source, json.Options { max_depth }) catch e {
    if e.cause is not :duplicate_name { fail e }
    deny_broken_names(source)  // The parser takes different halves for the same name.
    fail locate_repeat(source, max_depth)
  }

  deny_broken_names(source)
  document
}

// The parser doesn't say which name is repeated, which is hard to find in a long text. So a text
// that it has refused is parsed again with its repeats left in, and searched.
fn locate_repeat(source: [u8], max_depth: Int) -> Repeat {
  lenient = json.parse_with(source, json.Options { max_depth, allow_duplicates: true })
  first_repeat(lenient.root(), place.top()) else panic("the parser found a repeat")
}

fn first_repeat(node: json.Node, here: Frozen<Place>) -> Repeat? {
  if node.as_list() is some(items) {
    for index, item in items {
      if first_repeat(item, place.below(here, "{index}")) is some(repeat) { return repeat }
    }
  }

  var seen = Set<Text>()
  for member in try node.as_object() {
    inside = place.below(here, member.name)
    if seen.has(member.name) {
      // Only an error gives the library's own path to a node.
      return Repeat { pointer: inside.pointer(), field: member.value.error("is repeated").path }
    }

    seen.add(member.name)
    if first_repeat(member.value, inside) is some(repeat) { return repeat }
  }

  none
}

// The parser keeps half a surrogate pair in a value, but changes it to U+FFFD in a name.
fn deny_broken_names(source: [u8]) {
  if not json.has_lone_surrogate(source) { return }
  start = first_broken_name(source) else return
  fail json.Error { path: "", reason: "a member's name has half a surrogate pair, at byte {start}" }
}

// Returns the byte where that name starts. The parsed names have lost the half, so this reads the
// text, which has to be valid JSON. There a name looks like any other string until a colon follows
// it. So at each colon outside a string, it looks back to the last string, which is a name.
fn first_broken_name(source: [u8]) -> Size? {
  var last_string: Size = 0, is_quoted = false, is_escaped = false
  for index, byte in source {
    if is_escaped {
      is_escaped = false
    } else if is_quoted {
      is_escaped = byte == '\\'
      is_quoted = byte != '"'
    } else if byte == '"' {
      is_quoted = true
      last_string = index
    } else if byte == ':' and json.has_lone_surrogate(source[last_string..index]) {
      return last_string
    }
  }

  none
}
