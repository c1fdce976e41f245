// Parses JSON, and refuses what couldn't be written back with the same meaning.
import json
import ./place { Place }

// How a repeated member is named: as in /feed/1/title, or as in queries.auth, like a bad field.
pub type Naming = pointer | field

pub fn parse(source: [u8], max_depth: Int, naming: Naming = :pointer) -> json.Doc {
  document = json.parse_with(source, json.Options { max_depth }) catch e {
    if e.cause is not :duplicate_name { fail e }
    deny_broken_names(source)  // The parser takes different halves for the same name.
    lenient = json.parse_with(source, json.Options { max_depth, allow_duplicates: true })
    deny_repeats(lenient.root(), place.top(), naming)
    fail e
  }

  deny_broken_names(source)
  document
}

// The library's own message would cut a long pointer short.
pub fn message(problem: json.Error) -> Text {
  if problem.cause is not :duplicate_name { return problem.public_message() }
  "{json.quote(problem.path)}: {problem.reason}"
}

// The library would say that a null "is needed", even where it could have been left out.
pub fn not_null(node: json.Node) -> json.Node {
  if not node.has_value() { fail node.error("can't be null") }
  node
}

// The parser doesn't say which name is repeated, which is hard to find in a long text.
fn deny_repeats(node: json.Node, here: Frozen<Place>, naming: Naming) {
  if node.as_list() is some(items) {
    for index, item in items { deny_repeats(item, place.below(here, "{index}"), naming) }
  }

  members = node.as_object() else return
  var seen = Set<Text>()
  for member in members {
    inside = place.below(here, member.name)
    if seen.has(member.name) {
      var repeat = json.Error { ..member.value.error("is given twice"), cause: :duplicate_name }
      if naming is :pointer { repeat.path = inside.pointer() }
      fail repeat
    }

    seen.add(member.name)
    deny_repeats(member.value, inside, naming)
  }
}

// The parser keeps half a surrogate pair in a value, but changes it to U+FFFD in a name. `source`
// has to be valid JSON.
fn deny_broken_names(source: [u8]) {
  if not json.has_lone_surrogate(source) { return }

  var start = 0, is_quoted = false, is_escaped = false
  for index, byte in source {
    if is_escaped {
      is_escaped = false
    } else if is_quoted {
      is_escaped = byte == '\\'
      is_quoted = byte != '"'
    } else if byte == '"' {
      is_quoted = true
      start = index
    } else if byte == ':' and json.has_lone_surrogate(source[start..index]) {
      fail json.Error {
        path: "",
        reason: "a member's name has half a surrogate pair, at byte {start}",
      }
    }
  }
}

test "half a surrogate pair is kept in a value, and refused in a name" {
  kept = `{"a\":":"\ud83d:","b":1}`
  expect parse(kept, 9).json() == kept
  expect parse(`{"a\\":1, "\ud83d" :1}`, 9) fails json.Error { .. }
}

test "a name with half a surrogate pair is found by its byte, and isn't called a repeat" {
  _ = parse(each(`[{"\ud800":1}]`, `[{"\ud800":1,"\ud801":2}]`), 9) catch e {
    expect message(e) == "a member's name has half a surrogate pair, at byte 2"
    return
  }

  panic("it should have been refused")
}

expect parse(`{"a":1,"a":2}`, 9) fails json.Error { cause: :duplicate_name, .. }
expect parse("[[[1]]]", 2) fails json.Error { cause: :too_deep, .. }
