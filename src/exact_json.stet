// Parses JSON, and refuses what couldn't be written back with the same meaning.
import json

pub fn parse(source: [u8], max_depth: Int) -> json.Doc {
  document = json.parse_with(source, json.Options { max_depth })
  if json.has_lone_surrogate(source) and has_broken_name(source) {
    fail document.root().error("a member's name has half a surrogate pair")
  }

  document
}

// The parser keeps half a surrogate pair in a value, but changes it to U+FFFD in a name. `source`
// has to be valid JSON.
fn has_broken_name(source: [u8]) -> Bool {
  var start = 0, is_quoted = false, is_escaped = false
  for index, byte in source {
    if is_escaped {
      is_escaped = false
    } else if is_quoted {
      is_escaped = byte == '\\'
      is_quoted = byte != '"'
    } else if byte == '"' {
      is_quoted = true
      start = index
    } else if byte == ':' and json.has_lone_surrogate(source[start..index]) {
      return true
    }
  }

  false
}

test "half a surrogate pair is kept in a value, and refused in a name" {
  kept = `{"a\":":"\ud83d:","b":1}`
  expect parse(kept, 9).json() == kept
  expect parse(`{"a\\":1, "\ud83d" :1}`, 9) fails json.Error { .. }
}

expect parse(`{"a":1,"a":2}`, 9) fails json.Error { cause: :duplicate_name, .. }
expect parse("[[[1]]]", 2) fails json.Error { cause: :too_deep, .. }
