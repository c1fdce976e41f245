// Words the refusals of JSON for which the library's own words would mislead.
import json

// The library would say that a null "is needed", even where it could have been left out.
pub fn not_null(node: json.Node) -> json.Node {
  if not node.has_value() { fail node.error("can't be null") }
  node
}

// `path` leads to a repeated member. The library would cut a long one short.
pub fn given_twice(path: Str) -> Text { "{json.quote(path)}: is given twice" }
