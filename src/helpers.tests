import ./assembly { Assembly }
import ./chunk
import ./encoder
import ./exact_json
import ./plan { max_result_depth }
import ./timeline { Section }

// Returns the stream that `encode` would print.
pub fn encoded(result_json: Str, plan_json: Str) -> Text {
  original = exact_json.parse(result_json, max_result_depth)
  chunks = encoder.encode(original.root(), plan.read(plan_json, original.root()).plan)
  chunks.map(next => next.line()).join("")
}

pub fn assembled(lines: [Str]) -> Assembly {
  var received = Assembly()
  for line in lines { received.accept(chunk.parse(line)) }
  received
}

// How many parts the sections hold between them, which is what their memory follows.
pub fn parts_kept(sections: [Section]) -> Int {
  sections.sum(section => match section.status {
    :usable(_, parts) | :waiting(parts) => parts.size
    :never_usable => 0
  })
}
