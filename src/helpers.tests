import ./assembly { Assembly }
import ./chunk
import ./timeline { Section }

pub fn assembled(lines: [Str]) -> Assembly {
  var received = Assembly()
  for line in lines { received.accept(chunk.parse(line)) }
  received
}

// How many parts the sections hold between them, which is what their memory follows.
pub fn parts_kept(sections: [Section]) -> Int {
  sections.sum(section => match section.status {
    :usable(_, parts) | :waiting(parts) => parts.size
    :never_usable => 0
  })
}
