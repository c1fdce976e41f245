import ./assembly { Assembly }
import ./chunk

pub fn assembled(lines: [Str]) -> Assembly {
  var received = Assembly()
  for line in lines { received.accept(chunk.parse(line)) }
  received
}
