// A position in the response. Places share their ancestors, so making one is cheap at any depth.
pub type Place = top | below(parent: Frozen<Place>, name: Text)

pub fn top() -> Frozen<Place> { Frozen.of(Place.top) }

// `name` is a member's name, or an item's index.
pub fn below(parent: Frozen<Place>, name: Str) -> Frozen<Place> {
  Frozen.of(Place.below(parent, name))
}

// Returns the place as a JSON Pointer (RFC 6901), such as /feed/0/title.
pub fn Place.pointer(self) -> Text {
  var out = ""
  @write_pointer(edit out)
  out
}

// Every level adds to one buffer, so that the work is in proportion to the pointer's length.
fn Place.write_pointer(self, edit out: Text) {
  :below(parent, name) = self else return
  parent.write_pointer(edit out)
  out.push('/')
  out.add(pointer_step(name))
}

pub fn pointer_step(name: Str) -> Text { name.replace("~", "~0").replace("/", "~1") }

expect top().pointer() == ""
expect below(below(below(top(), "a/b"), "~1"), "").pointer() == "/a~1b/~01/"
