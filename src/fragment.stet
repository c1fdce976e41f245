// The JSON that a chunk carries, which may have placeholders and sections in it.
//
// Each of those is written as an object with one member, whose name begins with a dollar sign. If
// one of the result's own names begins with a dollar sign, it's sent with a second one.
import json

pub type Id = Int where it >= 0

// A placeholder stands for one later value, or for a list that arrives an item at a time.
pub table Kind | marker: Str {
  value        | "$wait"
  list         | "$list"
}

pub table Need | marker: Str {
  required     | "$section"
  optional     | "$optional"
}

// An object has one name for each of its children.
pub type Shape = list | object(names: List<Text>)

pub type Fragment =
  | scalar(Text)  // This is JSON text, so that a number keeps every digit.
  | group(Shape, List<Fragment>)
  | section(Need, Fragment)
  | placeholder(Kind, Id)

pub fn read(node: json.Node) -> Fragment {
  match node.value() {
    :list(items) => :group(:list, items.map(item => read(item)))
    :object(members) => read_object(members)
    else => :scalar(node.json())
  }
}

fn read_object(members: json.Members) -> Fragment {
  var names = List<Text>(), children = List<Fragment>()
  for member in members {
    if member.name.starts_with("$") and not member.name.starts_with("$$") {
      if members.count() > 1 { fail member.value.error("must be its object's only member") }
      return read_marker(member)
    }

    names.push(member.name.trim_prefix("$"))
    children.push(read(member.value))
  }

  :group(:object(names), children)
}

fn read_marker(member: json.Member) -> Fragment {
  for kind in Kind.all {
    if member.name == kind.marker { return :placeholder(kind, member.value.int(min: 0)) }
  }

  for need in Need.all {
    if member.name == need.marker { return :section(need, read(member.value)) }
  }

  fail member.value.error("isn't $wait, $list, $section or $optional")
}

pub fn Fragment.write(self, edit out: Text) {
  match self {
    :scalar(text) => out.add(text)
    :group(shape, children) =>
      shape.escaped().write(children, edit out, (child, edit text) => child.write(edit text))
    :section(need, inner) => {
      out.add("\{\"{need.marker}\":")
      inner.write(edit out)
      out.push('}')
    }
    :placeholder(kind, id) => out.add("\{\"{kind.marker}\":{id}\}")
  }
}

// Returns a member's name, or an item's index as text.
pub fn Shape.child_name(self, index: Size) -> Text {
  if self is :object(names) { names[index] } else { "{index}" }
}

fn Shape.escaped(self) -> Shape {
  :object(names) = self else return :list
  :object(names.map(name => if name.starts_with("$") { "${name}" } else { name }))
}

// Writes the brackets, names and commas around the children.
pub fn Shape.write<T>(self, children: [T], edit out: Text, write_child: fn(T, edit Text)) {
  out.push(if self is :list { '[' } else { '{' })
  for index, child in children {
    if index > 0 { out.push(',') }
    if self is :object(names) {
      json.quote_into(edit out, names[index])
      out.push(':')
    }

    write_child(child, edit out)
  }

  out.push(if self is :list { ']' } else { '}' })
}

// The JSON of a list or an object, given that of each child.
pub spec fn Shape.around(self, values: [List<u8>]) -> [u8] {
  if self is :list { "[" + @listed(values) + "]" } else { "\{" + @listed(values) + "}" }
}

pub spec fn Shape.listed(self, values: [List<u8>]) -> [u8] {
  value = values.last() else return []
  index = values.size - 1
  comma = if index > 0 { "," } else { "" }
  if self is :object(names) and names.get(index) is some(name) {
    @listed(values[..index]) + comma + json.quoted(name) + ":" + value
  } else {
    @listed(values[..index]) + comma + value
  }
}

// A placeholder in a fragment, which has `depth` levels around it.
pub data Mention { kind: Kind, id: Id, depth: Size }

pub fn Fragment.mentions(self) -> List<Mention> {
  var found = List<Mention>()
  @find_mentions(0, edit found)
  found
}

fn Fragment.find_mentions(self, depth: Size, edit found: List<Mention>) {
  claim every id: Id {
    found.any(mention => mention.id == id)
      == ((old found).any(mention => mention.id == id) or @has_placeholder(id))
  }

  claim every id: Id {
    found.count(mention => mention.id == id)
      == (old found).count(mention => mention.id == id) + @mention_count(id)
  }

  claim every mention in found {
    (old found).has(mention) or @has_placeholder_at(mention.kind, mention.id, mention.depth - depth)
  }

  match self {
    :scalar(_) => {}
    :group(_, children) => for index, child in children {
      invariant every id: Id {
        found.count(mention => mention.id == id)
          == (old found).count(mention => mention.id == id)
            + children[..index].sum(done => done.mention_count(id))
      }

      child.find_mentions(depth + 1, edit found)
    }
    :section(_, inner) => inner.find_mentions(depth + 1, edit found)
    :placeholder(kind, id) => found.push(Mention { kind, id, depth })
  }
}

pub spec fn Fragment.has_placeholder(self, id: Id) -> Bool {
  match self {
    :scalar(_) => false
    :group(_, children) => any child in children { child.has_placeholder(id) }
    :section(_, inner) => inner.has_placeholder(id)
    :placeholder(_, own_id) => own_id == id
  }
}

// How many places the placeholder stands in.
pub spec fn Fragment.mention_count(self, id: Id) -> Int {
  claim result >= 0 and (result > 0) == @has_placeholder(id)

  match self {
    :scalar(_) => 0
    :group(_, children) => children.sum(child => child.mention_count(id))
    :section(_, inner) => inner.mention_count(id)
    :placeholder(_, own_id) => if own_id == id { 1 } else { 0 }
  }
}

// Whether the placeholder stands somewhere with `depth` levels around it.
pub spec fn Fragment.has_placeholder_at(self, kind: Kind, id: Id, depth: Int) -> Bool {
  claim if result { depth >= 0 and @has_placeholder(id) }

  match self {
    :scalar(_) => false
    :group(_, children) => any child in children { child.has_placeholder_at(kind, id, depth - 1) }
    :section(_, inner) => inner.has_placeholder_at(kind, id, depth - 1)
    :placeholder(own_kind, own_id) => own_kind == kind and own_id == id and depth == 0
  }
}

// Each list, object, section and placeholder counts as a level.
pub fn Fragment.levels(self) -> Size {
  claim every room: Int { (result <= room) == @fits_in(room) }

  match self {
    :scalar(_) => 0
    :group(_, children) => {
      levels = children.map(child => child.levels())
      prove every index, child in children {
        every room: Int { (levels[index] <= room) == child.fits_in(room) }
      }

      1 + (levels.max() else 0)
    }
    :section(_, inner) => 1 + inner.levels()
    :placeholder(_, _) => 1
  }
}

// Whether the fragment has at most `room` levels.
pub spec fn Fragment.fits_in(self, room: Int) -> Bool {
  match self {
    :scalar(_) => room >= 0
    :group(_, children) => room >= 1 and every child in children { child.fits_in(room - 1) }
    :section(_, inner) => room >= 1 and inner.fits_in(room - 1)
    :placeholder(_, _) => room >= 1
  }
}
