// The JSON that a chunk carries, which may have placeholders and sections in it.
//
// Each of those is written as an object with one member, whose name begins with a dollar sign. If
// one of the result's own names begins with a dollar sign, it's sent with a second one.
import json

pub type Id = Int where it >= 0

// A placeholder stands for one later value, or for a list that arrives an item at a time.
pub table Kind | marker: Str {
  value        | "$wait"
  list         | "$list"
}

pub table Need | marker: Str {
  required     | "$section"
  optional     | "$optional"
}

// An object has one name for each of its children.
pub type Shape = list | object(names: List<Text>)

pub type Fragment =
  | scalar(Text)  // This is JSON text, so that a number keeps every digit.
  | group(Shape, List<Fragment>)
  | section(Need, Fragment)
  | placeholder(Kind, Id)

pub fn read(node: json.Node) -> Fragment {
  match node.value() {
    :list(items) => :group(:list, items.map(item => read(item)))
    :object(members) => read_object(members)
    else => :scalar(node.json())
  }
}

fn read_object(members: json.Members) -> Fragment {
  var names = List<Text>(), children = List<Fragment>()
  for member in members {
    if member.name.starts_with("$") and not member.name.starts_with("$$") {
      if members.count() > 1 { fail member.value.error("must be its object's only member") }
      return read_marker(member)
    }

    names.push(member.name.trim_prefix("$"))
    children.push(read(member.value))
  }

  :group(:object(names), children)
}

fn read_marker(member: json.Member) -> Fragment {
  for kind in Kind.all {
    if member.name == kind.marker { return :placeholder(kind, member.value.int(min: 0)) }
  }

  for need in Need.all {
    if member.name == need.marker { return :section(need, read(member.value)) }
  }

  fail member.value.error("isn't $wait, $list, $section or $optional")
}

pub fn Fragment.write(self, edit out: Text) {
  match self {
    :scalar(text) => out.add(text)
    :group(shape, children) =>
      shape.escaped().write(children, edit out, (child, edit text) => child.write(edit text))
    :section(need, inner) => {
      out.add("\{\"{need.marker}\":")
      inner.write(edit out)
      out.push('}')
    }
    :placeholder(kind, id) => out.add("\{\"{kind.marker}\":{id}\}")
  }
}

fn Shape.escaped(self) -> Shape {
  :object(names) = self else return :list
  :object(names.map(name => if name.starts_with("$") { "${name}" } else { name }))
}

// Writes the brackets, names and commas around the children.
pub fn Shape.write<T>(self, children: [T], edit out: Text, write_child: fn(T, edit Text)) {
  out.push(if self is :list { '[' } else { '{' })
  for index, child in children {
    if index > 0 { out.push(',') }
    if self is :object(names) {
      json.quote_into(edit out, names[index])
      out.push(':')
    }

    write_child(child, edit out)
  }

  out.push(if self is :list { ']' } else { '}' })
}
