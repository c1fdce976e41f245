// Finds which of a plan's pointers reach each part of a result. On a list, `*` is every item.
part strays

import json
import ./place

// A tree of the pointers' steps, which are still escaped. `size` counts its branches.
pub type Pointers { top: Branch = Branch { id: 0 }, size: Size = 1 }

type Branch {
  id: Size,
  first_through: Size = 0,  // the first pointer that was put in with this step
  number: Size? = none,     // the pointer that ends here
  below: Map<Text, Branch> = Map(),
}

pub fn Pointers.new() -> Pointers { Pointers {} }

pub fn Pointers.put(edit self, steps: [Str], number: Size) { @top.put(steps, number, edit @size) }

fn Branch.put(edit self, steps: [Str], number: Size, edit next_id: Size) {
  if steps.first() is some(step) {
    edit next = @below.get_or_insert(step, Branch { id: next_id, first_through: number })
    if next.id == next_id { next_id += 1 }
    next.put(steps[1..], number, edit next_id)
  } else {
    @number = number
  }
}

// The branches that lead to one part. Of any two, the first has an index at the first step where
// they differ, and the second has a star.
pub type Matches { branches: List<read Branch> }

pub fn Pointers.at_top(self) -> Matches { Matches { branches: [@top] } }

pub fn Matches.at_member(self, name: Str) -> Matches {
  from self

  @follow([place.pointer_step(name)])
}

pub fn Matches.at_item(self, index: Size) -> Matches { @follow(["{index}", "*"]) }

fn Matches.follow(self, steps: [Str]) -> Matches {
  from self

  var branches = List<read Branch>()
  for branch in @branches {
    for step in steps {
      if branch.below.get(step) is some(next) { branches.push(next) }
    }
  }

  Matches { branches }
}

pub fn Matches.is_empty(self) -> Bool { @branches.is_empty() }

// Visits the items or members of `node` that a pointer leads to, each with its own matches.
pub fn Matches.each_child<E>(self, node: json.Node, visit: fn(Str, json.Node, Matches) fails E) {
  if @branches.all(branch => branch.below.is_empty()) { return }
  match node.value() {
    :list(items) => for index, item in items {
      inner = @at_item(index)
      if not inner.is_empty() { visit("{index}", item, inner) }
    }
    :object(members) => for member in members {
      inner = @at_member(member.name)
      if not inner.is_empty() { visit(member.name, member.value, inner) }
    }
    else => {}
  }
}

// Returns the numbers of the pointers that end at this part, with the one that wins first.
pub fn Matches.numbers(self) -> List<Size> { @branches.filter_map(branch => branch.number) }
