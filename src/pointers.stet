// Finds which of a plan's pointers reach each part of a result. On a list, `*` is every item.
import ./place

// A tree of the pointers' steps, which are still escaped. `size` counts its branches.
pub type Pointers { top: Branch = Branch { id: 0 }, size: Size = 1 }

// `number` is the pointer that ends here.
type Branch { id: Size, number: Size? = none, below: Map<Text, Branch> = Map() }

pub fn Pointers.new() -> Pointers { Pointers {} }

pub fn Pointers.put(edit self, steps: [Str], number: Size) { @top.put(steps, number, edit @size) }

fn Branch.put(edit self, steps: [Str], number: Size, edit next_id: Size) {
  if steps.first() is some(step) {
    edit next = @below.get_or_insert(step, Branch { id: next_id })
    if next.id == next_id { next_id += 1 }
    next.put(steps[1..], number, edit next_id)
  } else {
    @number = number
  }
}

// The branches that lead to one part. Of any two, the first has an index at the first step where
// they differ, and the second has a star.
pub type Matches { branches: List<read Branch> }

pub fn Pointers.at_top(self) -> Matches { Matches { branches: [@top] } }

pub fn Matches.at_member(self, name: Str) -> Matches {
  from self

  @follow([place.pointer_step(name)])
}

pub fn Matches.at_item(self, index: Size) -> Matches { @follow(["{index}", "*"]) }

fn Matches.follow(self, steps: [Str]) -> Matches {
  from self

  var branches = List<read Branch>()
  for branch in @branches {
    for step in steps {
      if branch.below.get(step) is some(next) { branches.push(next) }
    }
  }

  Matches { branches }
}

pub fn Matches.is_empty(self) -> Bool { @branches.is_empty() }

pub fn Matches.go_deeper(self) -> Bool { @branches.any(branch => not branch.below.is_empty()) }

// Returns the numbers of the pointers that end at this part, with the one that wins first.
pub fn Matches.numbers(self) -> List<Size> { @branches.filter_map(branch => branch.number) }

// What each branch of one tree has led to, anywhere in a result.
pub type Findings { by_branch: List<Finding> }

data Finding { has_part: Bool = false, has_empty_list: Bool = false }

pub fn Findings.new(tree: Pointers) -> Findings {
  Findings { by_branch: List.filled(tree.size, Finding {}) }
}

pub fn Findings.note(edit self, matches: Matches, is_empty_list: Bool) {
  for branch in matches.branches {
    edit finding = @by_branch[branch.id]
    finding.has_part = true
    if is_empty_list { finding.has_empty_list = true }
  }
}

// Whether a pointer's first step to find nothing anywhere is a `*` or `0` that met an empty list.
pub fn Pointers.stops_at_empty_list(self, steps: [Str], found: Findings) -> Bool {
  @top.stops_at_empty_list(steps, found)
}

fn Branch.stops_at_empty_list(self, steps: [Str], found: Findings) -> Bool {
  step = steps.first() else return false
  next = @below.get(step) else panic("the pointer was put in the tree")
  if found.by_branch[next.id].has_part { return next.stops_at_empty_list(steps[1..], found) }
  step is "*" | "0" and found.by_branch[@id].has_empty_list
}
