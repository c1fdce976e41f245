// Finds which of a plan's pointers reach each part of a result. On a list, `*` is every item.
import ./place

// A tree of the pointers' steps, which are still escaped. `number` is the pointer that ends here.
pub type Pointers { number: Size? = none, below: Map<Text, Pointers> = Map() }

pub fn Pointers.new() -> Pointers { Pointers {} }

pub fn Pointers.put(edit self, steps: [Str], number: Size) {
  if steps.first() is some(step) {
    @below.get_or_insert(step, Pointers {}).put(steps[1..], number)
  } else {
    @number = number
  }
}

// The branches that lead to one part. Of any two, the first has an index at the first step where
// they differ, and the second has a star.
pub type Matches { branches: List<read Pointers> }

pub fn Pointers.at_top(self) -> Matches { Matches { branches: [self] } }

pub fn Matches.at_member(self, name: Str) -> Matches {
  from self

  @follow([place.pointer_step(name)])
}

pub fn Matches.at_item(self, index: Size) -> Matches { @follow(["{index}", "*"]) }

fn Matches.follow(self, steps: [Str]) -> Matches {
  from self

  var branches = List<read Pointers>()
  for branch in @branches {
    for step in steps {
      if branch.below.get(step) is some(next) { branches.push(next) }
    }
  }

  Matches { branches }
}

pub fn Matches.is_empty(self) -> Bool { @branches.is_empty() }

pub fn Matches.go_deeper(self) -> Bool { @branches.any(branch => not branch.below.is_empty()) }

// Returns the numbers of the pointers that end at this part, with the one that wins first.
pub fn Matches.numbers(self) -> List<Size> { @branches.filter_map(branch => branch.number) }
