// Judges the pointers that reach no part. One is a stray unless its first step to find nothing
// anywhere is a `*` or a `0` that met an empty list.
part of pointers

// What each branch of one tree has led to, anywhere in a result.
pub type Findings { by_branch: List<Finding> }

data Finding { has_part: Bool = false, has_empty_list: Bool = false }

pub fn Findings.new(tree: Pointers) -> Findings {
  Findings { by_branch: List.filled(tree.size, Finding {}) }
}

pub fn Findings.note(edit self, matches: Matches, part: json.Node) {
  is_empty_list = part.as_list() is some(items) and items.first() is none
  for branch in matches.branches {
    edit finding = @by_branch[branch.id]
    finding.has_part = true
    if is_empty_list { finding.has_empty_list = true }
  }
}

// Returns the number of the first stray, for pointers that were numbered as they were put in.
pub fn Pointers.first_stray(self, found: Findings) -> Size? { @top.first_stray(found.by_branch) }

// Looks below a branch that has led to a part.
fn Branch.first_stray(self, findings: [Finding]) -> Size? {
  strays = @below.filter_map((step, next) => {
    if findings[next.id].has_part { return next.first_stray(findings) }
    is_excused = step is "*" | "0" and findings[@id].has_empty_list
    if is_excused { none } else { next.first_through }
  })

  strays.min()
}
