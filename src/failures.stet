// Decides how much of a response each failure replaces.
import ./response { Failure, Part }

// Returns the response as its reader should see it.
pub fn apply(whole: Part) -> Part {
  claim if is_broken(whole) { is_replaced(whole, result) } else { is_kept(whole, result) }
  claim if not has_failure(whole) { result == whole }

  if first_escaping(whole) is some(failure) { :failed(failure) } else { replace_sections(whole) }
}

// Returns the earliest failure in the part that no optional section in it catches.
pub fn first_escaping(part: Part) -> Failure? {
  claim if result is some(first) { escapes(part, first) }
  claim every other: Failure {
    if escapes(part, other) { result is some(first) and first.position <= other.position }
  }

  match part {
    :scalar(_) | :missing(_) | :section(:optional, _, _) => none
    :failed(failure) => failure
    :section(:required, _, inner) | :arrived(_, _, inner) => first_escaping(inner)
    :group(_, children) | :streamed(_, _, children) => {
      var first: Failure? = none
      for child in children { first = earlier(first, first_escaping(child)) }
      first
    }
  }
}

pub fn earlier(take left: Failure?, take right: Failure?) -> Failure? {
  if left is some(a) and right is some(b) and b.position < a.position { return right }
  left else right
}

fn replace_sections(part: Part) -> Part {
  claim is_kept(part, result)
  claim if not has_failure(part) { result == part }

  match part {
    :scalar(_) | :missing(_) | :failed(_) => part
    :section(:optional, place, inner) => :section(:optional, place, apply(inner))
    :section(:required, place, inner) => :section(:required, place, replace_sections(inner))
    :arrived(source, at, inner) => :arrived(source, at, replace_sections(inner))
    :group(shape, children) => :group(shape, children.map(child => replace_sections(child)))
    :streamed(source, ended, children) =>
      :streamed(source, ended, children.map(child => replace_sections(child)))
  }
}

// Whether the failure is in the part, with no optional section between them.
pub spec fn escapes(part: Part, failure: Failure) -> Bool {
  claim if result { has_failure(part) }

  match part {
    :scalar(_) | :missing(_) => false
    :failed(own) => own == failure
    :section(need, _, inner) => need is :required and escapes(inner, failure)
    :arrived(_, _, inner) => escapes(inner, failure)
    :group(_, children) | :streamed(_, _, children) => any child in children {
      escapes(child, failure)
    }
  }
}

pub spec fn has_failure(part: Part) -> Bool {
  match part {
    :scalar(_) | :missing(_) => false
    :failed(_) => true
    :section(_, _, inner) | :arrived(_, _, inner) => has_failure(inner)
    :group(_, children) | :streamed(_, _, children) => any child in children { has_failure(child) }
  }
}

pub spec fn is_broken(part: Part) -> Bool {
  any failure: Failure { escapes(part, failure) }
}

// Whether all that's left is the first to arrive of the failures that escape.
pub spec fn is_replaced(before: Part, after: Part) -> Bool {
  after is :failed(shown) and escapes(before, shown) and every other: Failure {
    if escapes(before, other) { shown.position <= other.position }
  }
}

// Whether the two are the same, except that each broken optional section's content is replaced.
pub spec fn is_kept(before: Part, after: Part) -> Bool {
  match before {
    :scalar(_) | :missing(_) | :failed(_) => after == before
    :section(need, place, inner) => {
      :section(new_need, new_place, shown) = after else return false
      new_need == need
        and new_place == place
        and if need is :optional and is_broken(inner) {
          is_replaced(inner, shown)
        } else {
          is_kept(inner, shown)
        }
    }
    :arrived(source, at, inner) => {
      :arrived(new_source, new_at, shown) = after else return false
      new_source == source and new_at == at and is_kept(inner, shown)
    }
    :group(shape, children) => {
      :group(new_shape, shown) = after else return false
      new_shape == shape
        and shown.size == children.size
        and every index, child in children { is_kept(child, shown[index]) }
    }
    :streamed(source, ended, children) => {
      :streamed(new_source, new_ended, shown) = after else return false
      new_source == source
        and new_ended == ended
        and shown.size == children.size
        and every index, child in children { is_kept(child, shown[index]) }
    }
  }
}
