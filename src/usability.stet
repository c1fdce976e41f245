// Defines when a section is usable and what it waits for, for the claims in timeline.stet.
import ./chunk { Time }
import ./response { Part, Source }

// Whether everything in the part, outside its optional sections, had arrived by then.
pub spec fn has_all_by(part: Part, time: Time) -> Bool {
  match part {
    :scalar(_) => true
    :missing(_) | :failed(_) => false
    :section(need, _, inner) => need is :optional or has_all_by(inner, time)
    :arrived(_, at, inner) => at <= time and has_all_by(inner, time)
    :group(_, children) => every child in children { has_all_by(child, time) }
    :streamed(_, ended, children) => not (ended is some(at) and at > time)
      and every child in children { has_all_by(child, time) }
  }
}

// Whether the part needs the source, which came at `time` and wasn't itself held back until then
// by a part around it or an item ahead of it.
pub spec fn holds_up(part: Part, source: Source, time: Time) -> Bool {
  match part {
    :scalar(_) | :missing(_) | :failed(_) => false
    :section(need, _, inner) => need is :required and holds_up(inner, source, time)
    :arrived(own, at, inner) => if at < time {
      holds_up(inner, source, time)
    } else {
      at == time and own == source
    }
    :group(_, children) => any child in children { holds_up(child, source, time) }
    :streamed(rest, ended, children) => (rest == source
        and ended == time
        and came_before(children, children.size, time))
      or any index, child in children {
        came_before(children, index, time) and holds_up(child, source, time)
      }
  }
}

// Whether the first `count` of a list's items were all added before `time`.
pub spec fn came_before(items: [Part], count: Int, time: Int) -> Bool {
  every index, item in items {
    if index < count and item is :arrived(_, at, _) { at < time }
  }
}

// Whether the part needs the source, which has failed or hasn't come.
pub spec fn lacks(part: Part, source: Source) -> Bool {
  match part {
    :scalar(_) => false
    :missing(own) => own == source
    :failed(failure) => failure.source == source
    :section(need, _, inner) => need is :required and lacks(inner, source)
    :arrived(_, _, inner) => lacks(inner, source)
    :group(_, children) | :streamed(_, _, children) => any child in children {
      lacks(child, source)
    }
  }
}
