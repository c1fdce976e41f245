// Defines when a section is usable and what it waits for, for the claims in timeline.stet.
import ./chunk { Time }
import ./failures { escapes }
import ./fragment { Need }
import ./place { Place }
import ./response { Failure, Part, Source }

// A section, and where it stands in the response.
pub spec data Site { place: Frozen<Place>, need: Need, content: Part, around: Surroundings }

// `ahead` has the parts around a place and the list items ahead of it, in the order that they're
// sent. `scopes` has the whole response, and the content of each optional section around the place.
pub spec data Surroundings { ahead: List<Delivery> = [], scopes: List<Part> = [] }

pub spec data Delivery { source: Source, at: Time }

// The whole response, and then each section in it, in document order.
pub spec fn sites(whole: Part) -> [Site] {
  around = Surroundings { scopes: [whole] }
  [Site { place: place.top(), need: :required, content: whole, around }] + sites_in(whole, around)
}

pub spec fn sites_in(part: Part, around: Surroundings) -> [Site] {
  match part {
    :scalar(_) | :missing(_) | :failed(_) => []
    :section(need, here, content) => {
      own = if need is :optional { around.within(content) } else { around }
      [Site { place: here, need, content, around: own }] + sites_in(content, own)
    }
    :arrived(source, at, inner) => sites_in(inner, around.behind([Delivery { source, at }]))
    :group(_, children) => children.flat_map(child => sites_in(child, around))
    :streamed(_, _, items) => sites_in_items(items, items.size, around)
  }
}

pub spec fn sites_in_items(items: [Part], count: Int, around: Surroundings) -> [Site] {
  if not 0 < count <= items.size { return [] }
  sites_in_items(items, count - 1, around)
    + sites_in(items[count - 1], around.behind(additions(items[..count - 1])))
}

pub spec fn additions(items: [Part]) -> [Delivery] {
  items.flat_map(item => if item is :arrived(source, at, _) {
    [Delivery { source, at }]
  } else {
    []
  })
}

pub spec fn Surroundings.behind(self, others: [Delivery]) -> Surroundings {
  Surroundings { ..self, ahead: @ahead + others }
}

pub spec fn Surroundings.within(self, scope: Part) -> Surroundings {
  Surroundings { ..self, scopes: @scopes + [scope] }
}

// A section is usable when it's in place with all that it needs, and nothing has replaced it.
pub spec fn Site.is_usable_at(self, time: Time) -> Bool {
  @is_complete_by(time) and every failure: Failure {
    if @around.is_lost_to(failure) { failure.at > time }
  }
}

pub spec fn Site.is_complete_by(self, time: Time) -> Bool {
  @around.is_in_place_by(time) and has_all_by(@content, time)
}

pub spec fn Surroundings.is_in_place_by(self, time: Int) -> Bool {
  time >= 0 and every delivery in @ahead { delivery.at <= time }
}

pub spec fn Surroundings.is_lost_to(self, failure: Failure) -> Bool {
  any scope in @scopes { escapes(scope, failure) }
}

// Whether the section needs the source, which came at `time` and could have come sooner.
pub spec fn Site.is_held_up_by(self, source: Source, time: Time) -> Bool {
  @around.is_held_up_by(source, time)
    or (@around.is_in_place_by(time - 1) and holds_up(@content, source, time))
}

pub spec fn Surroundings.is_held_up_by(self, source: Source, time: Time) -> Bool {
  time > 0 and any index, delivery in @ahead {
    delivery == Delivery { source, at: time }
      and every other in 0..index { @ahead[other].at < time }
  }
}

// Whether everything in the part, outside its optional sections, had arrived by then.
pub spec fn has_all_by(part: Part, time: Time) -> Bool {
  match part {
    :scalar(_) => true
    :missing(_) | :failed(_) => false
    :section(need, _, inner) => need is :optional or has_all_by(inner, time)
    :arrived(_, at, inner) => at <= time and has_all_by(inner, time)
    :group(_, children) => every child in children { has_all_by(child, time) }
    :streamed(_, ended, children) => not (ended is some(at) and at > time)
      and every child in children { has_all_by(child, time) }
  }
}

// Whether the part needs the source, which came at `time` and wasn't itself held back until then
// by a part around it or an item ahead of it.
pub spec fn holds_up(part: Part, source: Source, time: Time) -> Bool {
  match part {
    :scalar(_) | :missing(_) | :failed(_) => false
    :section(need, _, inner) => need is :required and holds_up(inner, source, time)
    :arrived(own, at, inner) => if at < time {
      holds_up(inner, source, time)
    } else {
      at == time and own == source
    }
    :group(_, children) => any child in children { holds_up(child, source, time) }
    :streamed(rest, ended, children) => (rest == source
        and ended == time
        and came_before(children, children.size, time))
      or any index, child in children {
        came_before(children, index, time) and holds_up(child, source, time)
      }
  }
}

// Whether the first `count` of a list's items were all added before `time`.
pub spec fn came_before(items: [Part], count: Int, time: Int) -> Bool {
  every index, item in items {
    if index < count and item is :arrived(_, at, _) { at < time }
  }
}

// Whether the part needs the source, which has failed or hasn't come.
pub spec fn lacks(part: Part, source: Source) -> Bool {
  match part {
    :scalar(_) => false
    :missing(own) => own == source
    :failed(failure) => failure.source == source
    :section(need, _, inner) => need is :required and lacks(inner, source)
    :arrived(_, _, inner) => lacks(inner, source)
    :group(_, children) | :streamed(_, _, children) => any child in children {
      lacks(child, source)
    }
  }
}
