// Why a section's first loss by position is also its first by time.
part of timeline

proof fn losses_are_in_time_order(received: Assembly, whole: Part, site: Site) {
  require response.is_whole(received, whole), sites(whole).has(site)
  claim every first: Failure {
    every second: Failure {
      if site.around.is_lost_to(first)
          and site.around.is_lost_to(second)
          and first.position <= second.position {
        first.at <= second.at
      }
    }
  }

  prove every failure: Failure {
    if site.around.is_lost_to(failure) { received.history.get(failure.position) == failure.chunk() }
  } by {
    escaping_is_shown(whole, failure)
    losses_are_shown(whole, Surroundings { scopes: [whole] }, failure)
    response.no_failure_is_invented(received, whole, failure)
  }
}

proof fn escaping_is_shown(part: Part, failure: Failure) {
  claim if failures.escapes(part, failure) { part.shows(failure.chunk(), failure.position) }
}

spec fn spares_all(failure: Failure, found: [Site]) -> Bool {
  every site in found { not site.around.is_lost_to(failure) }
}

proof fn losses_are_shown(part: Part, around: Surroundings, failure: Failure) {
  claim around.is_lost_to(failure)
    or part.shows(failure.chunk(), failure.position)
    or spares_all(failure, sites_in(part, around))

  if part is :section(need, _, content) {
    escaping_is_shown(content, failure)
    losses_are_shown(
      content,
      if need is :optional { around.within(content) } else { around },
      failure,
    )
  } else if part is :arrived(source, at, inner) {
    losses_are_shown(inner, around.behind([Delivery { source, at }]), failure)
  } else if part is :group(_, children) {
    prove every child in children {
      around.is_lost_to(failure)
        or child.shows(failure.chunk(), failure.position)
        or spares_all(failure, sites_in(child, around))
    } by {
      losses_are_shown(child, around, failure)
    }
  } else if part is :streamed(_, _, items) {
    item_losses_are_shown(items, items.size, around, failure)
  }
}

proof fn item_losses_are_shown(items: [Part], count: Int, around: Surroundings, failure: Failure) {
  claim around.is_lost_to(failure)
    or (any item in items { item.shows(failure.chunk(), failure.position) })
    or spares_all(failure, sites_in_items(items, count, around))

  if 0 < count <= items.size {
    item_losses_are_shown(items, count - 1, around, failure)
    losses_are_shown(items[count - 1], around.behind(additions(items[..count - 1])), failure)
  }
}
