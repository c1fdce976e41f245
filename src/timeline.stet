// Works out when each section became usable, and what it waited for.
part proofs/timeline

import ./assembly { Assembly }
import ./chunk { Time }
import ./failures
import ./fragment { Need }
import ./place { Place }
import ./response { Failure, Part, Source }
import ./usability {
  Delivery, Site, Surroundings, additions, came_before, has_all_by, holds_up, lacks, sites,
  sites_in, sites_in_items,
}

// What a part needs. All of it had arrived by `until`, apart from `missing`, and `latest` is what
// it was waiting for just before then.
data Wait { until: Time = 0, latest: List<Source> = [], missing: List<Source> = [] }

// Each case holds only the parts that explain it, since thousands of nested sections may all need
// the same parts.
pub type Status =
  | usable(at: Time, latest: List<Source>)
  | waiting(missing: List<Source>)
  | never_usable  // It was replaced before anyone could use it.

// `loss` is the first failure that replaced this section, or something around it.
pub data Section { place: Frozen<Place>, need: Need, status: Status, loss: Failure? }

pub fn Section.usable_at(self) -> Time? {
  if @status is :usable(at, _) { at } else { none }
}

// Returns the whole response, and then each section that's known so far, in document order.
pub fn sections(whole: Part) -> List<Section> {
  claim are_sections_of(result, sites(whole))

  var found = List<Section>()
  context = Context {}.within(whole)
  _ = survey_section(:required, place.top(), whole, context, edit found)
  found
}

// A section is usable from the time that's reported until its loss, and at no other time.
pub proof fn usable_just_when_reported(received: Assembly, whole: Part, index: Int) {
  require response.is_whole(received, whole), 0 <= index < sites(whole).size

  spec site = sites(whole)[index]
  spec section = sections(whole)[index]
  claim if section.usable_at() is some(start) { site.is_usable_at(start) }
  claim every time: Time {
    site.is_usable_at(time)
      == (section.usable_at() is some(start)
        and start <= time
        and not (section.loss is some(loss) and loss.at <= time))
  }

  losses_are_in_time_order(received, whole, site)
}

// What a part gets from those around it: it couldn't be sent before `earliest`, due to `cause`.
type Context {
  earliest: Time = 0,
  cause: Source? = none,
  loss: Failure? = none,
  around: ProofOnly<Surroundings> = proof_only(Surroundings {}),
}
  claim every time: Int { @around.is_in_place_by(time) == (@earliest <= time) }
  claim every source: Source {
    (@cause == source) == @around.is_held_up_by(source, @earliest)
  }
  claim (@cause is none) == (@earliest == 0)
  claim is_first_loss(@loss, @around)

// `scope` is the whole response, or an optional section's content.
fn Context.within(self, scope: Part) -> Context {
  claim result.around == @around.within(scope) and result.earliest == @earliest

  loss = failures.earlier(@loss, failures.first_escaping(scope))
  Context { ..self, loss, around: proof_only(@around.within(scope)) }
}

// A chunk that came at the earliest time possible may have been held back, so it isn't to blame.
fn Context.after(self, source: Source, at: Time) -> Context {
  claim result.around == @around.behind([Delivery { source, at }])
  claim result.earliest == max(@earliest, at)

  around: ProofOnly<Surroundings> = proof_only(@around.behind([Delivery { source, at }]))
  prove every other: Source {
    every time: Time {
      around.is_held_up_by(other, time)
        == (@around.is_held_up_by(other, time)
          or (other == source and time == at and @around.is_in_place_by(at - 1)))
    }
  }

  if at <= @earliest { return Context { ..self, around } }
  Context { ..self, earliest: at, cause: source, around }
}

fn Context.wait_for(self, source: Source, at: Time) -> Wait {
  if at > @earliest { Wait { until: at, latest: [source] } } else { Wait {} }
}

// Returns the status of a section here, whose content has this wait.
fn Context.status(self, inside: Wait) -> Status {
  if not inside.missing.is_empty() {
    return if @loss is none { :waiting(inside.missing) } else { :never_usable }
  }

  at = max(@earliest, inside.until)
  if @loss is some(failure) and failure.at <= at { return :never_usable }
  if at == @earliest and @cause is some(cause) { return :usable(at, [cause]) }
  :usable(at, inside.latest)
}

fn Wait.include(edit self, take other: Wait) {
  @missing.append(take other.missing)
  if other.until > @until {
    @until = other.until
    @latest.clear()
  }

  if other.until == @until { @latest.append(take other.latest) }
}

// Adds the part's sections to `found`, and returns what the section around it has to wait for.
fn survey(part: Part, context: Context, edit found: List<Section>) -> Wait {
  claim is_wait_for(result, part, context.earliest)
  claim is_blame_for(result, part, context.earliest)
  claim every source: Source { result.missing.has(source) == lacks(part, source) }
  claim adds(old found, found, sites_in(part, context.around))
  claim if part is :arrived(_, at, _) { at <= max(context.earliest, result.until) }

  match part {
    :scalar(_) => Wait {}
    :missing(source) => Wait { missing: [source] }
    :failed(failure) => Wait { missing: [failure.source] }
    :section(:required, here, inner) => survey_section(:required, here, inner, context, edit found)
    :section(:optional, here, inner) => {
      _ = survey_section(:optional, here, inner, context.within(inner), edit found)
      Wait {}
    }
    :arrived(source, at, inner) => {
      var wait = context.wait_for(source, at)
      wait.include(survey(inner, context.after(source, at), edit found))
      wait
    }
    :group(_, children) => {
      var wait = Wait {}
      for index, child in children {
        invariant is_blame_for(wait, :group(:list, children[..index]), context.earliest)
        invariant adds(old found, found, sites_in(:group(:list, children[..index]), context.around))

        wait.include(survey(child, context, edit found))
      }

      wait
    }
    :streamed(rest, ended, children) => {
      var wait = Wait {}, behind = context
      for index, child in children {
        invariant is_wait_for(wait, :group(:list, children[..index]), context.earliest)
        invariant is_blame_for(wait, :streamed(rest, none, children[..index]), context.earliest)
        invariant every time: Time {
          (behind.earliest < time)
            == (context.earliest < time and came_before(children, index, time))
        }

        invariant context.earliest <= behind.earliest <= max(context.earliest, wait.until)
        invariant behind.around == context.around.behind(additions(children[..index]))
        invariant adds(old found, found, sites_in_items(children, index, context.around))

        wait.include(survey(child, behind, edit found))
        if child is :arrived(item, at, _) { behind = behind.after(item, at) }
      }

      if ended is some(at) { wait.include(behind.wait_for(rest, at)) }
      wait
    }
  }
}

fn survey_section(
  need: Need,
  here: Frozen<Place>,
  content: Part,
  context: Context,
  edit found: List<Section>,
) -> Wait {
  claim is_wait_for(result, content, context.earliest)
  claim is_blame_for(result, content, context.earliest)
  claim every source: Source { result.missing.has(source) == lacks(content, source) }

  spec site = Site { place: here, need, content, around: context.around }
  claim adds(old found, found, [site] + sites_in(content, context.around))

  position = found.size
  inside = survey(content, context, edit found)
  status = context.status(inside)
  prove context.around.is_in_place_by(context.earliest)

  // A step toward `adds`: until it's replaced, the section is usable just when it's in place with
  // all that it needs.
  prove every time: Time {
    (context.loss is some(loss) and loss.at <= time)
      or (status is :usable(at, _) and at <= time)
        == (context.earliest <= time and has_all_by(content, time))
  }

  found.insert(position, Section { place: here, need, status, loss: context.loss })
  inside
}

pub spec fn are_sections_of(found: [Section], expected: [Site]) -> Bool {
  found.size == expected.size and every index, site in expected { found[index].is_section_of(site) }
}

pub spec fn Section.is_section_of(self, site: Site) -> Bool {
  opaque
  @place == site.place
    and @need == site.need
    and is_first_loss(@loss, site.around)
    and @has_status_of(site)
}

pub spec fn Section.has_status_of(self, site: Site) -> Bool {
  match @status {
    :usable(at, latest) => (every time: Time { (at <= time) == site.is_complete_by(time) })
      and not (@loss is some(loss) and loss.at <= at)
      and latest.is_empty() == (at == 0)
      and every source: Source {
        not lacks(site.content, source) and latest.has(source) == site.is_held_up_by(source, at)
      }
    :waiting(missing) => @loss is none
      and (every time: Time { not site.is_complete_by(time) })
      and not missing.is_empty()
      and every source: Source { missing.has(source) == lacks(site.content, source) }
    :never_usable => @loss is some(loss) and every time: Time {
      if site.is_complete_by(time) { loss.at <= time }
    }
  }
}

spec fn is_first_loss(loss: Failure?, around: Surroundings) -> Bool {
  (if loss is some(own) { around.is_lost_to(own) }) and every other: Failure {
    if around.is_lost_to(other) { loss is some(first) and first.position <= other.position }
  }
}

spec fn adds(before: [Section], after: [Section], expected: [Site]) -> Bool {
  before.is_prefix_of(after) and are_sections_of(after[before.size..], expected)
}

// From `start` on, the wait is over at just those times when the part has all that it needs.
spec fn is_wait_for(wait: Wait, part: Part, start: Time) -> Bool {
  every time: Time {
    if time >= start { wait.is_over_by(time) == has_all_by(part, time) }
  }
}

spec fn Wait.is_over_by(self, time: Time) -> Bool { @missing.size == 0 and @until <= time }

// After `start`, nothing holds the part up past the wait's end, and whatever does just then is
// blamed.
spec fn is_blame_for(wait: Wait, part: Part, start: Time) -> Bool {
  wait.latest.is_empty() == (wait.until <= start) and every source: Source {
    wait.latest.has(source) == (wait.until > start and holds_up(part, source, wait.until))
      and every time: Time {
        if time > start and holds_up(part, source, time) { time <= wait.until }
      }
  }
}
