// What the engineers say about a result's parts, such as when each is ready. In a file, it's an
// object whose names are JSON Pointers. Here it's a tree that follows the result's own shape, with
// its stars and queries written out, so the encoder knows nothing of them.
import json
import ./chunk { Time }
import ./exact_json
import ./fragment { Need }
import ./json_refusals { not_null }
import ./place { Place }
import ./pointers { Findings, Matches, Pointers }
import ./queries { Queries }
import ./schedule { QueryId, Run, Schedule }

// One level of a result can take three in a stream: a section, a $wait, and the list or object
// itself. So this has to stay below a third of `chunk.max_stream_depth`.
pub const max_result_depth = 1000

// A merged entry, with its defaults and its query's outcome filled in.
pub data TimedEntry {
  ready: Time = 0,
  error: Text? = none,  // The part fails with this when it would have been ready.
  section: Need? = none,
  is_streamed: Bool = false,
}

pub type Plan {
  pub readonly entry: TimedEntry = TimedEntry {},
  pub readonly query: QueryId? = none,  // Its time and its failure are already in `entry`.
  below: Map<Text, Plan> = Map(),       // The keys are members' names and items' indexes.
}

// All that a plan's file says.
pub data ScheduledPlan { plan: Plan, schedule: Schedule }

// An entry as the plan's file has it. A field that it leaves out is none.
data WrittenEntry {
  pointer: Str,
  ready: Time?,
  error: Text?,
  section: Need?,
  is_streamed: Bool?,
  query: QueryId?,
}

// What the entries that reach one part say between them.
data MergedEntry {
  ready: Time? = none,
  error: Text? = none,
  section: Need? = none,
  is_streamed: Bool? = none,
  query: QueryId? = none,
}

pub data BadPlan { pointer: Text, reason: Text }

const unplanned = Plan {}

pub fn Plan.child(self, name: Str) -> read Plan {
  if @below.is_empty() { return unplanned }
  @below.get(name) else unplanned
}

// Fails unless every entry suits a part of `original`, so that a misspelled one isn't ignored. But
// an entry needn't reach a part if it's a `*` or `0` on an empty list that stops it.
pub fn read(source: [u8], original: json.Node) -> ScheduledPlan {
  document = exact_json.parse(source, max_result_depth)
  known = queries.read(document.root().at("queries"))
  var entries = List<WrittenEntry>(), tree = Pointers()
  for member in document.root().entries() {
    pointer = member.name
    if pointer == "queries" { continue }
    entry = read_entry(member, known)
    steps = steps_of(pointer)
    if pointer.is_empty() and entry.section is not none {
      fail BadPlan { pointer, reason: "is the whole response, which can't be marked as a section" }
    }

    tree.put(steps, entries.size)
    entries.push(entry)
  }

  var found = Findings(tree)
  plan = write_out(original, place.top(), tree.at_top(), entries, known.schedule, edit found)
  if tree.first_stray(found) is some(number) {
    fail BadPlan { pointer: entries[number].pointer, reason: "isn't in the result" }
  }

  ScheduledPlan { plan, schedule: known.schedule }
}

// A step that's deeper than any result finds nothing, so those after it can't matter. Leaving them
// out keeps the tree shallow enough for the stack.
fn steps_of(pointer: Str) -> List<Str> {
  steps = pointer.split('/').list()
  if not steps[0].is_empty() { fail BadPlan { pointer, reason: "must begin with a slash" } }
  steps[1..].first_items(max_result_depth + 1)
}

fn read_entry(member: json.Member, known: Queries) -> WrittenEntry {
  from member

  node = member.value
  not_null(node).deny_unknown_names(["ready", "error", "section", "stream", "query"])
  section = node.at("section")
  WrittenEntry {
    pointer: member.name,
    ready: node.at("ready").opt_int(min: 0),
    error: node.at("error").opt_text(),
    section: section.opt_text().map(word => {
      Need.from_name(word) else fail section.error("must be required or optional")
    }),
    is_streamed: node.at("stream").opt_bool(),
    query: node.at("query").opt_text().map(name => {
      known.find(name) else fail BadPlan {
        pointer: member.name,
        reason: "waits for {json.quote(name)}, which isn't a query",
      }
    }),
  }
}

// Takes each field from the first entry that gives it.
fn merge(entries: [read WrittenEntry]) -> MergedEntry {
  claim result == first_given(entries)

  var merged = MergedEntry {}
  for index, weaker in entries {
    invariant merged == first_given(entries[..index])

    merged = MergedEntry {
      ready: merged.ready else weaker.ready,
      error: merged.error else weaker.error,
      section: merged.section else weaker.section,
      is_streamed: merged.is_streamed else weaker.is_streamed,
      query: merged.query else weaker.query,
    }
  }

  merged
}

spec fn first_given(entries: [read WrittenEntry]) -> MergedEntry {
  MergedEntry {
    ready: entries.filter_map(written => written.ready).first(),
    error: entries.filter_map(written => written.error).first(),
    section: entries.filter_map(written => written.section).first(),
    is_streamed: entries.filter_map(written => written.is_streamed).first(),
    query: entries.filter_map(written => written.query).first(),
  }
}

// Writes the entry out with a plain time and error. Returns none if the time is too late.
fn MergedEntry.timed(self, schedule: Schedule) -> TimedEntry? {
  claim if result is some(entry) {
    entry.section == @section and entry.is_streamed == (@is_streamed == true)
  }

  claim if result is some(entry) {
    entry.ready == @plain_time(schedule) and entry.error == @plain_error(schedule)
  } else {
    @plain_time(schedule) > Int.max_value()
  }

  own = TimedEntry {
    ready: @ready else 0,
    error: @error,
    section: @section,
    is_streamed: @is_streamed else false,
  }

  id = @query else return own
  end = schedule.runs[id].end
  if schedule.error(id) is some(error) { return TimedEntry { ..own, ready: end, error } }
  TimedEntry { ..own, ready: try end.checked_add(own.ready) }
}

spec fn MergedEntry.plain_time(self, schedule: Schedule) -> Int {
  run = @run(schedule) else return @ready else 0
  if run.culprit() is none { run.end + (@ready else 0) } else { run.end }
}

spec fn MergedEntry.plain_error(self, schedule: Schedule) -> Text? {
  culprit = @run(schedule)?.culprit() else return @error
  match culprit {
    :error_of(failed) => schedule.queries[failed].error
    :deadline => "deadline passed"
  }
}

spec fn MergedEntry.run(self, schedule: Schedule) -> Run? { schedule.runs.get(try @query) }

// Returns the plan for one part and all that's in it. It tells `found` of each part on the way,
// since a second walk would have to match every pointer again.
fn write_out(
  node: json.Node,
  here: Frozen<Place>,
  matches: Matches,
  entries: [WrittenEntry],
  schedule: Schedule,
  edit found: Findings,
) -> Plan {
  found.note(matches, node)
  var reaching = List<read WrittenEntry>()
  for number in matches.numbers() { reaching.push(entries[number]) }
  var plan = plan_part(node, here, reaching, schedule)
  matches.each_child(node, (name, child, inner) => {
    inside = write_out(child, place.below(here, name), inner, entries, schedule, edit found)

    // Nothing inside a failing part is sent, and a star could put a long error on every item there.
    if plan.entry.error is none { plan.below[name] = inside }
  })

  plan
}

// `reaching` has the entries that reach the part, with the one that wins first.
fn plan_part(
  node: json.Node,
  here: Frozen<Place>,
  reaching: [read WrittenEntry],
  schedule: Schedule,
) -> Plan {
  merged = merge(reaching)
  if merged.is_streamed == true and node.as_list() is none {
    fail unsuited(
      reaching,
      own => own.is_streamed is not none,
      here,
      "isn't a list, so it can't be streamed",
    )
  }

  entry = merged.timed(schedule) else fail unsuited(
    reaching,
    own => own.ready is not none,
    here,
    "would be ready after {Int.max_value()} ms",
  )
  Plan { entry, query: merged.query }
}

// Names the entry that won the field at fault, and the part too if a star led to it.
fn unsuited(
  reaching: [read WrittenEntry],
  has_field: fn(WrittenEntry) -> Bool,
  here: Frozen<Place>,
  reason: Str,
) -> BadPlan {
  winner =
    reaching.first_where(written => has_field(written)) else panic("a default suits every part")
  if winner.pointer == here.pointer() { return BadPlan { pointer: winner.pointer, reason } }
  BadPlan {
    pointer: winner.pointer,
    reason: "reaches {json.quote(here.pointer())}, which {reason}",
  }
}
