// What the engineers say about a result's parts, such as when each is ready. In a file, it's an
// object whose names are JSON Pointers. Here it's a tree that follows the result's own shape.
import json
import ./chunk { Time }
import ./exact_json
import ./fragment { Need }
import ./place { Place }
import ./queries { Queries }
import ./schedule { QueryId, Schedule }

// One level of a result can take three in a stream: a section, a $wait, and the list or object
// itself. So this has to stay below a third of `chunk.max_stream_depth`.
pub const max_result_depth = 1000

pub data Entry {
  ready: Time = 0,
  error: Text? = none,  // The part fails with this when it would have been ready.
  section: Need? = none,
  is_streamed: Bool = false,
}

pub type Plan {
  pub readonly entry: Entry = Entry {},
  pub readonly query: QueryId? = none,  // Its time and its failure are already in `entry`.
  below: Map<Text, Plan> = Map(),       // The keys are escaped as in a pointer.
}

// All that a plan's file says.
pub data Timing { parts: Plan, schedule: Schedule }

// An entry as it was written, before its defaults and its query's outcome are filled in.
data Fields {
  ready: Time? = none,
  error: Text? = none,
  section: Need? = none,
  is_streamed: Bool? = none,
  query: QueryId? = none,
}

pub data BadPlan { pointer: Text, reason: Text }

const unplanned = Plan {}

pub fn Plan.child(self, name: Str) -> read Plan {
  if @below.is_empty() { return unplanned }
  @below.get(place.pointer_step(name)) else unplanned
}

// Fails unless every entry suits a part of `original`, so that a misspelled one isn't ignored.
pub fn read(source: [u8], original: json.Node) -> Timing {
  document = exact_json.parse(source, max_result_depth)
  known = queries.read(document.root().get("queries"))
  var plan = Plan {}
  for member in document.root().entries() {
    pointer = member.name
    if pointer == "queries" { continue }
    fields = read_fields(member, known)
    entry = fields.entry(known.schedule)
      else fail BadPlan { pointer, reason: "would be ready after {Int.max_value()} ms" }
    steps = pointer.split('/').list()
    if not steps[0].is_empty() { fail BadPlan { pointer, reason: "must begin with a slash" } }
    if steps.size - 1 > max_result_depth { fail not_found(pointer) }
    if pointer.is_empty() and entry.section is not none {
      fail BadPlan { pointer, reason: "is the whole response, which can't be marked as a section" }
    }

    plan.put(steps[1..], entry, fields.query)
  }

  plan.check(original, place.top())
  Timing { parts: plan, schedule: known.schedule }
}

fn read_fields(member: json.Member, known: Queries) -> Fields {
  node = member.value
  node.deny_unknown_names(["ready", "error", "section", "stream", "query"])
  section = node.at("section")
  Fields {
    ready: node.at("ready").opt_int(min: 0),
    error: node.at("error").opt_text(),
    section: section.opt_text().map(word => {
      Need.from_name(word) else fail section.error("must be required or optional")
    }),
    is_streamed: node.at("stream").opt_bool(),
    query: node.at("query").opt_text().map(name => {
      known.find(name) else fail BadPlan {
        pointer: member.name,
        reason: "waits for {json.quote(name)}, which isn't a query",
      }
    }),
  }
}

// Writes the entry out with a plain time and error. Returns none if the time is too late.
fn Fields.entry(self, timed: Schedule) -> Entry? {
  own = Entry {
    ready: @ready else 0,
    error: @error,
    section: @section,
    is_streamed: @is_streamed else false,
  }

  id = @query else return own
  end = timed.runs[id].end
  if timed.error(id) is some(error) { return Entry { ..own, ready: end, error } }
  Entry { ..own, ready: try end.checked_add(own.ready) }
}

fn Plan.put(edit self, steps: [Str], take entry: Entry, query: QueryId?) {
  if steps.first() is some(step) {
    @below.get_or_insert(step, Plan {}).put(steps[1..], entry, query)
  } else {
    @entry = entry
    @query = query
  }
}

fn Plan.check(self, node: json.Node, here: Frozen<Place>) {
  if @entry.is_streamed and node.as_list() is none {
    fail BadPlan { pointer: here.pointer(), reason: "isn't a list, so it can't be streamed" }
  }

  if @below.is_empty() { return }
  var unmatched = Set.of(@below.keys())
  each_child(node, (name, child) => {
    step = place.pointer_step(name)
    inner = @below.get(step) else return
    inner.check(child, place.below(here, name))
    _ = unmatched.swap_remove(step)
  })

  if unmatched.keys().first() is some(step) { fail not_found("{here.pointer()}/{step}") }
}

fn not_found(pointer: Str) -> BadPlan { BadPlan { pointer, reason: "isn't in the result" } }

fn each_child<E>(node: json.Node, visit: fn(Str, json.Node) fails E) {
  match node.value() {
    :list(items) => for index, item in items { visit("{index}", item) }
    :object(members) => for member in members { visit(member.name, member.value) }
    else => {}
  }
}
