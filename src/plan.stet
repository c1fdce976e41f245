// What the engineers say about a result's parts, such as when each is ready. In a file, it's an
// object whose names are JSON Pointers. Here it's a tree that follows the result's own shape, with
// its stars and queries written out, so the encoder knows nothing of them.
import json
import ./entries { BadPlan, WrittenEntry }
import ./exact_json
import ./merging
import ./place { Place }
import ./pointers { Findings, Matches, Pointers }
import ./queries
import ./schedule { QueryId, Schedule }
import ./timing { TimedEntry }

// One level of a result can take three in a stream: a section, a $wait, and the list or object
// itself. So this has to stay below a third of `chunk.max_stream_depth`.
pub const max_result_depth = 1000

pub type Plan {
  pub readonly entry: TimedEntry = TimedEntry {},
  pub readonly query: QueryId? = none,  // Its time and its failure are already in `entry`.
  below: Map<Text, Plan> = Map(),       // The keys are members' names and items' indexes.
}

// All that a plan's file says.
pub data ScheduledPlan { plan: Plan, schedule: Schedule }

const unplanned = Plan {}

pub fn Plan.child(self, name: Str) -> read Plan {
  if @below.is_empty() { return unplanned }
  @below.get(name) else unplanned
}

// Fails unless every entry suits a part of `original`, so that a misspelled one isn't ignored. But
// an entry needn't reach a part if it's a `*` or `0` on an empty list that stops it.
pub fn read(source: [u8], original: json.Node) -> ScheduledPlan {
  document = exact_json.parse(source, max_result_depth)
  known = queries.read(document.root().at("queries"))
  var written = List<WrittenEntry>(), tree = Pointers()
  for member in document.root().entries() {
    if member.name == "queries" { continue }
    entry = entries.read(member, known)
    tree.put(steps_of(entry.pointer), written.size)
    written.push(entry)
  }

  var found = Findings(tree)
  plan = write_out(original, place.top(), tree.at_top(), written, known.schedule, edit found)
  if tree.first_stray(found) is some(number) {
    fail BadPlan { pointer: written[number].pointer, reason: "isn't in the result" }
  }

  ScheduledPlan { plan, schedule: known.schedule }
}

// A step that's deeper than any result finds nothing, so those after it can't matter. Leaving them
// out keeps the tree shallow enough for the stack.
fn steps_of(pointer: Str) -> List<Str> {
  pointer.split('/').list()[1..].first_items(max_result_depth + 1)
}

// Returns the plan for one part and all that's in it. It tells `found` of each part on the way,
// since a second walk would have to match every pointer again.
fn write_out(
  node: json.Node,
  here: Frozen<Place>,
  matches: Matches,
  written: [WrittenEntry],
  schedule: Schedule,
  edit found: Findings,
) -> Plan {
  found.note(matches, node)
  var reaching = List<read WrittenEntry>()
  for number in matches.numbers() { reaching.push(written[number]) }
  var plan = plan_part(node, here, reaching, schedule)
  matches.each_child(node, (name, child, inner) => {
    inside = write_out(child, place.below(here, name), inner, written, schedule, edit found)

    // Nothing inside a failing part is sent, and a star could put a long error on every item there.
    if plan.entry.error is none { plan.below[name] = inside }
  })

  plan
}

// `reaching` has the entries that reach the part, with the one that wins first.
fn plan_part(
  node: json.Node,
  here: Frozen<Place>,
  reaching: [read WrittenEntry],
  schedule: Schedule,
) -> Plan {
  merged = merging.merge(reaching)
  if merged.is_streamed == true and node.as_list() is none {
    fail unsuited(
      reaching,
      own => own.is_streamed is not none,
      here,
      "isn't a list, so it can't be streamed",
    )
  }

  entry = timing.timed(merged, schedule) else fail unsuited(
    reaching,
    own => own.ready is not none,
    here,
    "would be ready after {Int.max_value()} ms",
  )
  Plan { entry, query: merged.query }
}

// Names the entry that won the field at fault, and the part too if a star led to it.
fn unsuited(
  reaching: [read WrittenEntry],
  has_field: fn(WrittenEntry) -> Bool,
  here: Frozen<Place>,
  reason: Str,
) -> BadPlan {
  winner = reaching.first_where(entry => has_field(entry)) else panic("a default suits every part")
  if winner.pointer == here.pointer() { return BadPlan { pointer: winner.pointer, reason } }
  BadPlan {
    pointer: winner.pointer,
    reason: "reaches {json.quote(here.pointer())}, which {reason}",
  }
}
