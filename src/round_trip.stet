// What's proved of the whole way from a parsed result, through its chunks, to what's assembled.
// Writing the chunks as lines and parsing those again is only tested.
part proofs/acceptance, proofs/counting, proofs/rebuilding

import json
import ./assembly { Assembly }
import ./chunk { Chunk, Event, Time, chunks_for, max_stream_depth, mention_count, root_id }
import ./encoder { is_result }
import ./failures
import ./fragment { Fragment, Id, Kind }
import ./outline { Outline, added_by, is_content_sent, is_sent, unmarked }
import ./place { Place }
import ./plan { Plan, max_result_depth }
import ./response { Part, is_joined }
import ./sending
import ./timing { TimedEntry }

// A reader accepts each chunk that `encode` writes, after those before it.
pub proof fn every_chunk_is_accepted(original: json.Node, plan: Plan, received: Assembly) {
  spec sent = encoder.encode(original, plan)

  require is_result(original)
  require received.history.is_prefix_of(sent) and received.history.size < sent.size

  claim received.allows(sent[received.history.size])

  stream_is_complete(encoder.planned(original, plan), original.depth_left(), sent)
  next_is_allowed(received, sent)
}

// Together, those chunks settle every placeholder.
pub proof fn every_placeholder_is_settled(original: json.Node, plan: Plan, received: Assembly) {
  require is_result(original), received.history == encoder.encode(original, plan)
  claim received.open_count() == 0

  stream_is_complete(encoder.planned(original, plan), original.depth_left(), received.history)
  prove every id, slot in received.slots { slot.is_settled() } by {
    slot_is_complete(received, received.history, id)
  }
}

// If the chunk at `index` is lost, or is repeated at any `gap`, a reader that accepts all the rest
// is left with an open placeholder. So such a stream is refused, or else known to be cut short.
pub proof fn lost_or_repeated_chunk_is_noticed(
  original: json.Node,
  plan: Plan,
  received: Assembly,
  index: Int,
  gap: Int,
) {
  spec sent = encoder.encode(original, plan)

  require is_result(original), 0 <= index < sent.size, 0 <= gap <= sent.size
  require received.history == sent[..index] + sent[index + 1..]
    or received.history == sent[..gap] + [sent[index]] + sent[gap..]

  claim received.open_count() > 0

  stream_is_complete(encoder.planned(original, plan), original.depth_left(), sent)
  if received.history == sent[..index] + sent[index + 1..] {
    loss_changes_count(received, sent, index)
  } else {
    repeat_changes_count(received, sent, index, gap)
  }

  miscounted_slot_is_open(received, sent, sent[index].id)
}

// Whether `whole` is what `join` gives once all of the result's chunks have been accepted.
pub spec fn is_round_trip(
  original: json.Node,
  plan: Plan,
  received: Assembly,
  whole: Part,
) -> Bool {
  is_result(original)
    and encoder.encode(original, plan) returns _
    and received.history == encoder.encode(original, plan)
    and response.is_whole(received, whole)
}

// The joined response has the result's values, and the plan's sections and failures, each in its
// place.
pub proof fn response_follows_the_plan(
  original: json.Node,
  plan: Plan,
  received: Assembly,
  whole: Part,
) {
  require is_round_trip(original, plan, received, whole)
  claim is_delivered(encoder.planned(original, plan), whole, 0)

  prove every id, _ in received.slots { has_one_kind(received, id) } by {
    slot_has_one_kind(received, id)
  }

  whole_is_rebuilt(received, encoder.planned(original, plan), whole)
}

// With no failures, the JSON that `assemble` prints is the result's, whatever else the plan says.
pub proof fn original_comes_back(original: json.Node, plan: Plan, received: Assembly, whole: Part) {
  spec planned = encoder.planned(original, plan)

  require is_round_trip(original, plan, received, whole), not planned.has_failure()

  claim if failures.apply(whole).json() returns printed { printed == planned.text() }

  response_follows_the_plan(original, plan, received, whole)
  if whole is :arrived(_, _, content) { part_is_exact(planned, content, 0) }
}

// No part is sent before it's ready, or later than it has to be. `path` has the part's index in
// each list or object around it.
pub proof fn every_part_is_on_time(
  original: json.Node,
  plan: Plan,
  received: Assembly,
  whole: Part,
  path: [Int],
  time: Time,
) {
  require is_round_trip(original, plan, received, whole)

  spec planned = encoder.planned(original, plan)
  claim has_come_by(whole, path, time) == can_go_by(planned, path, time)

  response_follows_the_plan(original, plan, received, whole)
  if whole is :arrived(_, _, content) { part_is_on_time(planned, content, 0, path, time) }
}

// Whether the part at `path`, or its failure, had arrived by then.
pub spec fn has_come_by(part: Part, path: [Int], time: Time) -> Bool {
  match part {
    :scalar(_) => path.is_empty()
    :missing(_) => false
    :failed(failure) => path.is_empty() and failure.at <= time
    :section(_, _, inner) => has_come_by(inner, path, time)
    :arrived(_, at, inner) => at <= time and has_come_by(inner, path, time)
    :group(_, children) | :streamed(_, _, children) => {
      index = path.first() else return true
      0 <= index < children.size and has_come_by(children[index], path[1..], time)
    }
  }
}

// Whether the part at `path` is ready by then, along with the parts around it and the items ahead
// of those in streamed lists. Nothing inside a failing part can ever go.
pub spec fn can_go_by(planned: Outline, path: [Int], time: Time) -> Bool {
  if planned.entry.ready > time { return false }
  index = path.first() else return true
  :group(_, children) = planned.content else return false
  planned.entry.error is none
    and 0 <= index < children.size
    and can_go_by(children[index], path[1..], time)
    and if planned.is_streamed() {
      every ahead in 0..index { lets_pass_by(children[ahead], time) }
    }
}

pub spec fn lets_pass_by(item: Outline, time: Time) -> Bool {
  item.entry.section == :optional or item.entry.ready <= time
}

// Whether the part came at `at`, in a chunk of its own.
pub spec fn is_delivered(planned: Outline, part: Part, at: Time) -> Bool {
  part is :arrived(_, own_at, inner) and own_at == at and is_rebuilt(planned, inner, at)
}

// Whether the part is the one that was planned, in a place that was sent at `now`.
pub spec fn is_rebuilt(planned: Outline, part: Part, now: Time) -> Bool {
  inner = without_mark(part, planned.entry) else return false
  due = max(now, planned.entry.ready)
  if planned.entry.error is some(message) {
    inner is :failed(failure) and failure.at == due and failure.message == message
  } else if due == now {
    is_content_rebuilt(planned, inner, now)
  } else {
    inner is :arrived(_, at, content) and at == due and is_content_rebuilt(planned, content, at)
  }
}

pub spec fn is_content_rebuilt(planned: Outline, part: Part, now: Time) -> Bool {
  match planned.content {
    :scalar(text) => part is :scalar(own) and own == text
    :group(_, items) if planned.is_streamed() => {
      :streamed(_, ended, parts) = part else return false
      ended == added_by(items, items.size, now)
        and parts.size == items.size
        and every index, item in items {
          is_delivered(item, parts[index], added_by(items, index + 1, now))
        }
    }
    :group(shape, children) => {
      :group(own_shape, parts) = part else return false
      own_shape == shape
        and parts.size == children.size
        and every index, child in children { is_rebuilt(child, parts[index], now) }
    }
  }
}

// Takes off the section's mark that the entry calls for, and is none if that isn't there.
pub spec fn without_mark(part: Part, entry: TimedEntry) -> Part? {
  if entry.section is none { return part }
  if part is :section(need, _, inner) and entry.section == need { inner } else { none }
}
