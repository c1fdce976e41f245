// What's proved of the whole way from a parsed result, through its chunks, to what's assembled.
// Writing the chunks as lines and parsing those again is only tested.
part proofs/acceptance

import json
import ./assembly { Assembly }
import ./chunk { Chunk, Time, chunks_for, max_stream_depth, mention_count, root_id }
import ./encoder
import ./fragment { Fragment, Id, Kind }
import ./outline { Outline, added_by, is_content_sent, is_sent, unmarked }
import ./plan { Plan, max_result_depth }
import ./sending

// Whether the value was parsed within the limit on a result's depth.
pub spec fn is_result(original: json.Node) -> Bool {
  original.is_in_fully_parsed_doc() and 0 <= original.depth_left() <= max_result_depth
}

// A reader accepts each chunk that `encode` writes, after those before it.
pub proof fn every_chunk_is_accepted(original: json.Node, timing: Plan, received: Assembly) {
  spec sent = encoder.encode(original, timing)

  require is_result(original)
  require received.history.is_prefix_of(sent) and received.history.size < sent.size

  claim received.allows(sent[received.history.size])

  stream_is_complete(encoder.planned(original, timing), original.depth_left(), sent)
  next_is_allowed(received, sent)
}

// Together, those chunks settle every placeholder.
pub proof fn every_placeholder_is_settled(original: json.Node, timing: Plan, received: Assembly) {
  require is_result(original), received.history == encoder.encode(original, timing)
  claim received.open_count() == 0

  stream_is_complete(encoder.planned(original, timing), original.depth_left(), received.history)
  prove every id, slot in received.slots { slot.is_settled() } by {
    slot_is_complete(received, received.history, id)
  }
}
