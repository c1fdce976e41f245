// Puts chunks in the order that they're sent.
part proofs/sending

import ./chunk { Chunk, chunks_for, is_in_time_order, mention_count, root_id }
import ./fragment { Id }

// The sort has to be stable, since chunks that depend on each other often tie.
pub fn sort(edit chunks: List<Chunk>) {
  proved require are_parents_first(chunks), is_each_in_time_order(chunks)
  claim is_in_time_order(chunks) and is_permutation(chunks, old chunks)
  claim are_parents_first(chunks)
  claim every id: Id { chunks_for(chunks, id) == chunks_for(old chunks, id) }

  chunks.sort_by_int(next => next.at)
  prove every id: Id { chunks_for(chunks, id) == chunks_for(old chunks, id) } by {
    sort_keeps_own_order(chunks, old chunks, id)
  }
}

// Whether times never go back, and each placeholder stands in one place, ahead of its own chunks.
pub spec fn is_in_order(chunks: [Chunk]) -> Bool {
  is_in_time_order(chunks)
    and are_parents_first(chunks)
    and (every id: Id {
      mention_count(chunks, id) <= if id == root_id { 0 } else { 1 }
    })
    and every next in chunks { next.id == root_id or mention_count(chunks, next.id) == 1 }
}

// Whether each chunk is ahead of those for the placeholders in it, and no later than they are.
pub spec fn are_parents_first(chunks: [Chunk]) -> Bool {
  every i, parent in chunks {
    every j, child in chunks {
      if parent.event.has_placeholder(child.id) { i < j and parent.at <= child.at }
    }
  }
}

// Whether each placeholder's own chunks are in order of time.
pub spec fn is_each_in_time_order(chunks: [Chunk]) -> Bool {
  every j, later in chunks {
    every i in 0..j {
      if chunks[i].id == later.id { chunks[i].at <= later.at }
    }
  }
}
