// Merges the entries that reach one part, field by field.
import ./chunk { Time }
import ./entries { WrittenEntry }
import ./fragment { Need }
import ./schedule { QueryId }

// What the entries that reach one part say between them.
pub data MergedEntry {
  ready: Time? = none,
  error: Text? = none,
  section: Need? = none,
  is_streamed: Bool? = none,
  query: QueryId? = none,
}

// Takes each field from the first entry that gives it.
pub fn merge(ranked: [read WrittenEntry]) -> MergedEntry {
  claim result == first_given(ranked)

  var merged = MergedEntry {}
  for index, weaker in ranked {
    invariant merged == first_given(ranked[..index])

    merged = MergedEntry {
      ready: merged.ready else weaker.ready,
      error: merged.error else weaker.error,
      section: merged.section else weaker.section,
      is_streamed: merged.is_streamed else weaker.is_streamed,
      query: merged.query else weaker.query,
    }
  }

  merged
}

pub spec fn first_given(ranked: [read WrittenEntry]) -> MergedEntry {
  MergedEntry {
    ready: ranked.filter_map(written => written.ready).first(),
    error: ranked.filter_map(written => written.error).first(),
    section: ranked.filter_map(written => written.section).first(),
    is_streamed: ranked.filter_map(written => written.is_streamed).first(),
    query: ranked.filter_map(written => written.query).first(),
  }
}
