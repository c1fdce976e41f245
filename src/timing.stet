// Works out when a part is ready or fails, from its merged entry and its query's run.
import ./chunk { Time }
import ./fragment { Need }
import ./merging { MergedEntry }
import ./schedule { Run, Schedule }

// A merged entry, with its defaults and its query's outcome filled in.
pub data TimedEntry {
  ready: Time = 0,
  error: Text? = none,  // The part fails with this when it would have been ready.
  section: Need? = none,
  is_streamed: Bool = false,
}

// Writes the entry out with a plain time and error. Returns none if the time is too late.
pub fn timed(merged: MergedEntry, schedule: Schedule) -> TimedEntry? {
  claim if result is some(entry) {
    entry.section == merged.section and entry.is_streamed == (merged.is_streamed == true)
  }

  claim if result is some(entry) {
    entry.ready == plain_time(merged, schedule) and entry.error == plain_error(merged, schedule)
  } else {
    plain_time(merged, schedule) > Int.max_value()
  }

  own = TimedEntry {
    ready: merged.ready else 0,
    error: merged.error,
    section: merged.section,
    is_streamed: merged.is_streamed else false,
  }

  id = merged.query else return own
  end = schedule.runs[id].end
  if schedule.error(id) is some(error) { return TimedEntry { ..own, ready: end, error } }
  TimedEntry { ..own, ready: try end.checked_add(own.ready) }
}

pub spec fn plain_time(merged: MergedEntry, schedule: Schedule) -> Int {
  run = query_run(merged, schedule) else return merged.ready else 0
  if run.culprit() is none { run.end + (merged.ready else 0) } else { run.end }
}

pub spec fn plain_error(merged: MergedEntry, schedule: Schedule) -> Text? {
  culprit = query_run(merged, schedule)?.culprit() else return merged.error
  match culprit {
    :error_of(failed) => schedule.queries[failed].error
    :deadline => "deadline passed"
  }
}

pub spec fn query_run(merged: MergedEntry, schedule: Schedule) -> Run? {
  schedule.runs.get(try merged.query)
}
