// Works out when each query runs, from what it waits for, how long it takes and its deadline.
part proofs/schedule

import graph
import ./chunk { Time }

// A query's index in the list of them all.
pub type QueryId = Size

pub data Query {
  name: Text,
  after: List<QueryId> = [],
  takes: Time,
  error: Text? = none,     // The query fails with this when it would have ended.
  deadline: Time? = none,  // It counts from the request, and not from the query's start.
}

// What a query failed with. A skipped query has the same one as the query whose failure it took.
pub type Culprit = error_of(QueryId) | deadline

// What became of a query.
pub type Outcome =
  | ended(start: Time)
  | failed(start: Time, culprit: Culprit)  // with its own error, or cut short by its deadline
  | skipped(culprit: Culprit)              // It took the failure of one that it waited for.
  | still_waiting                          // Its deadline passed before it could start.

pub data Run {
  outcome: Outcome,
  end: Time,           // when it ended, failed or was skipped
  previous: QueryId?,  // the query that stands before it in a chain
}

// Returns none if the query never started.
pub spec fn Run.start(self) -> Time? {
  match @outcome {
    :ended(start) | :failed(start, _) => start
    :skipped(_) | :still_waiting => none
  }
}

pub fn Run.culprit(self) -> Culprit? {
  claim (result is none) == (@outcome is :ended(_))
  claim if @outcome is :failed(_, own) | :skipped(own) { result == own }
  claim if @outcome is :still_waiting { result is some(:deadline) }

  match @outcome {
    :ended(_) => none
    :failed(_, culprit) | :skipped(culprit) => culprit
    :still_waiting => Culprit.deadline
  }
}

// Each query has the run at its own index.
pub type Schedule {
  pub readonly queries: List<Query>,
  pub readonly runs: List<Run>,
  order: ProofOnly<List<QueryId>>,  // Proofs go through the queries in this order.
}
  claim is_running_order(@order, @queries)
  claim @runs.size == @queries.size
  claim every query in @queries {
    every other in query.after { other < @runs.size }
  }
  claim every id, query in @queries {
    @runs[id].follows(query, id, query.after.map(other => @runs[other]))
  }
  claim every run in @runs { has_real_culprit(run, @queries) }

  // No query starts before all that it waits for have ended.
  claim every id, query in @queries {
    if @runs[id].start() is some(start) {
      every other in query.after { @runs[other].culprit() is none and @runs[other].end <= start }
    }
  }

  // No query runs past its deadline, or starts after it.
  claim every id, query in @queries {
    if query.deadline is some(deadline) { (@runs[id].start() else 0) <= @runs[id].end <= deadline }
  }

  // A chain never hides a slower query, except behind the failure that a skipped query took.
  claim every id, query in @queries {
    if @runs[id].previous is some(shown) {
      query.after.has(shown)
        and (@runs[id].took_failure_of(@runs[shown])
          or every other in query.after { @runs[other].end <= @runs[shown].end })
    }
  }

pub spec fn Run.took_failure_of(self, other: Run) -> Bool {
  @outcome is :skipped(culprit) and other.culprit() == culprit and @end == other.end
}

pub data BadQuery { name: Text, reason: Text }

pub fn Schedule.new(take queries: List<Query>) -> Schedule {
  claim if succeeds { result.queries == old queries }
  claim every ids: List<QueryId> {
    if is_circle(ids, old queries) { fails }
  }

  var runs = Map<QueryId, Run>()
  order = running_order(queries)
  proof order_rules_out_circles(order, queries)
  for position, id in order {
    invariant are_right_so_far(runs, queries)

    // So each query finds the runs of those that it waits for.
    invariant every done in order[..position] { runs.has(done) }

    run = run_of(queries[id], id, queries[id].after.map(other => runs[other]))
    spec before = runs
    runs[id] = run
    proof run_is_added(before, runs, queries, id)
  }

  listed = List.filled_by(queries.size, id => runs[id])
  proof listed_runs_follow(runs, listed, queries)
  Schedule { runs: listed, queries, order: proof_only(order) }
}

// If every query ends, fails or is skipped by its deadline anyway, the deadlines change nothing.
pub proof fn met_deadlines_change_nothing(limited: Schedule, free: Schedule) {
  require differ_only_in_deadlines(limited.queries, free.queries)
  require meets_deadlines(free.runs, limited.queries)
  claim limited.runs == free.runs
  claim every id in 0..free.runs.size { limited.error(id) == free.error(id) }

  runs_agree_so_far(limited, free, free.order.size)
}

// Whether `free` is `limited` with its deadlines left out.
pub spec fn differ_only_in_deadlines(limited: [Query], free: [Query]) -> Bool {
  free.size == limited.size
    and every id, query in limited { free[id] == Query { ..query, deadline: none } }
}

pub spec fn meets_deadlines(runs: [Run], queries: [Query]) -> Bool {
  runs.size == queries.size and every id, query in queries {
    if query.deadline is some(deadline) { runs[id].end <= deadline }
  }
}

// Whether each of these queries waits for one of them, as those in a circle of any length do.
pub spec fn is_circle(ids: [QueryId], queries: [Query]) -> Bool {
  not ids.is_empty() and every id in ids {
    id < queries.size and any other in queries[id].after { ids.has(other) }
  }
}

// Returns every query, each after those that it waits for.
fn running_order(queries: [Query]) -> List<QueryId> {
  claim if succeeds { is_running_order(result, queries) }

  waits = graph.Graph.from_edges(queries.size, all_waits(queries))
    else panic("a plan's queries are known, and it's under 1 GiB")
  order = waits.reverse_toposort() catch circle {
    names = circle.nodes.map(id => queries[id].name)
    fail BadQuery { name: names[0], reason: "waits for itself: {names.join(" -> ")} -> {names[0]}" }
  }

  order.map(id => QueryId(id))
}

// Pairs each query with each one that it waits for.
fn all_waits(queries: [Query]) -> List<(Int, Int)> {
  claim every id, query in queries {
    every other in query.after { result.has((id, other)) }
  }

  var waits = List<(Int, Int)>()
  for id, query in queries {
    waits.append(query.after.map(other => (Int(id), Int(other))))
  }

  waits
}

// Whether this is the query's run, given the runs of those in its `after`.
pub spec fn Run.follows(self, query: Query, id: QueryId, awaited: [Run]) -> Bool {
  if awaited.size != query.after.size { return false }
  if awaited.is_empty() { return @previous is none and @runs_from(0, query, id) }
  any index, other in awaited {
    @previous == query.after[index]
      and if has_failure_by(awaited, query.deadline) {
        is_first_failure(awaited, index) and @took_failure_of(other)
      } else {
        is_last_to_end(awaited, index) and @runs_from(other.end, query, id)
      }
  }
}

pub spec fn has_failure_by(runs: [Run], deadline: Time?) -> Bool {
  any run in runs {
    run.culprit() is not none and if deadline is some(at) { run.end <= at }
  }
}

// Whether this is the run of a query whose wait is over at `start`.
pub spec fn Run.runs_from(self, start: Time, query: Query, id: QueryId) -> Bool {
  due = start + query.takes
  if query.deadline is some(at) and at < start {
    @end == at and @outcome is :still_waiting
  } else if query.deadline is some(at) and at < due {
    @end == at and @outcome == :failed(start, :deadline)
  } else if query.error is none {
    @end == due and @outcome == :ended(start)
  } else {
    @end == due and @outcome == :failed(start, :error_of(id))
  }
}

// Whether the run at `index` ended or failed last, or ties and is listed ahead.
pub spec fn is_last_to_end(runs: [Run], index: Int) -> Bool {
  last = runs.get(index) else return false
  (every other in runs { other.end <= last.end })
    and every ahead in 0..index { runs[ahead].end < last.end }
}

// Whether the run at `index` failed before the others that did, or ties and is listed ahead.
pub spec fn is_first_failure(runs: [Run], index: Int) -> Bool {
  first = runs.get(index) else return false
  first.culprit() is not none and every position, other in runs {
    if other.culprit() is not none {
      first.end < other.end or (first.end == other.end and index <= position)
    }
  }
}

// `awaited` has the run of each query in `after`. Of those that tie, the first counts.
fn run_of(query: Query, id: QueryId, awaited: [Run]) -> Run {
  proved require awaited.size == query.after.size
  claim if succeeds { result.follows(query, id, awaited) }
  claim fails
    == (query.deadline is none
      and awaited.all(run => run.culprit() is none)
      and any run in awaited { run.end + query.takes > Int.max_value() })

  // The wait is over at the first failure, or else when the last of them has ended.
  failure = first_failure(awaited)
  last = awaited.find_max_by(run => run.end)
  wait_end = if (failure else last) is some(index) { awaited[index].end } else { 0 }
  slowest = last.map(index => query.after[index])
  if query.deadline_before(wait_end) is some(deadline) {
    return Run { outcome: :still_waiting, end: deadline, previous: slowest }
  }

  if failure is some(index) and awaited[index].culprit() is some(culprit) {
    return Run { outcome: :skipped(culprit), end: wait_end, previous: query.after[index] }
  }

  started_run(query, id, wait_end, slowest)
}

// Returns the index of the run that failed earliest, if any did.
fn first_failure(runs: [Run]) -> Size? {
  // False sorts before true, so the earliest failure comes ahead of any run that ended well.
  index = try runs.find_min_by(run => (run.culprit() is none, run.end))
  if runs[index].culprit() is none { none } else { index }
}

fn started_run(query: Query, id: QueryId, start: Time, previous: QueryId?) -> Run {
  // The sum may pass the largest time, which does no harm if a deadline cuts the query short.
  due = i128(start) + query.takes
  if query.deadline_before(due) is some(deadline) {
    return Run { outcome: :failed(start, :deadline), end: deadline, previous }
  }

  end = Int.of(due)
    else fail BadQuery { name: query.name, reason: "would end after {Int.max_value()} ms" }
  outcome: Outcome = if query.error is none { :ended(start) } else { :failed(start, :error_of(id)) }
  Run { outcome, end, previous }
}

// Returns the deadline if it passes before `time`. What happens just at the deadline is in time.
fn Query.deadline_before(self, time: i128) -> Time? {
  if @deadline is some(deadline) and deadline < time { deadline } else { none }
}

// Returns the message that the query fails with, if it fails or is skipped.
pub fn Schedule.error(self, id: QueryId) -> Text? {
  claim (result is none) == (@runs[id].culprit() is none)

  match try @runs[id].culprit() {
    :error_of(failed) => @queries[failed].error
    :deadline => "deadline passed"
  }
}

// Returns the queries that led to `last`, each before the one that it kept waiting.
pub fn Schedule.chain(self, last: QueryId) -> List<QueryId> {
  claim result.last() == last and every id in result { id < @runs.size }

  // It begins at 0 and has no gap.
  claim @runs[result[0]].start() == 0
  claim every index in 1..result.size { @is_link(result[index - 1], result[index]) }

  var backward: List<QueryId> = [last], first = last
  while @runs[first].previous is some(previous) {
    invariant backward.first() == last and backward.last() == first
    invariant every index in 1..backward.size { @is_link(backward[index], backward[index - 1]) }

    first = previous
    backward.push(first)
  }

  backward.reversed()
}

// Whether `later` waits for `earlier`, and starts or is skipped just as that ends or fails,
// unless it has already failed at its own deadline without starting.
pub spec fn Schedule.is_link(self, earlier: QueryId, later: QueryId) -> Bool {
  run = @runs.get(later) else return false
  run.previous == earlier
    and @queries[later].after.has(earlier)
    and if @queries[later].deadline is some(deadline) and deadline < @runs[earlier].end {
      run.outcome is :still_waiting and run.end == deadline
    } else {
      (run.start() else run.end) == @runs[earlier].end
    }
}
