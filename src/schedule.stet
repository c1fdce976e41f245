// Works out when each query runs, from what it waits for and how long it takes.
import graph
import ./chunk { Time }

// A query's index in the list of them all.
pub type QueryId = Size

pub data Query {
  name: Text,
  after: List<QueryId> = [],
  takes: Time,
  error: Text? = none,  // The query fails with this when it would have ended.
}

pub data Run {
  start: Time?,        // It's none if the query was skipped.
  end: Time,           // when it ended or failed
  culprit: QueryId?,   // the query whose error it failed with, which may be itself
  previous: QueryId?,  // the query that stands before it in a chain
}

// Each query has the run at its own index.
pub type Schedule { pub readonly queries: List<Query>, pub readonly runs: List<Run> }

pub data BadQuery { name: Text, reason: Text }

pub fn Schedule.new(take queries: List<Query>) -> Schedule {
  var runs = Map<QueryId, Run>()
  for id in running_order(queries) { runs[id] = run_of(queries[id], id, runs) }
  Schedule { runs: List.filled_by(queries.size, id => runs[id]), queries }
}

// Returns every query, each after those that it waits for.
fn running_order(queries: [Query]) -> List<u32> {
  waits = graph.Graph.of(queries, (edges, query) => {
    for id in query.after { edges.add(id) }
  })

  waits.reverse_toposort() catch circle {
    names = circle.nodes.map(id => queries[id].name)
    fail BadQuery { name: names[0], reason: "waits for itself: {names.join(" -> ")} -> {names[0]}" }
  }
}

// `runs` has the queries that this one waits for. Of those that tie, the first in `after` counts.
fn run_of(query: Query, id: QueryId, runs: Map<QueryId, Run>) -> Run {
  failed = query.after.filter(other => runs[other].culprit is not none)
  if failed.min_by(other => runs[other].end) is some(first) {
    return Run { ..runs[first], start: none, previous: first }
  }

  previous = query.after.max_by(other => runs[other].end)
  start = if previous is some(last) { runs[last].end } else { 0 }
  end = start.checked_add(query.takes)
    else fail BadQuery { name: query.name, reason: "would end after {Int.max_value()} ms" }
  Run { start, end, culprit: if query.error is none { none } else { id }, previous }
}

// Returns the message that the query fails with, if it fails or is skipped.
pub fn Schedule.error(self, id: QueryId) -> Text? { @queries[try @runs[id].culprit].error }

// Returns the queries that decided when `last` ended or failed, in the order that they did.
pub fn Schedule.chain(self, last: QueryId) -> List<QueryId> {
  var backward: List<QueryId> = [last], first = last
  while @runs[first].previous is some(previous) {
    first = previous
    backward.push(first)
  }

  backward.reversed()
}
