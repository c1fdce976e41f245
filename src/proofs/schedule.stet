// Why working through the queries in order gives each its run, and why a circle has no such order.
part of schedule

spec fn is_running_order(order: [QueryId], queries: [Query]) -> Bool {
  order.size == queries.size
    and (every id in 0..queries.size { order.has(id) })
    and every position, id in order {
      id < queries.size and every other in queries[id].after { order[..position].has(other) }
    }
}

proof fn order_rules_out_circles(order: [QueryId], queries: [Query]) {
  require is_running_order(order, queries)
  claim every ids: List<QueryId> { not is_circle(ids, queries) } by {
    if is_circle(ids, queries) {
      circle_never_runs(queries, ids, order, order.size)
      prove order.has(ids[0]) and ids.has(ids[0])
    }
  }
}

proof fn circle_never_runs(queries: [Query], circle: [QueryId], order: [QueryId], count: Int) {
  require is_circle(circle, queries), is_running_order(order, queries), 0 <= count <= order.size
  claim every id in order[..count] { not circle.has(id) }

  if count > 0 { circle_never_runs(queries, circle, order, count - 1) }
}

spec fn has_real_culprit(run: Run, queries: [Query]) -> Bool {
  if run.culprit() is some(:error_of(id)) { id < queries.size and queries[id].error is not none }
}

spec fn is_right(runs: Map<QueryId, Run>, queries: [Query], id: QueryId) -> Bool {
  id < queries.size
    and runs.has(id)
    and (every other in queries[id].after { runs.has(other) })
    and runs[id].follows(queries[id], id, queries[id].after.map(other => runs[other]))
    and has_real_culprit(runs[id], queries)
}

spec fn are_right_so_far(runs: Map<QueryId, Run>, queries: [Query]) -> Bool {
  every id, _ in runs { is_right(runs, queries, id) }
}

// The order isn't known to list a query just once, but a second turn would give the same run.
proof fn run_is_added(
  before: Map<QueryId, Run>,
  after: Map<QueryId, Run>,
  queries: [Query],
  id: QueryId,
) {
  require are_right_so_far(before, queries), id < queries.size, after.has(id)
  require every other: QueryId { other == id or after.get(other) == before.get(other) }
  require every other in queries[id].after { before.has(other) }
  require after[id].follows(queries[id], id, queries[id].after.map(other => before[other]))
  claim are_right_so_far(after, queries)

  if before.has(id) {
    only_one_run_follows(
      before[id],
      after[id],
      queries[id],
      id,
      queries[id].after.map(other => before[other]),
    )
  }

  prove every own, _ in after { is_right(after, queries, own) } by {
    prove queries[own].after.map(other => after[other])
      == queries[own].after.map(other => before[other])
  }
}

proof fn listed_runs_follow(runs: Map<QueryId, Run>, listed: [Run], queries: [Query]) {
  require are_right_so_far(runs, queries), listed.size == queries.size
  require every id, run in listed { runs.has(id) and run == runs[id] }
  claim every id, query in queries {
    (every other in query.after { other < listed.size })
      and listed[id].follows(query, id, query.after.map(other => listed[other]))
  }
}

proof fn only_one_run_follows(a: Run, b: Run, query: Query, id: QueryId, awaited: [Run]) {
  require a.follows(query, id, awaited), b.follows(query, id, awaited)
  claim a == b
}

// The next query in the order waits for the same runs in both, so it has the same run itself.
proof fn runs_agree_so_far(limited: Schedule, free: Schedule, count: Int) {
  require differ_only_in_deadlines(limited.queries, free.queries)
  require meets_deadlines(free.runs, limited.queries), 0 <= count <= free.order.size
  claim every id in free.order[..count] { limited.runs[id] == free.runs[id] }

  if count > 0 {
    runs_agree_so_far(limited, free, count - 1)
    id = free.order[count - 1]
    query = limited.queries[id]
    awaited = query.after.map(other => free.runs[other])
    only_one_run_follows(limited.runs[id], free.runs[id], query, id, awaited)
  }
}
