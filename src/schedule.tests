test "a query starts when the last that it waits for has ended, in any order" {
  timed = Schedule([
    Query { name: "page", after: [3, 2, 1], takes: 5 },
    Query { name: "posts", after: [3], takes: 20 },
    Query { name: "ads", takes: 60 },
    Query { name: "auth", takes: 40 },
  ])
  expect timed.runs == [
    Run { start: 60, end: 65, culprit: none, previous: 2 },
    Run { start: 40, end: 60, culprit: none, previous: 3 },
    Run { start: 0, end: 60, culprit: none, previous: none },
    Run { start: 0, end: 40, culprit: none, previous: none },
  ]
  expect timed.chain(0) == [2, 0] and timed.chain(3) == [3]
}

test "a skipped query takes the earliest failure, and the first listed on a tie" {
  timed = Schedule([
    Query { name: "slow", takes: 500 },
    Query { name: "stock", takes: 90, error: "stock down" },
    Query { name: "tax", takes: 40, error: "tax down" },
    Query { name: "prices", takes: 40, error: "prices down" },
    Query { name: "sum", after: [0, 1, 3, 2], takes: 5, error: "its own" },
    Query { name: "total", after: [4], takes: Int.max_value() },
  ])
  expect timed.runs[4] == Run { start: none, end: 40, culprit: 3, previous: 3 }
  expect timed.runs[5] == Run { start: none, end: 40, culprit: 3, previous: 4 }
  expect timed.error(5) == "prices down" and timed.error(0) is none
  expect timed.chain(5) == [3, 4, 5]
}

test "a circle is refused and spelled out, even if a failure would have skipped it" {
  expect Schedule([
    Query { name: "outside", after: [2], takes: 0 },
    Query { name: "down", takes: 0, error: "down" },
    Query { name: "a", after: [1, 3], takes: 0 },
    Query { name: "b", after: [2], takes: 0 },
  ]) fails BadQuery { name: "a", reason: "waits for itself: a -> b -> a" }
  expect Schedule([Query { name: "a", after: [0], takes: 0 }]) fails BadQuery { name: "a", .. }
}

test "a query may end at the largest time, and no later" {
  first = Query { name: "first", takes: Int.max_value() - 1 }
  expect Schedule([first, Query { name: "last", after: [0], takes: 1 }]).runs[1].end
    == Int.max_value()
  expect Schedule([first, Query { name: "last", after: [0], takes: 2 }]) fails BadQuery {
    name: "last",
    ..,
  }
}
