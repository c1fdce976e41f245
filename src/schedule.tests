test "a query starts when the last that it waits for has ended, in any order" {
  schedule = Schedule([
    Query { name: "page", after: [3, 2, 1], takes: 5 },
    Query { name: "posts", after: [3], takes: 20 },
    Query { name: "ads", takes: 60 },
    Query { name: "auth", takes: 40 },
  ])
  expect schedule.runs == [
    Run { outcome: :ended(60), end: 65, previous: 2 },
    Run { outcome: :ended(40), end: 60, previous: 3 },
    Run { outcome: :ended(0), end: 60, previous: none },
    Run { outcome: :ended(0), end: 40, previous: none },
  ]
  expect schedule.chain(0) == [2, 0] and schedule.chain(3) == [3]
}

test "a skipped query takes the earliest failure, and the first listed on a tie" {
  schedule = Schedule([
    Query { name: "slow", takes: 500 },
    Query { name: "stock", takes: 90, error: "stock down" },
    Query { name: "tax", takes: 40, error: "tax down" },
    Query { name: "prices", takes: 40, error: "prices down" },
    Query { name: "sum", after: [0, 1, 3, 2], takes: 5, error: "its own" },
    Query { name: "total", after: [4], takes: Int.max_value() },
  ])
  expect schedule.runs[4] == Run { outcome: :skipped(:error_of(3)), end: 40, previous: 3 }
  expect schedule.runs[5] == Run { outcome: :skipped(:error_of(3)), end: 40, previous: 4 }
  expect schedule.error(5) == "prices down" and schedule.error(0) is none
  expect schedule.chain(5) == [3, 4, 5]
}

test "a circle is refused and spelled out, even if a failure would have skipped it" {
  expect Schedule([
    Query { name: "outside", after: [2], takes: 0 },
    Query { name: "down", takes: 0, error: "down" },
    Query { name: "a", after: [1, 3], takes: 0 },
    Query { name: "b", after: [2], takes: 0 },
  ]) fails BadQuery { name: "a", reason: "waits for itself: a -> b -> a" }
  expect Schedule([Query { name: "a", after: [0], takes: 0 }]) fails BadQuery { name: "a", .. }
}

test "a query may end at the largest time, and no later" {
  first = Query { name: "first", takes: Int.max_value() - 1 }
  expect Schedule([first, Query { name: "last", after: [0], takes: 1 }]).runs[1].end
    == Int.max_value()
  expect Schedule([first, Query { name: "last", after: [0], takes: 2 }]) fails BadQuery {
    name: "last",
    ..,
  }
}

// Returns the run of a query that waits for one that ends at 40, or fails then with `error`.
fn after_40(takes: Time, deadline: Time, error: Text? = none) -> Run {
  Schedule([
    Query { name: "auth", takes: 40, error },
    Query { name: "bids", after: [0], takes, deadline },
  ]).runs[1]
}

test "a query may end at its deadline, and otherwise fails then" {
  expect after_40(takes: 10, deadline: 50) == Run { outcome: :ended(40), end: 50, previous: 0 }
  expect after_40(takes: 0, deadline: 40) == Run { outcome: :ended(40), end: 40, previous: 0 }

  deadline = each(40, 49)
  expect after_40(10, deadline)
    == Run { outcome: :failed(40, :deadline), end: deadline, previous: 0 }
}

test "a query that's still waiting at its deadline fails then, and never starts" {
  deadline = each(0, 39)
  cut = Run { outcome: :still_waiting, end: deadline, previous: 0 }
  expect after_40(each(0, Int.max_value()), deadline) == cut
  expect after_40(0, deadline, error: "down") == cut
}

test "a query that's skipped just at its deadline takes the other's failure" {
  expect after_40(takes: 10, deadline: 40, error: "down")
    == Run { outcome: :skipped(:error_of(0)), end: 40, previous: 0 }
}

test "even the largest deadline cuts short a sum that would be too late" {
  expect after_40(takes: Int.max_value(), deadline: Int.max_value())
    == Run { outcome: :failed(40, :deadline), end: Int.max_value(), previous: 0 }
}
