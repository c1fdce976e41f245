// The results that most of these plans are for.
const object = `{"a/b":{"~":1},"feed":[1,2],"":null}`
const mixed_list = `[{"a":1},{"*":2},[3,4],5,[]]`

fn plan_for(result_json: Str, plan_json: Str) -> Plan {
  read(plan_json, exact_json.parse(result_json, max_result_depth).root()).plan
}

test "a pointer finds its part" {
  plan = plan_for(
    object,
    `{"":{"ready":1},"/":{"ready":2},"/a~1b/~0":{"ready":3,"error":"x"},`
      + `"/feed/1":{"section":"optional"},"/feed":{"stream":true}}`,
  )
  expect plan.entry == TimedEntry { ready: 1 }
  expect plan.child("").entry == TimedEntry { ready: 2 }
  expect plan.child("a/b").entry == TimedEntry {}
  expect plan.child("a/b").child("~").entry == TimedEntry { ready: 3, error: "x" }
  expect plan.child("feed").entry == TimedEntry { is_streamed: true }
  expect plan.child("feed").child("0").entry == TimedEntry {}
  expect plan.child("feed").child("1").entry == TimedEntry { section: :optional }
}

test "a pointer to nothing is refused" {
  pointer = each("/fed", "/feed/2", "/feed/01", "/feed/-", "/feed/0/x", "/a", "/a~1b/~")
  expect plan_for(object, "\{\"{pointer}\":\{}}") fails BadPlan {
    reason: "isn't in the result",
    ..,
  }
}

test "a refusal spells the pointer as the plan did" {
  expect plan_for(object, `{"/a~1b/~":{}}`) fails BadPlan { pointer: "/a~1b/~", .. }
  expect plan_for(object, `{"/a~1b/~0":{"stream":true}}`) fails BadPlan { pointer: "/a~1b/~0", .. }
}

test "an entry that doesn't suit its part is refused" {
  source = each(`{"feed":{}}`, `{"/a~1b":{"stream":true}}`, `{"":{"section":"optional"}}`)
  expect plan_for(object, source) fails BadPlan { .. }
}

test "a malformed plan is refused" {
  source = each(
    `[]`,
    `{"queries":[]}`,
    `{"/feed":{"query":5}}`,
    `{"/feed":5}`,
    `{"/feed":null}`,
    `{"/feed":{"redy":5}}`,
    `{"/feed":{"deadline":5}}`,
    `{"/feed":{"ready":-5}}`,
    `{"/feed":{"ready":0.5}}`,
    `{"/feed":{"section":"maybe"}}`,
  )
  expect plan_for(object, source) fails json.Error { .. }
  expect plan_for(object, `{"/feed":{"ready":1},"/feed":{"ready":2}}`) fails exact_json.Repeat {
    ..,
  }
}

// The query "up" ends at 40, and "down" fails at 70.
fn with_queries(entries: Str) -> Plan {
  plan_for(
    object,
    `{"queries":{"up":{"takes":40},"down":{"takes":70,"error":"no"}},` + entries + "}",
  )
}

test "a part's time counts from its query's end" {
  expect with_queries(`"":{"query":"up"}`).entry == TimedEntry { ready: 40 }
  expect with_queries(`"":{"query":"up","ready":2,"error":"own"}`).entry
    == TimedEntry { ready: 42, error: "own" }
}

test "a part fails with its query, whatever its own time and error" {
  expect with_queries(`"":{"query":"down","ready":9223372036854775807,"error":"own"}`).entry
    == TimedEntry { ready: 70, error: "no" }
}

test "a part may be ready at the largest time, and no later" {
  expect with_queries(`"":{"query":"up","ready":9223372036854775767}`).entry.ready
    == Int.max_value()
  expect with_queries(`"/feed":{"query":"up","ready":9223372036854775768}`) fails BadPlan {
    pointer: "/feed",
    ..,
  }
}

test "an entry's query has to exist" {
  expect plan_for(object, `{"/feed":{"query":"up"}}`) fails BadPlan {
    pointer: "/feed",
    reason: `waits for "up", which isn't a query`,
  }
}

test "a star passes over the items that lack the rest of its pointer" {
  plan = plan_for(mixed_list, `{"/*/a":{"ready":1},"/*/*":{"ready":2}}`)
  expect plan.child("0").child("a").entry == TimedEntry { ready: 1 }
  expect plan.child("1").child("*").entry == TimedEntry { ready: 2 }
  expect plan.child("2").child(each("0", "1")).entry == TimedEntry { ready: 2 }
  expect plan.child("3").entry == TimedEntry {}
}

test "0 and false win a merge, and null doesn't" {
  plan = plan_for(
    mixed_list,
    `{"/2/*":{"ready":9,"stream":true,"error":"x"},"/2/0":{"ready":0,"stream":false},`
      + `"/2/1":{"ready":null,"error":null,"stream":false}}`,
  )
  expect plan.child("2").child("0").entry == TimedEntry { ready: 0, error: "x" }
  expect plan.child("2").child("1").entry == TimedEntry { ready: 9, error: "x" }
}

test "an entry that reaches no part is refused by its whole pointer" {
  pointer = each("/*/b", "/*/b/c", "/0/*", "/3/*", "/**", "/*/2", "/9/*")
  expect plan_for(mixed_list, `{"/*/a":{},"` + pointer + `":{}}`) fails BadPlan {
    reason: "isn't in the result",
    ..,
  }

  expect plan_for(mixed_list, `{"/*/b/c":{}}`) fails BadPlan { pointer: "/*/b/c", .. }
}

test "of several entries that reach no part, the first in the plan is named" {
  expect plan_for(mixed_list, `{"/0/a":{},"/4/*":{},"/9/x":{},"/0/b":{},"/9":{}}`) fails BadPlan {
    pointer: "/9/x",
    ..,
  }
}

test "an entry is accepted if a star or 0 on an empty list is the first step to find nothing" {
  pointer = each("/4/*", "/4/0", "/4/0/*", "/4/0/1", "/4/*/a/0/*", "/4/*" + "/a".repeat(100_000))
  plan = plan_for(
    mixed_list,
    `{"` + pointer + `":{"ready":5,"error":"x","stream":true,"section":"optional"}}`,
  )
  expect plan.entry == TimedEntry {} and plan.child("4").entry == TimedEntry {}
}

test "an empty list excuses no other step" {
  pointer = each(
    "/4/1",
    "/4/1/*",
    "/4/00",
    "/4/-0",
    "/0/0",
    "/3/0",
    "/*/0/b",
    "/4/",
    "/*/*/b",
    "/*/*/*",
    "/*".repeat(100_000),
  )
  expect plan_for(mixed_list, `{"/4/*":{},"` + pointer + `":{}}`) fails BadPlan {
    reason: "isn't in the result",
    ..,
  }
}

test "an entry behind an empty list still has its fields and its query checked" {
  expect plan_for(
    mixed_list,
    each(`{"/4/*":{"ready":-1}}`, `{"/4/*":{"redy":1}}`),
  ) fails json.Error { .. }
  expect plan_for(mixed_list, `{"/4/*":{"query":"up"}}`) fails BadPlan {
    pointer: "/4/*",
    reason: `waits for "up", which isn't a query`,
  }
}

test "a merged entry that doesn't suit its part names the pointer that's at fault" {
  expect plan_for(mixed_list, `{"/0":{"ready":1},"/*":{"stream":true}}`) fails BadPlan {
    pointer: "/*",
    reason: `reaches "/0", which isn't a list, so it can't be streamed`,
  }

  expect with_queries(
    `"/feed/*":{"ready":9223372036854775807},"/feed/1":{"query":"up"}`
  ) fails BadPlan {
    pointer: "/feed/*",
    reason: `reaches "/feed/1", which would be ready after 9223372036854775807 ms`,
  }
}

// Returns a result that has a list of one item for each `*` or `0`, and an object for each name.
fn result_along(steps: [Str], innermost: Str) -> Text {
  step = steps.first() else return innermost
  inner = result_along(steps[1..], innermost)
  if step is "*" | "0" { "[{inner}]" } else { "\{\"{step}\":{inner}}" }
}

table Step   | text: Str {
  every_item | "*"
  first_item | "0"
  member     | "a"
}

test "a plan that serves a list of one item also serves that list empty" (drawn: List<Step>) {
  steps = drawn.map(step => step.text)
  source = `{"` + steps.map(step => "/{step}").join("") + `":{"ready":5}}`
  expect plan_for(result_along(steps, "1"), source) succeeds
  for depth, step in drawn {
    if step is :member { continue }
    expect plan_for(result_along(steps[..depth], "[]"), source) succeeds
  }
}

test "each field that a plan may leave out may be null, which means the same" {
  // A field goes in place of the @.
  for (template, names) in [
    (`{@"":{"ready":1}}`, "queries"),
    (`{"/feed":{@"ready":1}}`, "error section stream query"),
    (`{"/feed":{@"stream":true}}`, "ready"),
    (`{"":{"query":"a"},"queries":{"a":{@"takes":1}}}`, "after error deadline"),
  ] {
    for name in names.words() {
      expect plan_for(object, template.replace("@", "\"{name}\":null,"))
        == plan_for(object, template.replace("@", ""))
    }
  }
}

test "a null entry, query or name in `after` is refused as wrong, and isn't said to be needed" {
  source =
    each(`{"/feed":null}`, `{"queries":{"a":null}}`, `{"queries":{"a":{"takes":1,"after":[null]}}}`)
  expect plan_for(object, source) fails json.Error { cause: :invalid, .. }
}
