fn plan_of(source: Str) -> Plan {
  read(source, json.parse(`{"a/b":{"~":1},"feed":[1,2],"":null}`).root())
}

test "a pointer finds its part" {
  plan = plan_of(
    `{"":{"ready":1},"/":{"ready":2},"/a~1b/~0":{"ready":3,"error":"x"},`
      + `"/feed/1":{"section":"optional"},"/feed":{"stream":true}}`
  )
  expect plan.entry == Entry { ready: 1 }
  expect plan.child("").entry == Entry { ready: 2 }
  expect plan.child("a/b").entry == Entry {}
  expect plan.child("a/b").child("~").entry == Entry { ready: 3, error: "x" }
  expect plan.child("feed").entry == Entry { is_streamed: true }
  expect plan.child("feed").child("0").entry == Entry {}
  expect plan.child("feed").child("1").entry == Entry { section: :optional }
}

test "a pointer to nothing is refused" {
  pointer = each("/fed", "/feed/2", "/feed/01", "/feed/-", "/feed/0/x", "/a", "/a~1b/~")
  expect plan_of("\{\"{pointer}\":\{}}") fails BadPlan { reason: "isn't in the result", .. }
}

test "a refusal spells the pointer as the plan did" {
  expect plan_of(`{"/a~1b/~":{}}`) fails BadPlan { pointer: "/a~1b/~", .. }
  expect plan_of(`{"/a~1b/~0":{"stream":true}}`) fails BadPlan { pointer: "/a~1b/~0", .. }
}

test "an entry that doesn't suit its part is refused" {
  source = each(`{"feed":{}}`, `{"/a~1b":{"stream":true}}`, `{"":{"section":"optional"}}`)
  expect plan_of(source) fails BadPlan { .. }
}

test "a malformed plan is refused" {
  source = each(
    `[]`,
    `{"/feed":5}`,
    `{"/feed":null}`,
    `{"/feed":{"redy":5}}`,
    `{"/feed":{"ready":-5}}`,
    `{"/feed":{"ready":0.5}}`,
    `{"/feed":{"section":"maybe"}}`,
    `{"/feed":{"ready":1},"/feed":{"ready":2}}`,
  )
  expect plan_of(source) fails json.Error { .. }
}
