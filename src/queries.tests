fn queries_of(source: Str) -> Queries { read(json.parse(source).root()) }

test "a query may wait for one that's written after it" {
  found = queries_of(
    `{"Az_0-9":{"after":["c","b"],"takes":0,"error":""},"b":{"takes":7},"c":{"after":[],"takes":1}}`
  )
  expect found.schedule.queries == [
    Query { name: "Az_0-9", after: [2, 1], takes: 0, error: "" },
    Query { name: "b", takes: 7 },
    Query { name: "c", takes: 1 },
  ]
  expect found.find("b") == 1 and found.find("B") is none
}

test "a bad name is refused" {
  name = each("", "a b", "a.b", "é", "*", "/a")
  expect queries_of("\{\"{name}\":\{\"takes\":1}}") fails BadQuery { .. }
}

test "an unknown or repeated name in `after` is refused" {
  expect queries_of(`{"a":{"after":["x"],"takes":1}}`) fails BadQuery {
    name: "a",
    reason: `waits for "x", which isn't a query`,
  }

  expect queries_of(
    `{"a":{"after":["b","c","b"],"takes":1},"b":{"takes":1},"c":{"takes":1}}`
  ) fails BadQuery { name: "a", reason: `waits for "b" twice` }
}

test "a malformed query is refused" {
  query = each(
    `null`,
    `{}`,
    `{"takes":null}`,
    `{"takes":-1}`,
    `{"takes":1.5}`,
    `{"takes":"1"}`,
    `{"takes":9223372036854775808}`,
    `{"takes":1,"afetr":[]}`,
    `{"takes":1,"after":"a"}`,
    `{"takes":1,"after":[null]}`,
    `{"takes":1,"error":true}`,
  )
  expect queries_of("\{\"a\":{query}}") fails json.Error { .. }
}
