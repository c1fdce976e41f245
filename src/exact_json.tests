test "half a surrogate pair is kept in a value, and refused in a name" {
  kept = `{"a\":":"\ud83d:","b":1}`
  expect parse(kept, 9).json() == kept
  expect parse(`{"a\\":1, "\ud83d" :1}`, 9) fails json.Error { .. }
}

test "a name with half a surrogate pair is found by its byte, and isn't called a repeat" {
  _ = parse(each(`[{"\ud800":1}]`, `[{"\ud800":1,"\ud801":2}]`), 9) catch json.Error(problem) {
    expect problem.public_message() == "a member's name has half a surrogate pair, at byte 2"
    return
  }

  panic("it should have been refused")
}

expect parse(`{"a":1,"a":2}`, 9) fails Repeat { pointer: "/a", field: "a" }

expect parse(`{"a":[{"b/":1,"b/":2}],"a":3}`, 9) fails Repeat {
  pointer: "/a/0/b~1",
  field: "a[0].b/",
}

expect parse("[[[1]]]", 2) fails json.Error { cause: :too_deep, .. }
