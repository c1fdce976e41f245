test "each kind of chunk is written as it was read" {
  line = each(
    `{"at":0,"id":0,"value":{"feed":{"$list":1}}}`,
    `{"at":0,"id":0,"value":null}`,
    `{"at":80,"id":1,"add":null}`,
    `{"at":80,"id":1,"end":true}`,
    `{"at":80,"id":1,"end":true,"count":0}`,
    `{"at":9223372036854775807,"id":2,"error":"timed out"}`,
  )
  expect parse(line).line() == "{line}\n"
}

test "no message breaks out of its frame" (at: Time, id: Id, message: Text) {
  sent = Chunk { at, id, event: :error(message + "\n") }
  expect sent.line().count("\n") == 1
  expect parse(sent.line()) == sent
}

// Turns any fragment into one that a result could give, with JSON scalars and a name for each
// member.
fn made_valid(content: Fragment) -> Fragment {
  match content {
    :scalar(text) => :scalar(json.quote(text))
    :group(:list, children) => :group(:list, children.map(made_valid))
    :group(:object(names), children) => {
      distinct = List.filled_by(
        children.size,
        index => "$".repeat(index % 3) + (names.get(index) else "") + "-{index}",
      )
      :group(:object(distinct), children.map(made_valid))
    }
    :section(need, inner) => :section(need, made_valid(inner))
    :placeholder(_, _) => content
  }
}

test "any chunk reads back from its one line" (at: Time, id: Id, drawn: Fragment, count: Count?) {
  content = made_valid(drawn)
  sent = Chunk { at, id, event: each(Event.value(content), :add(content), :end(count)) }
  expect sent.line().count("\n") == 1
  expect parse(sent.line()) == sent
}

test "a malformed chunk is refused" {
  line = each(
    `[]`,
    `{"at":0,"id":0}`,
    `{"at":0,"value":1,"end":true}`,
    `{"at":-1,"id":0,"value":1}`,
    `{"at":0,"id":0,"value":1,"error":"x"}`,
    `{"at":0,"id":0,"end":false}`,
    `{"at":0,"id":0,"error":null}`,
    `{"at":0,"id":0,"valeu":1}`,
    `{"at":0,"id":0,"value":12`,
  )
  expect parse(line) fails json.Error { .. }
}

test "a count is a whole number of 0 or more" {
  count = each("-1", "1.5", `"1"`, "null", "true", "[]", "9223372036854775808")
  expect parse(`{"at":0,"id":1,"end":true,"count":` + count + "}") fails json.Error {
    path: "count",
    cause: :invalid,
    ..,
  }
}

test "only an end has a count" {
  rest = each("", `,"value":1`, `,"add":1`, `,"error":"x"`, `,"end":false`, `,"end":true,"add":1`)
  expect parse(`{"at":0,"id":1,"count":0` + rest + "}") fails json.Error { .. }
}
