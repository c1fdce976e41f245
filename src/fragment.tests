fn parse(text: Str) -> Fragment { read(json.parse(text).root()) }

fn written(fragment: Fragment) -> Text {
  var out = ""
  fragment.write(edit out)
  out
}

test "markers are read as placeholders and sections" {
  expect parse(`{"$wait":3}`) == :placeholder(:value, 3)
  expect parse(`{"$optional":{"$list":4}}`) == :section(:optional, :placeholder(:list, 4))
  expect parse(`{"$section":null}`) == :section(:required, :scalar("null"))
}

test "data that looks like a marker stays data" {
  expect parse(`{"$$wait":3}`) == :group(:object(["$wait"]), [:scalar("3")])
  expect parse(`"$wait"`) == :scalar(`"$wait"`)
}

test "a fragment is written as it was read" {
  text = each(
    `{"b":[1.50,-0,1e400,12345678901234567890123],"a":{},"":[]}`,
    `[{"$section":{"$wait":1}},{"$optional":[{"$list":2}]}]`,
    `{"$$":"a\nb","$$$x":"\ud83d"}`,
  )
  expect written(parse(text)) == text
}

test "any name reads back" (name: Text) {
  fragment = Fragment.group(:object([each("", "$", "$$") + name]), [:scalar("1")])
  expect parse(written(fragment)) == fragment
}

test "a malformed marker is refused" {
  text = each(`{"$wait":-1}`, `{"$wait":"1"}`, `{"a":1,"$wait":1}`, `{"$other":1}`, `{"$":1}`)
  expect parse(text) fails json.Error { .. }
}
