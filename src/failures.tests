import ./chunk { Chunk }
import ./helpers { assembled }

// #1 is in no optional section, #2 and #4 are in one, and #3 is in one inside that.
const shell = `{"at":0,"id":0,"value":[{"$section":{"$wait":1}},{"$optional":`
  + `[{"$section":{"$wait":2}},{"$optional":[7,{"$wait":3}]},{"$list":4}]}]}`

fn after_failures(ids: [Int]) -> Text {
  var received = assembled([shell])
  for id in ids { received.accept(Chunk { at: 1, id, event: :error("e{id}") }) }
  apply(response.join(received)).json()
}

test "only the nearest optional section is replaced" {
  expect after_failures([3])
    == `[{"$wait":1},[{"$wait":2},{"$error":"e3","part":"/1/1/1"},[{"$more":4}]]]`
}

test "a failure passes through a required section, and out of a list" {
  expect after_failures([2]) == `[{"$wait":1},{"$error":"e2","part":"/1/0"}]`
  expect after_failures([4]) == `[{"$wait":1},{"$error":"e4","part":"/1/2"}]`
}

test "with no optional section around it, a failure replaces the whole response" {
  expect after_failures([3, 2, 1]) == `{"$error":"e1","part":"/0"}`
}

test "of two failures in a section, the first to arrive is shown" {
  expect after_failures([2, 4]) == after_failures([2])
  expect after_failures([4, 2]) == after_failures([4])
}
