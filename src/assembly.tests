import ./helpers { assembled }

const shell = `{"at":0,"id":0,"value":{"user":{"$wait":1},"feed":{"$list":2}}}`

test "placeholders are settled in any order" {
  lines = [
    shell,
    `{"at":5,"id":2,"add":{"$wait":70}}`,
    `{"at":5,"id":2,"end":true}`,
    `{"at":6,"id":70,"error":"gone"}`,
    `{"at":9,"id":1,"value":"Ada"}`,
  ]
  for count, open_count in [1, 2, 3, 2, 1, 0] {
    expect assembled(lines[..count]).open_count() == open_count
  }
}

test "a value is settled only once" {
  settlements = [`{"at":1,"id":1,"value":1}`, `{"at":1,"id":1,"error":"x"}`]
  expect assembled([shell, each(settlements), each(settlements)]) fails Refusal.already_settled(1)
  expect assembled([shell, shell]) fails Refusal.already_settled(0)
}

test "nothing follows a list's end or failure" {
  end = `{"at":1,"id":2,"end":true}`
  error = `{"at":1,"id":2,"error":"x"}`
  lines = [shell, each(end, error), each(end, error, `{"at":1,"id":2,"add":1}`)]
  expect assembled(lines) fails Refusal.already_settled(2)
}

test "a list's count has to be that of its own additions" {
  additions = each(0..4)
  count = each(0, 1, 2, 3, Int.max_value())
  var received = assembled([shell, `{"at":0,"id":1,"value":1}`])
  for _ in 0..additions { received.accept(chunk.parse(`{"at":0,"id":2,"add":1}`)) }

  end = Chunk { at: 0, id: 2, event: :end(count) }
  if count == additions {
    expect received.accept(end) succeeds
  } else {
    expect received.accept(end) fails Refusal.wrong_count(2, _, _)
  }
}

test "a circular reference is refused, and spelled out" {
  expect assembled([`{"at":0,"id":0,"value":{"$wait":0}}`]) fails Refusal.circular([0, 0])
  expect assembled([shell, `{"at":1,"id":2,"add":{"$list":2}}`]) fails Refusal.circular([2, 2])
  expect assembled([
    shell,
    `{"at":1,"id":1,"value":[{"$wait":3}]}`,
    `{"at":1,"id":3,"value":{"$list":4}}`,
    `{"at":1,"id":4,"add":{"$optional":{"$wait":1}}}`,
  ]) fails Refusal.circular([1, 3, 4, 1])
}

test "a placeholder stands in only one place" {
  expect assembled([shell, `{"at":1,"id":2,"add":{"$wait":1}}`]) fails Refusal.reused(1)
  expect assembled([`{"at":0,"id":0,"value":[{"$wait":1},{"$wait":1}]}`]) fails Refusal.reused(1)
}

test "a chunk has to suit a known placeholder, and come in order of time" {
  expect assembled([shell, `{"at":1,"id":3,"value":1}`]) fails Refusal.unknown(3)
  expect assembled([shell, `{"at":1,"id":1,"add":1}`]) fails Refusal.wrong_kind(1, :value)
  expect assembled([shell, `{"at":1,"id":1,"end":true}`]) fails Refusal.wrong_kind(1, :value)
  expect assembled([shell, `{"at":1,"id":2,"value":[]}`]) fails Refusal.wrong_kind(2, :list)
  expect assembled([
    shell,
    `{"at":2,"id":2,"add":1}`,
    `{"at":1,"id":1,"value":1}`,
  ]) fails Refusal.out_of_order(2)
}

test "a chain of placeholders can't get around the limit on depth" {
  var assembly = Assembly()
  for id in 0..5000 {
    assembly.accept(Chunk { at: 0, id, event: :value(:placeholder(:value, id + 1)) })
  }

  expect assembly.accept(chunk.parse(`{"at":0,"id":5000,"value":[]}`)) fails Refusal.too_deep
}
