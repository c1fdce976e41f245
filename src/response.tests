import ./helpers { assembled }

test "the response fills in as its chunks arrive" {
  lines = [
    `{"at":0,"id":0,"value":{"user":{"$section":{"$wait":1}},"$$feed":{"$list":2}}}`,
    `{"at":5,"id":2,"add":{"$wait":7}}`,
    `{"at":6,"id":1,"value":"Ada"}`,
    `{"at":7,"id":2,"end":true}`,
    `{"at":9,"id":7,"value":1.50}`,
  ]
  views = [
    `{"$wait":0}`,
    `{"user":{"$wait":1},"$feed":[{"$more":2}]}`,
    `{"user":{"$wait":1},"$feed":[{"$wait":7},{"$more":2}]}`,
    `{"user":"Ada","$feed":[{"$wait":7},{"$more":2}]}`,
    `{"user":"Ada","$feed":[{"$wait":7}]}`,
    `{"user":"Ada","$feed":[1.50]}`,
  ]
  for count, view in views { expect join(assembled(lines[..count])).json() == view }
}

test "a failure names its part" {
  received = assembled([
    `{"at":0,"id":0,"value":{"a/b":{"$list":1}}}`,
    `{"at":1,"id":1,"add":[0,{"$wait":2}]}`,
    `{"at":2,"id":2,"error":"gone"}`,
  ])
  expect join(received).json() == `{"a/b":[[0,{"$error":"gone","part":"/a~1b/0/1"}],{"$more":1}]}`
}
