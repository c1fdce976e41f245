import ./helpers { encoded }

test "a slow part is sent later, along with what was ready inside it" {
  plan_json = `{"/0":{"ready":9},"/0/a":{"ready":2},"/0/b":{"ready":20},"/1":{"ready":5}}`
  expect encoded(`[{"a":1,"b":2},3]`, plan_json).lines() == [
    `{"at":0,"id":0,"value":[{"$section":{"$wait":1}},{"$section":{"$wait":3}}]}`,
    `{"at":5,"id":3,"value":3}`,
    `{"at":9,"id":1,"value":{"a":1,"b":{"$wait":2}}}`,
    `{"at":20,"id":2,"value":2}`,
  ]
}

test "a list's items are added in their own order" {
  expect encoded(`[["a","b"]]`, `{"/0":{"stream":true},"/0/0":{"ready":8},"/0/1":{"ready":3}}`)
      .lines()
    == [
      `{"at":0,"id":0,"value":[{"$section":{"$list":1}}]}`,
      `{"at":8,"id":1,"add":"a"}`,
      `{"at":8,"id":1,"add":"b"}`,
      `{"at":8,"id":1,"end":true,"count":2}`,
    ]
}

test "a slow optional item doesn't hold up its list" {
  plan_json = `{"/0":{"stream":true},"/0/0":{"ready":8,"section":"optional"},"/0/1":{"ready":3}}`
  expect encoded(`[["ad","post"]]`, plan_json).lines()[1..] == [
    `{"at":0,"id":1,"add":{"$optional":{"$wait":2}}}`,
    `{"at":3,"id":1,"add":"post"}`,
    `{"at":3,"id":1,"end":true,"count":2}`,
    `{"at":8,"id":2,"value":"ad"}`,
  ]
}

test "nothing in a failed part is sent" {
  plan_json = `{"/ads":{"error":"down","section":"optional"},"/ads/0":{"ready":4}}`
  expect encoded(`{"ads":[1]}`, plan_json).lines() == [
    `{"at":0,"id":0,"value":{"ads":{"$optional":{"$wait":1}}}}`,
    `{"at":0,"id":1,"error":"down"}`,
  ]
}
