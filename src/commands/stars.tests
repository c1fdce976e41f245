// Entries with stars, and how those that reach one part are merged.
import server/scenarios
import ../main { printed, refusal, run_on, with_tool }

test "a star and an index are merged, and then timed from their query" with scenarios {
  with_tool(() => {
    original = `{"feed":["a","b","c"],"ads":{"banner":1}}`
    plan = `
      {
        "/feed/0": {"ready": 0},
        "/feed": {"stream": true},
        "/feed/*": {"query": "posts", "ready": 30},
        "/feed/1": {"ready": 500, "section": "optional"},
        "/ads": {"section": "optional"},
        "/ads/banner": {"query": "bids", "ready": 100, "error": "own"},
        "queries": {
          "auth": {"takes": 40},
          "posts": {"after": ["auth"], "takes": 20},
          "bids": {"takes": 70, "error": "no bids"}
        }
      }
      `
    shown = run_on("encode", original, plan)
    lines = [
      `{"at":0,"id":0,"value":{"feed":{"$section":{"$list":1}},"ads":{"$optional":{"banner":{"$wait":3}}}}}`,
      `{"at":60,"id":1,"add":"a"}`,
      `{"at":60,"id":1,"add":{"$optional":{"$wait":2}}}`,
      `{"at":70,"id":3,"error":"no bids"}`,
      `{"at":90,"id":1,"add":"c"}`,
      `{"at":90,"id":1,"end":true,"count":3}`,
      `{"at":560,"id":2,"value":"b"}`,
    ]
    expect shown == printed(lines.join("\n"))
  })
}

test "the first step that differs decides a merge" with scenarios {
  with_tool(() => {
    original = `{"grid":[[1,2],[3,4]],"accept":{"*":5,"en":6}}`
    plan = `
      {
        "/grid/0/*": {"ready": 20},
        "/grid/*/1": {"ready": 30},
        "/grid/*/*": {"ready": 10},
        "/accept/*": {"ready": 40}
      }
      `
    shown = run_on("encode", original, plan)
    lines = [
      `{"at":0,"id":0,"value":{"grid":{"$section":[[{"$wait":1},{"$wait":2}],[{"$wait":3},{"$wait":4}]]},"accept":{"$section":{"*":{"$wait":5},"en":6}}}}`,
      `{"at":10,"id":3,"value":3}`,
      `{"at":20,"id":1,"value":1}`,
      `{"at":20,"id":2,"value":2}`,
      `{"at":30,"id":4,"value":4}`,
      `{"at":40,"id":5,"value":5}`,
    ]
    expect shown == printed(lines.join("\n"))
  })
}

test "a star that reaches nothing is refused" with scenarios {
  with_tool(() => {
    original = `{"feed":[{"likes":1},{"likes":2}]}`
    shown = run_on("explain", original, `{"/feed/*/lieks":{"ready":5}}`)
    expect shown == refusal(`"/feed/*/lieks" isn't in the result`)
  })
}
