// Entries that reach no part because a list is empty.
import server/scenarios
import ../main { printed, refusal, run_on, with_tool }

test "a plan with a star serves an empty feed" with scenarios {
  with_tool(() => {
    plan = `
      {
        "queries": {
          "auth": {"takes": 40},
          "likes": {"after": ["auth"], "takes": 60}
        },
        "/user": {"query": "auth"},
        "/feed/*/likes": {"query": "likes"}
      }
      `
    shown = run_on("encode", `{"user":"Ada","feed":[]}`, plan)
    lines = [
      `{"at":0,"id":0,"value":{"user":{"$section":{"$wait":1}},"feed":{"$section":[]}}}`,
      `{"at":40,"id":1,"value":"Ada"}`,
    ]
    expect shown == printed(lines.join("\n"))
  })
}

test "a plan that names a feed's first item serves an empty feed" with scenarios {
  with_tool(() => {
    plan = `
      {
        "/feed/*": {"section": "optional"},
        "/feed/0": {"section": "required"},
        "/feed/0/title": {"ready": 30}
      }
      `
    shown = run_on("encode", `{"feed":[]}`, plan)
    expect shown == printed(`{"at":0,"id":0,"value":{"feed":{"$section":[]}}}`)
    expect run_on("encode", `{"feed":[]}`, `{"/feed/0":{"ready":5},"/feed/1":{"ready":5}}`)
      == refusal(`"/feed/1" isn't in the result`)
  })
}

test "one empty list is enough for a star that finds nothing" with scenarios {
  with_tool(() => {
    original = `{"feed":[{"comments":[]},{"comments":null},{}]}`
    expect run_on("encode", original, `{"/feed/*/comments/*/by":{"ready":5}}`) == printed(
      `{"at":0,"id":0,"value":{"feed":{"$section":[{"comments":[]},{"comments":null},{}]}}}`
    )
  })
}

test "one empty list doesn't hide a misspelling that another list shows" with scenarios {
  with_tool(() => {
    original = `{"feed":[{"comments":[]},{"comments":[{"by":"Ada"}]}]}`
    expect run_on("encode", original, `{"/feed/*/comments/*/yb":{"ready":5}}`)
      == refusal(`"/feed/*/comments/*/yb" isn't in the result`)
  })
}
