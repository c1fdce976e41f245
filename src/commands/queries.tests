// Queries: how `explain` shows their chains, and which are refused.
import server/scenarios { CommandResult }
import ../main { printed, refusal, run_on, with_tool }

test "each part comes after its chain of queries" with scenarios {
  with_tool(() => {
    original = `{"header":{"user":"Ada"},"feed":[{"likes":1},{"likes":2},{"ad":true},{"likes":3}],`
      + `"ads":{"banner":"Anvils"},"footer":"Acme"}`
    plan = `
      {
        "queries": {
          "likes": {"after": ["posts"], "takes": 60},
          "auth": {"takes": 40},
          "posts": {"after": ["auth"], "takes": 200},
          "bids": {"after": ["auth"], "takes": 50, "error": "timed out"},
          "banner": {"after": ["posts", "bids"], "takes": 10}
        },
        "/header/user": {"query": "auth"},
        "/feed": {"query": "posts"},
        "/feed/*/likes": {"query": "likes"},
        "/ads": {"section": "optional"},
        "/ads/banner": {"query": "banner"}
      }
      `
    shown = run_on("explain", original, plan)
    lines = [
      "whole response: usable at 300 ms",
      "  auth 0-40 > posts 40-240 > likes 240-300 > /feed/0/likes and 2 more",
      "/header: usable at 40 ms",
      "  auth 0-40 > /header/user",
      "/feed: usable at 300 ms",
      "  auth 0-40 > posts 40-240 > likes 240-300 > /feed/0/likes and 2 more",
      "/ads (optional): replaced at 90 ms: timed out",
      "  auth 0-40 > bids 40-90 failed > banner skipped > /ads/banner",
      "/footer: usable at 0 ms",
    ]
    expect shown == printed(lines.join("\n"))
  })
}

test "parts with the same query share a line, and one with none has no chain" with scenarios {
  with_tool(() => {
    original = `{"page":{"a":1,"b":2,"c":3,"d":4,"e":5}}`
    plan = `
      {
        "queries": {
          "x": {"takes": 30},
          "y": {"takes": 30},
          "quick": {"takes": 5},
          "join": {"after": ["quick", "y", "x"], "takes": 20}
        },
        "/page/a": {"query": "join"},
        "/page/b": {"ready": 50},
        "/page/c": {"query": "x", "ready": 20},
        "/page/d": {"query": "join"},
        "/page/e": {"query": "y"}
      }
      `
    shown = run_on("explain", original, plan)
    lines = [
      "whole response: usable at 50 ms",
      "  y 0-30 > join 30-50 > /page/a and 1 more",
      "  /page/b",
      "  x 0-30 > /page/c",
      "/page: usable at 50 ms",
      "  y 0-30 > join 30-50 > /page/a and 1 more",
      "  /page/b",
      "  x 0-30 > /page/c",
    ]
    expect shown == printed(lines.join("\n"))
  })
}

test "a lost response is explained, and exits as its report does" with scenarios {
  with_tool(() => {
    original = `{"header":"Acme","cart":{"total":9}}`
    plan = `
      {
        "queries": {
          "auth": {"takes": 10},
          "stock": {"takes": 90, "error": "stock down"},
          "tax": {"takes": 40, "error": "tax down"},
          "prices": {"after": ["auth"], "takes": 30, "error": "prices down"},
          "sum": {"after": ["stock", "prices", "tax"], "takes": 5},
          "total": {"after": ["sum"], "takes": 5}
        },
        "/header": {"query": "auth"},
        "/cart": {"ready": 70},
        "/cart/total": {"query": "total"}
      }
      `
    shown = run_on("explain", original, plan)
    lines = [
      "whole response: replaced at 70 ms: prices down",
      "  auth 0-10 > prices 10-40 failed > sum skipped > total skipped > /cart/total",
      "/header: usable at 10 ms",
      "  auth 0-10 > /header",
      "/header: replaced at 70 ms: prices down",
      "  auth 0-10 > prices 10-40 failed > sum skipped > total skipped > /cart/total",
      "/cart: replaced at 70 ms: prices down",
      "  auth 0-10 > prices 10-40 failed > sum skipped > total skipped > /cart/total",
    ]
    expect shown == CommandResult {
      ..printed(lines.join("\n")),
      exit_code: 4,
      stderr: "deferred: the response is lost, since /cart/total (#3) failed: prices down\n",
    }
  })
}

test "explain shows control characters as the report does" with scenarios {
  with_tool(() => {
    plan = `{"/a\n\u200e":{"section":"optional","error":"\u001b[2J\u202e "}}`
    expect run_on("explain", `{"a\n\u200e":1}`, plan).stdout.lines() == [
      "whole response: usable at 0 ms",
      "/a\u{fffd} (optional): replaced at 0 ms: \u{fffd}[2J\u{fffd} ",
      "  /a\u{fffd}",
    ]
  })
}

test "a circle is refused even if no part uses it" with scenarios {
  with_tool(() => {
    original = `{"a":1}`
    plan = `
      {
        "queries": {
          "fine": {"takes": 5},
          "loop-a": {"after": ["fine", "loop-c"], "takes": 0},
          "loop-b": {"after": ["loop-a"], "takes": 0},
          "loop-c": {"after": ["loop-b"], "takes": 0}
        },
        "/a": {"query": "fine"}
      }
      `
    shown = run_on("encode", original, plan)
    expect shown == refusal(`query "loop-a" waits for itself: loop-a -> loop-c -> loop-b -> loop-a`)
  })
}

test "an unknown query is refused" with scenarios {
  with_tool(() => {
    original = `{"a":1}`
    plan = `
      {
        "queries": {
          "posts": {"after": ["atuh"], "takes": 5},
          "auth": {"takes": 1}
        },
        "/a": {"query": "posts"}
      }
      `
    shown = run_on("explain", original, plan)
    expect shown == refusal(`query "posts" waits for "atuh", which isn't a query`)
  })
}

test "a bad field is refused with its query's name" with scenarios {
  with_tool(() => {
    expect run_on(each("encode", "explain"), "1", `{"queries":{"auth":{}}}`)
      == refusal(`"queries.auth.takes": is needed`)
  })
}
