// Queries that have deadlines.
import server/scenarios { CommandResult }
import ../main { printed, run_on, with_tool }

const user_and_ads = `{"user":"Ada","ads":"Buy"}`

fn encode_with_bids(fields: Str) -> CommandResult {
  plan = `{"queries":{"bids":{FIELDS}},"/ads":{"query":"bids"}}`
  run_on("encode", user_and_ads, plan.replace("FIELDS", fields))
}

test "a slow query fails at its deadline" with scenarios {
  with_tool(() => {
    plan = `
      {
        "queries": {
          "auth": {"takes": 40},
          "bids": {"after": ["auth"], "takes": 9000, "deadline": 300}
        },
        "/user": {"query": "auth"},
        "/ads": {"query": "bids", "section": "optional"}
      }
      `
    shown = run_on("explain", user_and_ads, plan)
    lines = [
      "whole response: usable at 40 ms",
      "  auth 0-40 > /user",
      "/user: usable at 40 ms",
      "  auth 0-40 > /user",
      "/ads (optional): replaced at 300 ms: deadline passed",
      "  auth 0-40 > bids 40-300 failed > /ads",
    ]
    expect shown == printed(lines.join("\n"))
  })
}

test "an end or an error at the deadline stands, and a later one doesn't" with scenarios {
  with_tool(() => {
    plan = `
      {
        "queries": {
          "just": {"takes": 100, "deadline": 100},
          "own": {"takes": 100, "error": "no rows", "deadline": 100},
          "late": {"takes": 101, "error": "no rows", "deadline": 100},
          "free": {"takes": 200, "deadline": null}
        },
        "/a": {"query": "just", "ready": 5},
        "/b": {"query": "own", "section": "optional"},
        "/c": {"query": "late", "ready": 5, "section": "optional"},
        "/d": {"query": "free"}
      }
      `
    shown = run_on("encode", `{"a":1,"b":2,"c":3,"d":4}`, plan)
    lines = [
      `{"at":0,"id":0,"value":{"a":{"$section":{"$wait":1}},"b":{"$optional":{"$wait":2}},"c":{"$optional":{"$wait":3}},"d":{"$section":{"$wait":4}}}}`,
      `{"at":100,"id":2,"error":"no rows"}`,
      `{"at":100,"id":3,"error":"deadline passed"}`,
      `{"at":105,"id":1,"value":1}`,
      `{"at":200,"id":4,"value":4}`,
    ]
    expect shown == printed(lines.join("\n"))
  })
}

test "a missed deadline skips the queries that wait for it" with scenarios {
  with_tool(() => {
    plan = `
      {
        "queries": {
          "auth": {"takes": 500, "deadline": 80},
          "geo": {"takes": 90, "error": "no route"},
          "posts": {"after": ["geo", "auth"], "takes": 10, "deadline": 600}
        },
        "/feed": {"query": "posts"}
      }
      `
    shown = run_on("explain", `{"feed":["x","y"]}`, plan)
    lines = [
      "whole response: replaced at 80 ms: deadline passed",
      "  auth 0-80 failed > posts skipped > /feed",
      "/feed: replaced at 80 ms: deadline passed",
      "  auth 0-80 failed > posts skipped > /feed",
    ]
    expect shown == CommandResult {
      ..printed(lines.join("\n")),
      exit_code: 4,
      stderr: "deferred: the response is lost, since /feed (#1) failed: deadline passed\n",
    }
  })
}

test "a query that its deadline cuts short is never too late" with scenarios {
  with_tool(() => {
    plan = `
      {
        "queries": {
          "auth": {"takes": 40, "deadline": 50},
          "bids": {"after": ["auth"], "takes": 9223372036854775807, "deadline": 41}
        },
        "/ads": {"query": "bids", "section": "optional"}
      }
      `
    shown = run_on("explain", user_and_ads, plan)
    lines = [
      "whole response: usable at 0 ms",
      "/user: usable at 0 ms",
      "/ads (optional): replaced at 41 ms: deadline passed",
      "  auth 0-40 > bids 40-41 failed > /ads",
    ]
    expect shown == printed(lines.join("\n"))
  })
}

test "a query that was still waiting at its deadline is shown with no start" with scenarios {
  with_tool(() => {
    plan = `
      {
        "queries": {
          "auth": {"takes": 500},
          "geo": {"takes": 400},
          "bids": {"after": ["geo", "auth"], "takes": 10, "deadline": 300},
          "banner": {"after": ["bids"], "takes": 10, "deadline": 300}
        },
        "/ads": {"query": "banner", "section": "optional"}
      }
      `
    shown = run_on("explain", user_and_ads, plan)
    lines = [
      "whole response: usable at 0 ms",
      "/user: usable at 0 ms",
      "/ads (optional): replaced at 300 ms: deadline passed",
      "  auth 0-500 > bids failed at 300 > banner skipped > /ads",
    ]
    expect shown == printed(lines.join("\n"))
  })
}

test "the slowest query stands before one that was still waiting at its deadline" with scenarios {
  with_tool(() => {
    plan = `
      {
        "queries": {
          "slow": {"takes": 5000},
          "bad": {"takes": 900, "error": "down"},
          "even": {"takes": 900},
          "bids": {"after": ["bad", "slow"], "takes": 1, "deadline": 300},
          "tips": {"after": ["even", "bad"], "takes": 1, "deadline": 899},
          "news": {"after": ["slow", "bad"], "takes": 1, "deadline": 900}
        },
        "/ads": {"query": "bids", "section": "optional"},
        "/tips": {"query": "tips", "section": "optional"},
        "/news": {"query": "news", "section": "optional"}
      }
      `
    shown = run_on("explain", `{"ads":1,"tips":2,"news":3}`, plan)
    lines = [
      "whole response: usable at 0 ms",
      "/ads (optional): replaced at 300 ms: deadline passed",
      "  slow 0-5000 > bids failed at 300 > /ads",
      "/tips (optional): replaced at 899 ms: deadline passed",
      "  even 0-900 > tips failed at 899 > /tips",
      "/news (optional): replaced at 900 ms: down",
      "  bad 0-900 failed > news skipped > /news",
    ]
    expect shown == printed(lines.join("\n"))
  })
}

test "a bad deadline is refused as a bad `takes` is" with scenarios {
  with_tool(() => {
    for bad in ["-1", "1.5", `"300"`, "true", "[]", "9223372036854775808"] {
      for_takes = encode_with_bids(`"takes":` + bad)
      for_deadline = encode_with_bids(`"takes":10,"deadline":` + bad)
      expect for_deadline.stderr.contains("queries.bids.deadline")
      expect for_deadline
        == CommandResult { exit_code: 1, stderr: for_takes.stderr.replace("takes", "deadline") }
    }
  })
}
