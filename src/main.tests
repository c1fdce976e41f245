// These tests run the real main on a simulated machine.
import server/scenarios { CommandResult, run_command, write_file }
import ./plan { max_result_depth }
import ./stream_model

const shell = `{"at":0,"id":0,"value":{"user":{"$wait":1},"ads":{"$optional":{"$wait":2}}}}` + "\n"
const user = `{"at":40,"id":1,"value":"Ada"}` + "\n"
const no_ads = `{"at":90,"id":2,"error":"down"}` + "\n"

fn with_tool(scene: fn()) {
  scenarios.run(main, autostart: false, files: [("stream", shell + user + no_ads)], scene)
}

fn printed(line: Str) -> CommandResult { CommandResult { stdout: "{line}\n" } }

test "assemble shows the result at the end, or at a point" with scenarios {
  with_tool(() => {
    expect run_command("assemble stream")
      == printed(`{"user":"Ada","ads":{"$error":"down","part":"/ads"}}`)
    expect run_command("assemble stream --at 40") == printed(`{"user":"Ada","ads":{"$wait":2}}`)
    expect run_command("assemble stream --chunks 0 --pretty") == printed("\{\n  \"$wait\": 0\n}")
  })
}

test "each way of going wrong has its own exit code" with scenarios {
  with_tool(() => {
    expect run_command("assemble", input: shell + user + user) == CommandResult {
      exit_code: 1,
      stderr: "deferred: line 3: placeholder #1 is already settled\n",
    }

    expect run_command("assemble -", input: shell + `{"at":1,"id":1,"value":{"$wait":0}}`)
      == CommandResult {
        exit_code: 1,
        stderr: "deferred: line 2: circular reference: #0 -> #1 -> #0\n",
      }

    expect run_command("assemble x")
      == CommandResult { exit_code: 2, stderr: "deferred: \"x\": no such file or folder\n" }
    expect run_command("assemble stream --at -1").exit_code == 2
    expect run_command("assemble", input: shell + user) == CommandResult {
      ..printed(`{"user":"Ada","ads":{"$wait":2}}`),
      exit_code: 3,
      stderr: "deferred: the stream ends with 1 placeholder unsettled\n",
    }

    expect run_command("assemble", input: shell + `{"at":1,"id":1,"error":"no user"}`)
      == CommandResult {
        ..printed(`{"$error":"no user","part":"/user"}`),
        exit_code: 4,
        stderr: "deferred: the response is lost, since /user (#1) failed: no user\n",
      }
  })
}

test "the exit code is the model's, wherever a stream is cut and viewed" with scenarios {
  with_tool(() => {
    for seed in 0..20 {
      script = stream_model.random_script(seed)
      size = script.times().size
      for (kept, count) in [(size, size), (size, size / 2), (size - 1, size - 1), (size - 1, 0)] {
        sent = script.first(kept)
        shown = run_command("assemble --chunks {count}", input: sent.text())
        expect shown.stdout == "{sent.first(count).view()}\n"
        expect shown.exit_code == sent.exit_code(count)
        expect run_command("report --chunks {count}", input: sent.text()).exit_code
          == shown.exit_code
      }
    }
  })
}

test "encode writes a stream, or says which file is wrong" with scenarios {
  with_tool(() => {
    write_file("plan", `{"/a":{"ready":5}}`)
    expect run_command("encode - plan", input: `{"a": 1}`) == printed(
      `{"at":0,"id":0,"value":{"a":{"$section":{"$wait":1}}}}` + "\n" + `{"at":5,"id":1,"value":1}`
    )
    expect run_command("encode - plan", input: `{"b": 1}`)
      == CommandResult { exit_code: 1, stderr: "deferred: the plan: \"/a\" isn't in the result\n" }

    malformed = run_command("encode - plan", input: `{"a":`)
    expect malformed.exit_code == 1 and malformed.stderr.starts_with("deferred: the result: ")
  })
}

test "awkward numbers, strings and names come back exactly, even indented" with scenarios {
  with_tool(() => {
    original = `{"z":[1,2,1,1],"$wait":{"$$":1e400,"$":-0.0},"":"\ud83d\n","a":[1.50E+3,{},[]]}`
    write_file("plan", `{"/z":{"stream":true},"/z/1":{"ready":2},"/$wait/$":{"ready":1}}`)
    sent = run_command("encode - plan", input: original).stdout
    expect run_command("assemble", input: sent) == printed(original)
    expect run_command("assemble --pretty", input: sent).stdout.words().list().join("") == original
  })
}

const home: [u8] = embed "../examples/home.json"
const home_plan: [u8] = embed "../examples/home.plan.json"
const home_queries: [u8] = embed "../examples/home.queries.json"

test "report explains the example page" with scenarios {
  with_tool(() => {
    write_file("home", home)
    write_file("plan", home_plan)
    sent = run_command("encode home plan").stdout
    at_end = """
      section                  0 to 400 ms            status              why
      whole response           ............=========  usable at 240 ms    waited for /feed/1 (#2)
      /header                  ..===================  usable at 40 ms     waited for /header/user (#1)
      /feed                    ............=========  usable at 240 ms    waited for /feed/1 (#2)
      /sidebar                 ......===============  usable at 120 ms    waited for /sidebar/trending (#3)
      /sidebar/ads (optional)  ....................x  replaced at 400 ms  /sidebar/ads/banner (#4) failed: timed out
      """
    expect run_command("report", input: sent) == printed(at_end)

    partway = """
      section                  0 to 100 ms            status           why
      whole response           .....................  waiting          needs the rest of /feed (#2)
                                                                       needs /sidebar/trending (#3)
      /header                  ........=============  usable at 40 ms  waited for /header/user (#1)
      /feed                    .....................  waiting          needs the rest of /feed (#2)
      /sidebar                 .....................  waiting          needs /sidebar/trending (#3)
      /sidebar/ads (optional)  .....................  waiting          needs /sidebar/ads/banner (#4)
      """
    expect run_command("report --at 100", input: sent) == printed(partway)
  })
}

test "explain traces the example page's waits" with scenarios {
  with_tool(() => {
    write_file("home", home)
    write_file("plan", home_queries)
    expected = """
      whole response: usable at 240 ms
        auth 0-40 > posts 40-240 > /feed/0 and 2 more
      /header: usable at 40 ms
        auth 0-40 > /header/user
      /feed: usable at 240 ms
        auth 0-40 > posts 40-240 > /feed/0 and 2 more
      /sidebar: usable at 120 ms
        /sidebar/trending
      /sidebar/ads (optional): replaced at 90 ms: timed out
        auth 0-40 > bids 40-90 failed > banner skipped > /sidebar/ads/banner
      """
    expect run_command("explain home plan") == printed(expected)
  })
}

// Runs encode or explain.
fn run_on(command: Str, original: Str, plan: Str) -> CommandResult {
  write_file("result", original)
  write_file("plan", plan)
  run_command("{command} result plan")
}

fn refusal(reason: Str) -> CommandResult {
  CommandResult { exit_code: 1, stderr: "deferred: the plan: {reason}\n" }
}

test "each part comes after its chain of queries" with scenarios {
  with_tool(() => {
    original = `{"header":{"user":"Ada"},"feed":[{"likes":1},{"likes":2},{"ad":true},{"likes":3}],`
      + `"ads":{"banner":"Anvils"},"footer":"Acme"}`
    plan = `
      {
        "queries": {
          "likes": {"after": ["posts"], "takes": 60},
          "auth": {"takes": 40},
          "posts": {"after": ["auth"], "takes": 200},
          "bids": {"after": ["auth"], "takes": 50, "error": "timed out"},
          "banner": {"after": ["posts", "bids"], "takes": 10}
        },
        "/header/user": {"query": "auth"},
        "/feed": {"query": "posts"},
        "/feed/*/likes": {"query": "likes"},
        "/ads": {"section": "optional"},
        "/ads/banner": {"query": "banner"}
      }
      `
    shown = run_on("explain", original, plan)
    lines = [
      "whole response: usable at 300 ms",
      "  auth 0-40 > posts 40-240 > likes 240-300 > /feed/0/likes and 2 more",
      "/header: usable at 40 ms",
      "  auth 0-40 > /header/user",
      "/feed: usable at 300 ms",
      "  auth 0-40 > posts 40-240 > likes 240-300 > /feed/0/likes and 2 more",
      "/ads (optional): replaced at 90 ms: timed out",
      "  auth 0-40 > bids 40-90 failed > banner skipped > /ads/banner",
      "/footer: usable at 0 ms",
    ]
    expect shown == printed(lines.join("\n"))
  })
}

test "a star and an index are merged, and then timed from their query" with scenarios {
  with_tool(() => {
    original = `{"feed":["a","b","c"],"ads":{"banner":1}}`
    plan = `
      {
        "/feed/0": {"ready": 0},
        "/feed": {"stream": true},
        "/feed/*": {"query": "posts", "ready": 30},
        "/feed/1": {"ready": 500, "section": "optional"},
        "/ads": {"section": "optional"},
        "/ads/banner": {"query": "bids", "ready": 100, "error": "own"},
        "queries": {
          "auth": {"takes": 40},
          "posts": {"after": ["auth"], "takes": 20},
          "bids": {"takes": 70, "error": "no bids"}
        }
      }
      `
    shown = run_on("encode", original, plan)
    lines = [
      `{"at":0,"id":0,"value":{"feed":{"$section":{"$list":1}},"ads":{"$optional":{"banner":{"$wait":3}}}}}`,
      `{"at":60,"id":1,"add":"a"}`,
      `{"at":60,"id":1,"add":{"$optional":{"$wait":2}}}`,
      `{"at":70,"id":3,"error":"no bids"}`,
      `{"at":90,"id":1,"add":"c"}`,
      `{"at":90,"id":1,"end":true,"count":3}`,
      `{"at":560,"id":2,"value":"b"}`,
    ]
    expect shown == printed(lines.join("\n"))
  })
}

test "the first step that differs decides a merge" with scenarios {
  with_tool(() => {
    original = `{"grid":[[1,2],[3,4]],"accept":{"*":5,"en":6}}`
    plan = `
      {
        "/grid/0/*": {"ready": 20},
        "/grid/*/1": {"ready": 30},
        "/grid/*/*": {"ready": 10},
        "/accept/*": {"ready": 40}
      }
      `
    shown = run_on("encode", original, plan)
    lines = [
      `{"at":0,"id":0,"value":{"grid":{"$section":[[{"$wait":1},{"$wait":2}],[{"$wait":3},{"$wait":4}]]},"accept":{"$section":{"*":{"$wait":5},"en":6}}}}`,
      `{"at":10,"id":3,"value":3}`,
      `{"at":20,"id":1,"value":1}`,
      `{"at":20,"id":2,"value":2}`,
      `{"at":30,"id":4,"value":4}`,
      `{"at":40,"id":5,"value":5}`,
    ]
    expect shown == printed(lines.join("\n"))
  })
}

test "parts with the same query share a line, and one with none has no chain" with scenarios {
  with_tool(() => {
    original = `{"page":{"a":1,"b":2,"c":3,"d":4,"e":5}}`
    plan = `
      {
        "queries": {
          "x": {"takes": 30},
          "y": {"takes": 30},
          "quick": {"takes": 5},
          "join": {"after": ["quick", "y", "x"], "takes": 20}
        },
        "/page/a": {"query": "join"},
        "/page/b": {"ready": 50},
        "/page/c": {"query": "x", "ready": 20},
        "/page/d": {"query": "join"},
        "/page/e": {"query": "y"}
      }
      `
    shown = run_on("explain", original, plan)
    lines = [
      "whole response: usable at 50 ms",
      "  y 0-30 > join 30-50 > /page/a and 1 more",
      "  /page/b",
      "  x 0-30 > /page/c",
      "/page: usable at 50 ms",
      "  y 0-30 > join 30-50 > /page/a and 1 more",
      "  /page/b",
      "  x 0-30 > /page/c",
    ]
    expect shown == printed(lines.join("\n"))
  })
}

test "a lost response is explained, and exits as its report does" with scenarios {
  with_tool(() => {
    original = `{"header":"Acme","cart":{"total":9}}`
    plan = `
      {
        "queries": {
          "auth": {"takes": 10},
          "stock": {"takes": 90, "error": "stock down"},
          "tax": {"takes": 40, "error": "tax down"},
          "prices": {"after": ["auth"], "takes": 30, "error": "prices down"},
          "sum": {"after": ["stock", "prices", "tax"], "takes": 5},
          "total": {"after": ["sum"], "takes": 5}
        },
        "/header": {"query": "auth"},
        "/cart": {"ready": 70},
        "/cart/total": {"query": "total"}
      }
      `
    shown = run_on("explain", original, plan)
    lines = [
      "whole response: replaced at 70 ms: prices down",
      "  auth 0-10 > prices 10-40 failed > sum skipped > total skipped > /cart/total",
      "/header: usable at 10 ms",
      "  auth 0-10 > /header",
      "/header: replaced at 70 ms: prices down",
      "  auth 0-10 > prices 10-40 failed > sum skipped > total skipped > /cart/total",
      "/cart: replaced at 70 ms: prices down",
      "  auth 0-10 > prices 10-40 failed > sum skipped > total skipped > /cart/total",
    ]
    expect shown == CommandResult {
      ..printed(lines.join("\n")),
      exit_code: 4,
      stderr: "deferred: the response is lost, since /cart/total (#3) failed: prices down\n",
    }
  })
}

test "a circle is refused even if no part uses it" with scenarios {
  with_tool(() => {
    original = `{"a":1}`
    plan = `
      {
        "queries": {
          "fine": {"takes": 5},
          "loop-a": {"after": ["fine", "loop-c"], "takes": 0},
          "loop-b": {"after": ["loop-a"], "takes": 0},
          "loop-c": {"after": ["loop-b"], "takes": 0}
        },
        "/a": {"query": "fine"}
      }
      `
    shown = run_on("encode", original, plan)
    expect shown == refusal(`query "loop-a" waits for itself: loop-a -> loop-c -> loop-b -> loop-a`)
  })
}

test "a star that reaches nothing is refused" with scenarios {
  with_tool(() => {
    original = `{"feed":[{"likes":1},{"likes":2}]}`
    shown = run_on("explain", original, `{"/feed/*/lieks":{"ready":5}}`)
    expect shown == refusal(`"/feed/*/lieks" isn't in the result`)
  })
}

test "an unknown query is refused" with scenarios {
  with_tool(() => {
    original = `{"a":1}`
    plan = `
      {
        "queries": {
          "posts": {"after": ["atuh"], "takes": 5},
          "auth": {"takes": 1}
        },
        "/a": {"query": "posts"}
      }
      `
    shown = run_on("explain", original, plan)
    expect shown == refusal(`query "posts" waits for "atuh", which isn't a query`)
  })
}

test "explain shows control characters as the report does" with scenarios {
  with_tool(() => {
    plan = `{"/a\n\u200e":{"section":"optional","error":"\u001b[2J\u202e "}}`
    expect run_on("explain", `{"a\n\u200e":1}`, plan).stdout.lines() == [
      "whole response: usable at 0 ms",
      "/a\u{fffd} (optional): replaced at 0 ms: \u{fffd}[2J\u{fffd} ",
      "  /a\u{fffd}",
    ]
  })
}

test "a bad field is refused with its query's name" with scenarios {
  with_tool(() => {
    expect run_on(each("encode", "explain"), "1", `{"queries":{"auth":{}}}`)
      == refusal(`"queries.auth.takes": is needed`)
  })
}

test "a query or a field that's given twice is refused by name" with scenarios {
  with_tool(() => {
    expect run_on("encode", "1", `{"queries":{"auth":{"takes":1},"auth":{"takes":2}}}`)
      == refusal(`"queries.auth": is given twice`)
    expect run_on("encode", "[1]", `{"/*":{"ready":1,"ready":2}}`)
      == refusal(`"/*.ready": is given twice`)
    expect run_on("encode", "1", `{"queries":{"auth":{"after":[{"a":1,"a":2}]}}}`)
      == refusal(`"queries.auth.after[0].a": is given twice`)
  })
}

const user_and_ads = `{"user":"Ada","ads":"Buy"}`

test "a slow query fails at its deadline" with scenarios {
  with_tool(() => {
    plan = `
      {
        "queries": {
          "auth": {"takes": 40},
          "bids": {"after": ["auth"], "takes": 9000, "deadline": 300}
        },
        "/user": {"query": "auth"},
        "/ads": {"query": "bids", "section": "optional"}
      }
      `
    shown = run_on("explain", user_and_ads, plan)
    lines = [
      "whole response: usable at 40 ms",
      "  auth 0-40 > /user",
      "/user: usable at 40 ms",
      "  auth 0-40 > /user",
      "/ads (optional): replaced at 300 ms: deadline passed",
      "  auth 0-40 > bids 40-300 failed > /ads",
    ]
    expect shown == printed(lines.join("\n"))
  })
}

test "an end or an error at the deadline stands, and a later one doesn't" with scenarios {
  with_tool(() => {
    plan = `
      {
        "queries": {
          "just": {"takes": 100, "deadline": 100},
          "own": {"takes": 100, "error": "no rows", "deadline": 100},
          "late": {"takes": 101, "error": "no rows", "deadline": 100},
          "free": {"takes": 200, "deadline": null}
        },
        "/a": {"query": "just", "ready": 5},
        "/b": {"query": "own", "section": "optional"},
        "/c": {"query": "late", "ready": 5, "section": "optional"},
        "/d": {"query": "free"}
      }
      `
    shown = run_on("encode", `{"a":1,"b":2,"c":3,"d":4}`, plan)
    lines = [
      `{"at":0,"id":0,"value":{"a":{"$section":{"$wait":1}},"b":{"$optional":{"$wait":2}},"c":{"$optional":{"$wait":3}},"d":{"$section":{"$wait":4}}}}`,
      `{"at":100,"id":2,"error":"no rows"}`,
      `{"at":100,"id":3,"error":"deadline passed"}`,
      `{"at":105,"id":1,"value":1}`,
      `{"at":200,"id":4,"value":4}`,
    ]
    expect shown == printed(lines.join("\n"))
  })
}

test "a missed deadline skips the queries that wait for it" with scenarios {
  with_tool(() => {
    plan = `
      {
        "queries": {
          "auth": {"takes": 500, "deadline": 80},
          "geo": {"takes": 90, "error": "no route"},
          "posts": {"after": ["geo", "auth"], "takes": 10, "deadline": 600}
        },
        "/feed": {"query": "posts"}
      }
      `
    shown = run_on("explain", `{"feed":["x","y"]}`, plan)
    lines = [
      "whole response: replaced at 80 ms: deadline passed",
      "  auth 0-80 failed > posts skipped > /feed",
      "/feed: replaced at 80 ms: deadline passed",
      "  auth 0-80 failed > posts skipped > /feed",
    ]
    expect shown == CommandResult {
      ..printed(lines.join("\n")),
      exit_code: 4,
      stderr: "deferred: the response is lost, since /feed (#1) failed: deadline passed\n",
    }
  })
}

test "a query that its deadline cuts short is never too late" with scenarios {
  with_tool(() => {
    plan = `
      {
        "queries": {
          "auth": {"takes": 40, "deadline": 50},
          "bids": {"after": ["auth"], "takes": 9223372036854775807, "deadline": 41}
        },
        "/ads": {"query": "bids", "section": "optional"}
      }
      `
    shown = run_on("explain", user_and_ads, plan)
    lines = [
      "whole response: usable at 0 ms",
      "/user: usable at 0 ms",
      "/ads (optional): replaced at 41 ms: deadline passed",
      "  auth 0-40 > bids 40-41 failed > /ads",
    ]
    expect shown == printed(lines.join("\n"))
  })
}

test "a query that was still waiting at its deadline is shown with no start" with scenarios {
  with_tool(() => {
    plan = `
      {
        "queries": {
          "auth": {"takes": 500},
          "geo": {"takes": 400},
          "bids": {"after": ["geo", "auth"], "takes": 10, "deadline": 300},
          "banner": {"after": ["bids"], "takes": 10, "deadline": 300}
        },
        "/ads": {"query": "banner", "section": "optional"}
      }
      `
    shown = run_on("explain", user_and_ads, plan)
    lines = [
      "whole response: usable at 0 ms",
      "/user: usable at 0 ms",
      "/ads (optional): replaced at 300 ms: deadline passed",
      "  auth 0-500 > bids failed at 300 > banner skipped > /ads",
    ]
    expect shown == printed(lines.join("\n"))
  })
}

fn encode_with_bids(fields: Str) -> CommandResult {
  plan = `{"queries":{"bids":{FIELDS}},"/ads":{"query":"bids"}}`
  run_on("encode", user_and_ads, plan.replace("FIELDS", fields))
}

test "a bad deadline is refused as a bad `takes` is" with scenarios {
  with_tool(() => {
    for bad in ["-1", "1.5", `"300"`, "true", "[]", "9223372036854775808"] {
      for_takes = encode_with_bids(`"takes":` + bad)
      for_deadline = encode_with_bids(`"takes":10,"deadline":` + bad)
      expect for_deadline.stderr.contains("queries.bids.deadline")
      expect for_deadline
        == CommandResult { exit_code: 1, stderr: for_takes.stderr.replace("takes", "deadline") }
    }
  })
}

test "a plan with a star serves an empty feed" with scenarios {
  with_tool(() => {
    plan = `
      {
        "queries": {
          "auth": {"takes": 40},
          "likes": {"after": ["auth"], "takes": 60}
        },
        "/user": {"query": "auth"},
        "/feed/*/likes": {"query": "likes"}
      }
      `
    shown = run_on("encode", `{"user":"Ada","feed":[]}`, plan)
    lines = [
      `{"at":0,"id":0,"value":{"user":{"$section":{"$wait":1}},"feed":{"$section":[]}}}`,
      `{"at":40,"id":1,"value":"Ada"}`,
    ]
    expect shown == printed(lines.join("\n"))
  })
}

test "one empty list doesn't hide a misspelling that another list shows" with scenarios {
  with_tool(() => {
    original = `{"feed":[{"comments":[]},{"comments":[{"by":"Ada"}]}]}`
    expect run_on("encode", original, `{"/feed/*/comments/*/yb":{"ready":5}}`)
      == refusal(`"/feed/*/comments/*/yb" isn't in the result`)
  })
}

test "one empty list is enough for a star that finds nothing" with scenarios {
  with_tool(() => {
    original = `{"feed":[{"comments":[]},{"comments":null},{}]}`
    expect run_on("encode", original, `{"/feed/*/comments/*/by":{"ready":5}}`) == printed(
      `{"at":0,"id":0,"value":{"feed":{"$section":[{"comments":[]},{"comments":null},{}]}}}`
    )
  })
}

fn bad_line(number: Int, reason: Str) -> CommandResult {
  CommandResult { exit_code: 1, stderr: "deferred: line {number}: {reason}\n" }
}

test "the example's stream is refused if it loses or repeats a list item" with scenarios {
  with_tool(() => {
    write_file("home", home)
    write_file("plan", home_plan)
    sent = run_command("encode home plan").stdout
    hiring = `{"at":240,"id":2,"add":"Hiring"}` + "\n"
    for command in ["assemble", "report"] {
      expect run_command(command, input: sent.replace(hiring, ""))
        == bad_line(6, "its count is 3, but list #2 had 2 additions")
      expect run_command(command, input: sent.replace(hiring, hiring + hiring))
        == bad_line(8, "its count is 3, but list #2 had 4 additions")
    }
  })
}

test "each list's count is checked, even after the point, and may be left out" with scenarios {
  with_tool(() => {
    lists =
      `{"at":0,"id":0,"value":{"feed":{"$section":{"$list":1}},"tags":{"$section":{"$list":2}}}}`
    first = `{"at":10,"id":1,"add":"a"}`
    rest = [
      `{"at":20,"id":2,"add":"x"}`,
      `{"at":20,"id":2,"end":true,"count":1}`,
      `{"at":30,"id":1,"add":"b"}`,
      `{"at":30,"id":1,"end":true,"count":2}`,
    ].join("\n")
    expect run_command("assemble", input: "{lists}\n{rest}\n")
      == bad_line(5, "its count is 2, but list #1 had 1 addition")
    expect run_command("report --at 5", input: "{lists}\n{first}\n{first}\n{rest}\n")
      == bad_line(7, "its count is 2, but list #1 had 3 additions")

    uncounted = rest.replace(`,"count":1`, "")
    expect run_command("assemble", input: "{lists}\n{first}\n{uncounted}\n")
      == printed(`{"feed":["a","b"],"tags":["x"]}`)
  })
}

test "a plan that names a feed's first item serves an empty feed" with scenarios {
  with_tool(() => {
    plan = `
      {
        "/feed/*": {"section": "optional"},
        "/feed/0": {"section": "required"},
        "/feed/0/title": {"ready": 30}
      }
      `
    shown = run_on("encode", `{"feed":[]}`, plan)
    expect shown == printed(`{"at":0,"id":0,"value":{"feed":{"$section":[]}}}`)
    expect run_on("encode", `{"feed":[]}`, `{"/feed/0":{"ready":5},"/feed/1":{"ready":5}}`)
      == refusal(`"/feed/1" isn't in the result`)
  })
}

test "the slowest query stands before one that was still waiting at its deadline" with scenarios {
  with_tool(() => {
    plan = `
      {
        "queries": {
          "slow": {"takes": 5000},
          "bad": {"takes": 900, "error": "down"},
          "even": {"takes": 900},
          "bids": {"after": ["bad", "slow"], "takes": 1, "deadline": 300},
          "tips": {"after": ["even", "bad"], "takes": 1, "deadline": 899},
          "news": {"after": ["slow", "bad"], "takes": 1, "deadline": 900}
        },
        "/ads": {"query": "bids", "section": "optional"},
        "/tips": {"query": "tips", "section": "optional"},
        "/news": {"query": "news", "section": "optional"}
      }
      `
    shown = run_on("explain", `{"ads":1,"tips":2,"news":3}`, plan)
    lines = [
      "whole response: usable at 0 ms",
      "/ads (optional): replaced at 300 ms: deadline passed",
      "  slow 0-5000 > bids failed at 300 > /ads",
      "/tips (optional): replaced at 899 ms: deadline passed",
      "  even 0-900 > tips failed at 899 > /tips",
      "/news (optional): replaced at 900 ms: down",
      "  bad 0-900 failed > news skipped > /news",
    ]
    expect shown == printed(lines.join("\n"))
  })
}

test "a result that repeats a member is refused with its pointer" with scenarios {
  with_tool(() => {
    original = `{"feed":[{"id":1},{"title":"a","title":"b"}]}`
    expect run_on(each("encode", "explain"), original, `{}`) == CommandResult {
      exit_code: 1,
      stderr: "deferred: the result: \"/feed/1/title\": is given twice\n",
    }
  })
}

// A way to go one level down. Each member has a decoy of the same name in another object.
table Level  | opening: Str          | closing: Str | step: Str {
  first_item | `[`                   | `]`          | "0"
  third_item | `[{"b":1},[{"b":1}],` | `,4]`        | "2"
  same_name  | `{"a":{"b":1},"b":`   | `}`          | "b"
  escaped    | `{"\u00e9/~":`        | `,"c":1}`    | "é~1~0"
  empty      | `{"":`                | `}`          | ""
}

type Levels = List<Level> where it.size < max_result_depth - 1

test "a repeated member's whole pointer is given, wherever it is" (levels: Levels) with scenarios {
  with_tool(() => {
    long = "x".repeat(300)
    var text = `{"b":1,"c":2,"\u0062":3}`, pointer = "/b"
    for level in levels {
      text = level.opening + text + level.closing
      pointer = "/{level.step}{pointer}"
    }

    text = "\{\"{long}\":{text}}"
    reason = "/{long}{pointer}\": is given twice"
    expect run_on("encode", text, `{}`)
      == CommandResult { exit_code: 1, stderr: "deferred: the result: \"{reason}\n" }
    expect run_command("assemble", input: `{"at":0,"id":0,"value":` + text + "}")
      == bad_line(1, "\"/value{reason}")
  })
}

test "null queries count as left out, and even an empty list has its count" with scenarios {
  with_tool(() => {
    plan = `
      {
        "queries": null,
        "/feed": {"stream": true},
        "/feed/1": {"ready": 50, "error": "gone", "section": "optional"},
        "/feed/2": {"ready": 20},
        "/tags": {"stream": true}
      }
      `
    shown = run_on("encode", `{"feed":["a","b","c"],"tags":[]}`, plan)
    lines = [
      `{"at":0,"id":0,"value":{"feed":{"$section":{"$list":1}},"tags":{"$section":{"$list":3}}}}`,
      `{"at":0,"id":1,"add":"a"}`,
      `{"at":0,"id":1,"add":{"$optional":{"$wait":2}}}`,
      `{"at":0,"id":3,"end":true,"count":0}`,
      `{"at":20,"id":1,"add":"c"}`,
      `{"at":20,"id":1,"end":true,"count":3}`,
      `{"at":50,"id":2,"error":"gone"}`,
    ]
    expect shown == printed(lines.join("\n"))
  })
}
