// The files in examples/, as README.md shows them.
import server/scenarios { run_command, write_file }
import ../main { bad_line, printed, with_tool }

const home: [u8] = embed "../../examples/home.json"
const home_plan: [u8] = embed "../../examples/home.plan.json"
const home_queries: [u8] = embed "../../examples/home.queries.json"

test "report explains the example page" with scenarios {
  with_tool(() => {
    write_file("home", home)
    write_file("plan", home_plan)
    sent = run_command("encode home plan").stdout
    at_end = """
      section                  0 to 400 ms            status              why
      whole response           ............=========  usable at 240 ms    waited for /feed/1 (#2)
      /header                  ..===================  usable at 40 ms     waited for /header/user (#1)
      /feed                    ............=========  usable at 240 ms    waited for /feed/1 (#2)
      /sidebar                 ......===============  usable at 120 ms    waited for /sidebar/trending (#3)
      /sidebar/ads (optional)  ....................x  replaced at 400 ms  /sidebar/ads/banner (#4) failed: timed out
      """
    expect run_command("report", input: sent) == printed(at_end)

    partway = """
      section                  0 to 100 ms            status           why
      whole response           .....................  waiting          needs the rest of /feed (#2)
                                                                       needs /sidebar/trending (#3)
      /header                  ........=============  usable at 40 ms  waited for /header/user (#1)
      /feed                    .....................  waiting          needs the rest of /feed (#2)
      /sidebar                 .....................  waiting          needs /sidebar/trending (#3)
      /sidebar/ads (optional)  .....................  waiting          needs /sidebar/ads/banner (#4)
      """
    expect run_command("report --at 100", input: sent) == printed(partway)
  })
}

test "explain traces the example page's waits" with scenarios {
  with_tool(() => {
    write_file("home", home)
    write_file("plan", home_queries)
    expected = """
      whole response: usable at 240 ms
        auth 0-40 > posts 40-240 > /feed
      /header: usable at 40 ms
        auth 0-40 > /header/user
      /feed: usable at 240 ms
        auth 0-40 > posts 40-240 > /feed
      /sidebar: usable at 120 ms
        /sidebar/trending
      /sidebar/ads (optional): replaced at 90 ms: timed out
        auth 0-40 > bids 40-90 failed > banner skipped > /sidebar/ads/banner
      """
    expect run_command("explain home plan") == printed(expected)
  })
}

test "a query that's named only on a feed's items is shown on those" with scenarios {
  with_tool(() => {
    write_file("home", home)
    plan = `
      {
        "queries": {
          "auth": {"takes": 40},
          "posts": {"after": ["auth"], "takes": 200},
          "bids": {"after": ["auth"], "takes": 50, "error": "timed out"},
          "banner": {"after": ["bids"], "takes": 10}
        },
        "/header/user": {"query": "auth"},
        "/feed/*": {"query": "posts"},
        "/sidebar/trending": {"ready": 120},
        "/sidebar/ads": {"section": "optional"},
        "/sidebar/ads/banner": {"query": "banner"}
      }
      `
    write_file("plan", plan)
    expected = """
      whole response: usable at 240 ms
        auth 0-40 > posts 40-240 > /feed/0 and 2 more
      /header: usable at 40 ms
        auth 0-40 > /header/user
      /feed: usable at 240 ms
        auth 0-40 > posts 40-240 > /feed/0 and 2 more
      /sidebar: usable at 120 ms
        /sidebar/trending
      /sidebar/ads (optional): replaced at 90 ms: timed out
        auth 0-40 > bids 40-90 failed > banner skipped > /sidebar/ads/banner
      """
    expect run_command("explain home plan") == printed(expected)
  })
}

test "the example's stream is refused if it loses or repeats a list item" with scenarios {
  with_tool(() => {
    write_file("home", home)
    write_file("plan", home_plan)
    sent = run_command("encode home plan").stdout
    hiring = `{"at":240,"id":2,"add":"Hiring"}` + "\n"
    for command in ["assemble", "report"] {
      expect run_command(command, input: sent.replace(hiring, ""))
        == bad_line(6, "its count is 3, but list #2 had 2 additions")
      expect run_command(command, input: sent.replace(hiring, hiring + hiring))
        == bad_line(8, "its count is 3, but list #2 had 4 additions")
    }
  })
}
