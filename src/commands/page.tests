// One page's stream, with every kind of section and placeholder: whole, cut short and gone wrong.
import server/scenarios { CommandResult, run_command, write_file }
import ../main { bad_line, printed, with_tool }

const page = [
  `{"at":0,"id":0,"value":{"user":{"$section":{"$wait":1}},"feed":{"$section":{"$list":2}},"side":{"$section":{"tip":"Hi","ads":{"$optional":{"banner":{"$wait":3}}}}}}}`,
  `{"at":20,"id":1,"value":"Ada"}`,
  `{"at":30,"id":2,"add":"a"}`,
  `{"at":70,"id":2,"add":"b"}`,
  `{"at":70,"id":2,"end":true,"count":2}`,
  `{"at":100,"id":3,"error":"timed out"}`,
]

// Returns the page's first `count` lines, and then `rest`.
fn sent(count: Size, rest: Str = "") -> Text { page[..count].join("\n") + "\n" + rest }

test "the report has each section's time, and the part that it waited for" with scenarios {
  with_tool(() => {
    expected = """
      section               0 to 100 ms            status              why
      whole response        ..............=======  usable at 70 ms     waited for /feed/1 (#2)
      /user                 ....=================  usable at 20 ms     waited for /user (#1)
      /feed                 ..............=======  usable at 70 ms     waited for /feed/1 (#2)
      /side                 =====================  usable at 0 ms
      /side/ads (optional)  ....................x  replaced at 100 ms  /side/ads/banner (#3) failed: timed out
      """
    expect run_command("report", input: sent(page.size)) == printed(expected)
  })
}

test "a count of chunks can stop before the time does" with scenarios {
  with_tool(() => {
    expect run_command("assemble --at 70 --chunks 3", input: sent(page.size)) == printed(
      `{"user":"Ada","feed":["a",{"$more":2}],"side":{"tip":"Hi","ads":{"banner":{"$wait":3}}}}`
    )
  })
}

test "a failure's marker is indented with the rest" with scenarios {
  with_tool(() => {
    write_file("stream.jsonl", sent(page.size))
    expected = `
      {
        "user": "Ada",
        "feed": [
          "a",
          "b"
        ],
        "side": {
          "tip": "Hi",
          "ads": {
            "$error": "timed out",
            "part": "/side/ads/banner"
          }
        }
      }
      `
    expect run_command("assemble stream.jsonl --pretty") == printed(expected)
  })
}

test "a stream that stops inside a chunk is reported as far as it came" with scenarios {
  with_tool(() => {
    expected = """
      section               0 to 20 ms             status           why
      whole response        .....................  waiting          needs the rest of /feed (#2)
      /user                 ....................=  usable at 20 ms  waited for /user (#1)
      /feed                 .....................  waiting          needs the rest of /feed (#2)
      /side                 =====================  usable at 0 ms
      /side/ads (optional)  .....................  waiting          needs /side/ads/banner (#3)
      """
    expect run_command("report", input: sent(2, `{"at":30,"id":2,"ad`)) == CommandResult {
      ..printed(expected),
      exit_code: 3,
      stderr: "deferred: the stream ends with 2 placeholders unsettled\n",
    }
  })
}

test "a list that fails partway loses the response, even in a short stream" with scenarios {
  with_tool(() => {
    input = sent(3, `{"at":40,"id":2,"error":"feed down"}` + "\n")
    expect run_command("assemble", input: input) == CommandResult {
      ..printed(`{"$error":"feed down","part":"/feed"}`),
      exit_code: 4,
      stderr: "deferred: the response is lost, since the rest of /feed (#2) failed: feed down\n",
    }
  })
}

test "an error for a settled placeholder is refused, even after the point" with scenarios {
  with_tool(() => {
    input = sent(2, `{"at":25,"id":1,"error":"late"}` + "\n")
    expect run_command("assemble --at 0", input: input)
      == bad_line(3, "placeholder #1 is already settled")
  })
}

test "a circle through an optional section is refused" with scenarios {
  with_tool(() => {
    circle = `
      {"at":5,"id":1,"value":[{"$wait":4}]}
      {"at":6,"id":4,"value":{"$optional":{"$wait":1}}}
      `
    expect run_command("report", input: sent(1, "{circle}\n"))
      == bad_line(3, "circular reference: #1 -> #4 -> #1")
  })
}
