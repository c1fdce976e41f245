// The count on a streamed list's end.
import server/scenarios { run_command }
import ../main { bad_line, printed, run_on, with_tool }

test "each list's count is checked, even after the point, and may be left out" with scenarios {
  with_tool(() => {
    lists =
      `{"at":0,"id":0,"value":{"feed":{"$section":{"$list":1}},"tags":{"$section":{"$list":2}}}}`
    first = `{"at":10,"id":1,"add":"a"}`
    rest = [
      `{"at":20,"id":2,"add":"x"}`,
      `{"at":20,"id":2,"end":true,"count":1}`,
      `{"at":30,"id":1,"add":"b"}`,
      `{"at":30,"id":1,"end":true,"count":2}`,
    ].join("\n")
    expect run_command("assemble", input: "{lists}\n{rest}\n")
      == bad_line(5, "its count is 2, but list #1 had 1 addition")
    expect run_command("report --at 5", input: "{lists}\n{first}\n{first}\n{rest}\n")
      == bad_line(7, "its count is 2, but list #1 had 3 additions")

    uncounted = rest.replace(`,"count":1`, "")
    expect run_command("assemble", input: "{lists}\n{first}\n{uncounted}\n")
      == printed(`{"feed":["a","b"],"tags":["x"]}`)
  })
}

test "null queries count as left out, and even an empty list has its count" with scenarios {
  with_tool(() => {
    plan = `
      {
        "queries": null,
        "/feed": {"stream": true},
        "/feed/1": {"ready": 50, "error": "gone", "section": "optional"},
        "/feed/2": {"ready": 20},
        "/tags": {"stream": true}
      }
      `
    shown = run_on("encode", `{"feed":["a","b","c"],"tags":[]}`, plan)
    lines = [
      `{"at":0,"id":0,"value":{"feed":{"$section":{"$list":1}},"tags":{"$section":{"$list":3}}}}`,
      `{"at":0,"id":1,"add":"a"}`,
      `{"at":0,"id":1,"add":{"$optional":{"$wait":2}}}`,
      `{"at":0,"id":3,"end":true,"count":0}`,
      `{"at":20,"id":1,"add":"c"}`,
      `{"at":20,"id":1,"end":true,"count":3}`,
      `{"at":50,"id":2,"error":"gone"}`,
    ]
    expect shown == printed(lines.join("\n"))
  })
}
