// An object that repeats a member, in a result, a plan or a chunk.
import server/scenarios { CommandResult, run_command }
import ../main { bad_line, refusal, run_on, with_tool }
import ../plan { max_result_depth }

// A way to go one level down. Each member has a decoy of the same name in another object.
table Level  | opening: Str          | closing: Str | step: Str {
  first_item | `[`                   | `]`          | "0"
  third_item | `[{"b":1},[{"b":1}],` | `,4]`        | "2"
  same_name  | `{"a":{"b":1},"b":`   | `}`          | "b"
  escaped    | `{"\u00e9/~":`        | `,"c":1}`    | "é~1~0"
  empty      | `{"":`                | `}`          | ""
}

type Levels = List<Level> where it.size < max_result_depth - 1

test "a result that repeats a member is refused with its pointer" with scenarios {
  with_tool(() => {
    original = `{"feed":[{"id":1},{"title":"a","title":"b"}]}`
    expect run_on(each("encode", "explain"), original, `{}`) == CommandResult {
      exit_code: 1,
      stderr: "deferred: the result: \"/feed/1/title\": is given twice\n",
    }
  })
}

test "a query or a field that's given twice is refused by name" with scenarios {
  with_tool(() => {
    expect run_on("encode", "1", `{"queries":{"auth":{"takes":1},"auth":{"takes":2}}}`)
      == refusal(`"queries.auth": is given twice`)
    expect run_on("encode", "[1]", `{"/*":{"ready":1,"ready":2}}`)
      == refusal(`"/*.ready": is given twice`)
    expect run_on("encode", "1", `{"queries":{"auth":{"after":[{"a":1,"a":2}]}}}`)
      == refusal(`"queries.auth.after[0].a": is given twice`)
  })
}

test "a repeated member's whole pointer is given, wherever it is" (levels: Levels) with scenarios {
  with_tool(() => {
    long = "x".repeat(300)
    var text = `{"b":1,"c":2,"\u0062":3}`, pointer = "/b"
    for level in levels {
      text = level.opening + text + level.closing
      pointer = "/{level.step}{pointer}"
    }

    text = "\{\"{long}\":{text}}"
    reason = "/{long}{pointer}\": is given twice"
    expect run_on("encode", text, `{}`)
      == CommandResult { exit_code: 1, stderr: "deferred: the result: \"{reason}\n" }
    expect run_command("assemble", input: `{"at":0,"id":0,"value":` + text + "}")
      == bad_line(1, "\"/value{reason}")
  })
}
