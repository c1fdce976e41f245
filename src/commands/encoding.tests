// Writing a stream, and getting the same result back from it.
import server/scenarios { CommandResult, run_command, write_file }
import ../main { printed, with_tool }

test "encode writes a stream, or says which file is wrong" with scenarios {
  with_tool(() => {
    write_file("plan", `{"/a":{"ready":5}}`)
    expect run_command("encode - plan", input: `{"a": 1}`) == printed(
      `{"at":0,"id":0,"value":{"a":{"$section":{"$wait":1}}}}` + "\n" + `{"at":5,"id":1,"value":1}`
    )
    expect run_command("encode - plan", input: `{"b": 1}`)
      == CommandResult { exit_code: 1, stderr: "deferred: the plan: \"/a\" isn't in the result\n" }

    malformed = run_command("encode - plan", input: `{"a":`)
    expect malformed.exit_code == 1 and malformed.stderr.starts_with("deferred: the result: ")
  })
}

test "awkward numbers, strings and names come back exactly, even indented" with scenarios {
  with_tool(() => {
    original = `{"z":[1,2,1,1],"$wait":{"$$":1e400,"$":-0.0},"":"\ud83d\n","a":[1.50E+3,{},[]]}`
    write_file("plan", `{"/z":{"stream":true},"/z/1":{"ready":2},"/$wait/$":{"ready":1}}`)
    sent = run_command("encode - plan", input: original).stdout
    expect run_command("assemble", input: sent) == printed(original)
    expect run_command("assemble --pretty", input: sent).stdout.words().list().join("") == original
  })
}

test "a name's $ is doubled, and an early part goes with the one around it" with scenarios {
  with_tool(() => {
    write_file("plan", `{"/a~1b":{"ready":9},"/a~1b/big":{"ready":4}}`)
    original = `{"$wait":1.50,"a/b":{"big":12345678901234567890123,"$$":-0}}`
    lines = [
      `{"at":0,"id":0,"value":{"$$wait":{"$section":1.50},"a/b":{"$section":{"$wait":1}}}}`,
      `{"at":9,"id":1,"value":{"big":12345678901234567890123,"$$$":-0}}`,
    ]
    expect run_command("encode - plan", input: original) == printed(lines.join("\n"))
  })
}
