// Reading a stream back: what's shown at each point, and the exit codes.
import server/scenarios { CommandResult, run_command, write_file }
import ../main { printed, with_tool }
import ../stream_model

const shell = `{"at":0,"id":0,"value":{"user":{"$wait":1},"ads":{"$optional":{"$wait":2}}}}` + "\n"
const user = `{"at":40,"id":1,"value":"Ada"}` + "\n"
const no_ads = `{"at":90,"id":2,"error":"down"}` + "\n"

test "assemble shows the result at the end, or at a point" with scenarios {
  with_tool(() => {
    write_file("stream", shell + user + no_ads)
    expect run_command("assemble stream")
      == printed(`{"user":"Ada","ads":{"$error":"down","part":"/ads"}}`)
    expect run_command("assemble stream --at 40") == printed(`{"user":"Ada","ads":{"$wait":2}}`)
    expect run_command("assemble stream --chunks 0 --pretty") == printed("\{\n  \"$wait\": 0\n}")
  })
}

test "each way of going wrong has its own exit code" with scenarios {
  with_tool(() => {
    write_file("stream", shell + user + no_ads)
    expect run_command("assemble", input: shell + user + user) == CommandResult {
      exit_code: 1,
      stderr: "deferred: line 3: placeholder #1 is already settled\n",
    }

    expect run_command("assemble -", input: shell + `{"at":1,"id":1,"value":{"$wait":0}}`)
      == CommandResult {
        exit_code: 1,
        stderr: "deferred: line 2: circular reference: #0 -> #1 -> #0\n",
      }

    expect run_command("assemble x")
      == CommandResult { exit_code: 2, stderr: "deferred: \"x\": no such file or folder\n" }
    expect run_command("assemble stream --at -1").exit_code == 2
    expect run_command("assemble", input: shell + user) == CommandResult {
      ..printed(`{"user":"Ada","ads":{"$wait":2}}`),
      exit_code: 3,
      stderr: "deferred: the stream ends with 1 placeholder unsettled\n",
    }

    expect run_command("assemble", input: shell + `{"at":1,"id":1,"error":"no user"}`)
      == CommandResult {
        ..printed(`{"$error":"no user","part":"/user"}`),
        exit_code: 4,
        stderr: "deferred: the response is lost, since /user (#1) failed: no user\n",
      }
  })
}

test "the exit code is the model's, wherever a stream is cut and viewed" with scenarios {
  with_tool(() => {
    for seed in 0..20 {
      script = stream_model.random_script(seed)
      size = script.times().size
      for (kept, count) in [(size, size), (size, size / 2), (size - 1, size - 1), (size - 1, 0)] {
        sent = script.first(kept)
        shown = run_command("assemble --chunks {count}", input: sent.text())
        expect shown.stdout == "{sent.first(count).view()}\n"
        expect shown.exit_code == sent.exit_code(count)
        expect run_command("report --chunks {count}", input: sent.text()).exit_code
          == shown.exit_code
      }
    }
  })
}
