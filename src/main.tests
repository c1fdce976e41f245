// These tests run the real main on a simulated machine.
import server/scenarios { CommandResult, run_command, write_file }
import ./stream_model

const shell = `{"at":0,"id":0,"value":{"user":{"$wait":1},"ads":{"$optional":{"$wait":2}}}}` + "\n"
const user = `{"at":40,"id":1,"value":"Ada"}` + "\n"
const no_ads = `{"at":90,"id":2,"error":"down"}` + "\n"

fn with_tool(scene: fn()) {
  scenarios.run(main, autostart: false, files: [("stream", shell + user + no_ads)], scene)
}

fn printed(line: Str) -> CommandResult { CommandResult { stdout: "{line}\n" } }

test "assemble shows the result at the end, or at a point" with scenarios {
  with_tool(() => {
    expect run_command("assemble stream")
      == printed(`{"user":"Ada","ads":{"$error":"down","part":"/ads"}}`)
    expect run_command("assemble stream --at 40") == printed(`{"user":"Ada","ads":{"$wait":2}}`)
    expect run_command("assemble stream --chunks 0 --pretty") == printed("\{\n  \"$wait\": 0\n}")
  })
}

test "each way of going wrong has its own exit code" with scenarios {
  with_tool(() => {
    expect run_command("assemble", input: shell + user + user) == CommandResult {
      exit_code: 1,
      stderr: "deferred: line 3: placeholder #1 is already settled\n",
    }

    expect run_command("assemble -", input: shell + `{"at":1,"id":1,"value":{"$wait":0}}`)
      == CommandResult {
        exit_code: 1,
        stderr: "deferred: line 2: circular reference: #0 -> #1 -> #0\n",
      }

    expect run_command("assemble x")
      == CommandResult { exit_code: 2, stderr: "deferred: \"x\": no such file or folder\n" }
    expect run_command("assemble stream --at -1").exit_code == 2
    expect run_command("assemble", input: shell + user) == CommandResult {
      ..printed(`{"user":"Ada","ads":{"$wait":2}}`),
      exit_code: 3,
      stderr: "deferred: the stream ends with 1 placeholder unsettled\n",
    }

    expect run_command("assemble", input: shell + `{"at":1,"id":1,"error":"no user"}`)
      == CommandResult {
        ..printed(`{"$error":"no user","part":"/user"}`),
        exit_code: 4,
        stderr: "deferred: the response is lost, since /user (#1) failed: no user\n",
      }
  })
}

test "the exit code is the model's, wherever a stream is cut and viewed" with scenarios {
  with_tool(() => {
    for seed in 0..20 {
      script = stream_model.random_script(seed)
      size = script.times().size
      for (kept, count) in [(size, size), (size, size / 2), (size - 1, size - 1), (size - 1, 0)] {
        sent = script.first(kept)
        shown = run_command("assemble --chunks {count}", input: sent.text())
        expect shown.stdout == "{sent.first(count).view()}\n"
        expect shown.exit_code == sent.exit_code(count)
        expect run_command("report --chunks {count}", input: sent.text()).exit_code
          == shown.exit_code
      }
    }
  })
}

test "encode writes a stream, or says which file is wrong" with scenarios {
  with_tool(() => {
    write_file("plan", `{"/a":{"ready":5}}`)
    expect run_command("encode - plan", input: `{"a": 1}`) == printed(
      `{"at":0,"id":0,"value":{"a":{"$section":{"$wait":1}}}}` + "\n" + `{"at":5,"id":1,"value":1}`
    )
    expect run_command("encode - plan", input: `{"b": 1}`)
      == CommandResult { exit_code: 1, stderr: "deferred: the plan: \"/a\" isn't in the result\n" }

    malformed = run_command("encode - plan", input: `{"a":`)
    expect malformed.exit_code == 1 and malformed.stderr.starts_with("deferred: the result: ")
  })
}

test "awkward numbers, strings and names come back exactly, even indented" with scenarios {
  with_tool(() => {
    original = `{"z":[1,2,1,1],"$wait":{"$$":1e400,"$":-0.0},"":"\ud83d\n","a":[1.50E+3,{},[]]}`
    write_file("plan", `{"/z":{"stream":true},"/z/1":{"ready":2},"/$wait/$":{"ready":1}}`)
    sent = run_command("encode - plan", input: original).stdout
    expect run_command("assemble", input: sent) == printed(original)
    expect run_command("assemble --pretty", input: sent).stdout.words().list().join("") == original
  })
}

const home: [u8] = embed "../examples/home.json"
const home_plan: [u8] = embed "../examples/home.plan.json"

test "report explains the example page" with scenarios {
  with_tool(() => {
    write_file("home", home)
    write_file("plan", home_plan)
    sent = run_command("encode home plan").stdout
    at_end = """
      section                  0 to 400 ms            status              why
      whole response           ............=========  usable at 240 ms    waited for /feed/1 (#2)
      /header                  ..===================  usable at 40 ms     waited for /header/user (#1)
      /feed                    ............=========  usable at 240 ms    waited for /feed/1 (#2)
      /sidebar                 ......===============  usable at 120 ms    waited for /sidebar/trending (#3)
      /sidebar/ads (optional)  ....................x  replaced at 400 ms  /sidebar/ads/banner (#4) failed: timed out
      """
    expect run_command("report", input: sent) == printed(at_end)

    partway = """
      section                  0 to 100 ms            status           why
      whole response           .....................  waiting          needs the rest of /feed (#2)
                                                                       needs /sidebar/trending (#3)
      /header                  ........=============  usable at 40 ms  waited for /header/user (#1)
      /feed                    .....................  waiting          needs the rest of /feed (#2)
      /sidebar                 .....................  waiting          needs /sidebar/trending (#3)
      /sidebar/ads (optional)  .....................  waiting          needs /sidebar/ads/banner (#4)
      """
    expect run_command("report --at 100", input: sent) == printed(partway)
  })
}
