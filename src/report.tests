import ./helpers { assembled }

fn histories(lines: [Str]) -> List<Text> {
  timeline.sections(response.join(assembled(lines))).map(section => {
    "{title(section)}: " + history(section).map(line => "{line.status}|{line.reason}").join("; ")
  })
}

test "before any chunk, the whole response is missing" {
  expect histories([]) == ["whole response: waiting|needs whole response (#0)"]
}

test "parts that tie share the blame, and so can a list's late end" {
  expect histories([
    `{"at":0,"id":0,"value":[{"$wait":1},{"$list":2}]}`,
    `{"at":3,"id":2,"add":1}`,
    `{"at":9,"id":2,"end":true}`,
    `{"at":9,"id":1,"value":1}`,
  ]) == ["whole response: usable at 9 ms|waited for /0 (#1); |waited for the rest of /1 (#2)"]
}

test "an item that's stuck behind another blames that one" {
  expect histories([
    `{"at":0,"id":0,"value":{"$list":1}}`,
    `{"at":7,"id":1,"add":1}`,
    `{"at":7,"id":1,"add":{"$section":2}}`,
  ])
    == [
      "whole response: waiting|needs the rest of whole response (#1)",
      "/1: usable at 7 ms|waited for /0 (#1)",
    ]
}

test "a section can be usable, and then be lost to a failure beside it" {
  expect histories([
    `{"at":0,"id":0,"value":[{"$optional":1},{"$wait":1}]}`,
    `{"at":7,"id":1,"error":"down"}`,
  ])
    == [
      "whole response: replaced at 7 ms|/1 (#1) failed: down",
      "/0 (optional): usable at 0 ms|; replaced at 7 ms|/1 (#1) failed: down",
    ]
}

test "a stream can't send escapes to the terminal, or overflow a bar" {
  received = assembled([`{"at":9223372036854775807,"id":0,"error":"\u001b[2J\n"}`])
  text = format(timeline.sections(response.join(received)), received.now)
  expect text.lines().size == 2 and not text.has(27) and text.contains(" ....................x ")
}

test "a very long name gets a line to itself, and doesn't widen the table" {
  long = "x".repeat(1000)
  received =
    assembled([`{"at":0,"id":0,"value":{"\n` + long + `":{"$section":1},"b":{"$section":2}}}`])
  expect format(timeline.sections(response.join(received)), 0).lines() == [
    "section         0 to 0 ms              status          why",
    "whole response  =====================  usable at 0 ms",
    "/\u{fffd}{long}",
    "                =====================  usable at 0 ms",
    "/b              =====================  usable at 0 ms",
  ]
}
