import ./helpers { assembled }

fn histories(lines: [Str]) -> List<Text> {
  timeline.sections(response.join(assembled(lines))).map(section => {
    "{title(section)}: " + history(section).map(line => "{line.status}|{line.reason}").join("; ")
  })
}

test "before any chunk, the whole response is missing" {
  expect histories([]) == ["whole response: waiting|needs whole response (#0)"]
}

test "parts that tie share the blame, and so can a list's late end" {
  expect histories([
    `{"at":0,"id":0,"value":[{"$wait":1},{"$list":2}]}`,
    `{"at":3,"id":2,"add":1}`,
    `{"at":9,"id":2,"end":true}`,
    `{"at":9,"id":1,"value":1}`,
  ]) == ["whole response: usable at 9 ms|waited for /0 (#1); |waited for the rest of /1 (#2)"]
}

test "an item that's stuck behind another blames that one" {
  expect histories([
    `{"at":0,"id":0,"value":{"$list":1}}`,
    `{"at":7,"id":1,"add":1}`,
    `{"at":7,"id":1,"add":{"$section":2}}`,
  ])
    == [
      "whole response: waiting|needs the rest of whole response (#1)",
      "/1: usable at 7 ms|waited for /0 (#1)",
    ]
}

test "a section can be usable, and then be lost to a failure beside it" {
  expect histories([
    `{"at":0,"id":0,"value":[{"$optional":1},{"$wait":1}]}`,
    `{"at":7,"id":1,"error":"down"}`,
  ])
    == [
      "whole response: replaced at 7 ms|/1 (#1) failed: down",
      "/0 (optional): usable at 0 ms|; replaced at 7 ms|/1 (#1) failed: down",
    ]
}

test "a stream can't send escapes to the terminal, or overflow a bar" {
  received = assembled([`{"at":9223372036854775807,"id":0,"error":"\u001b[2J\n"}`])
  text = format(timeline.sections(response.join(received)), received.now)
  expect text.lines().size == 2 and not text.has(27) and text.contains(" ....................x ")
}

test "a very long name gets a line to itself, and doesn't widen the table" {
  long = "x".repeat(1000)
  received =
    assembled([`{"at":0,"id":0,"value":{"\n` + long + `":{"$section":1},"b":{"$section":2}}}`])
  expect format(timeline.sections(response.join(received)), 0).lines() == [
    "section         0 to 0 ms              status          why",
    "whole response  =====================  usable at 0 ms",
    "/\u{fffd}{long}",
    "                =====================  usable at 0 ms",
    "/b              =====================  usable at 0 ms",
  ]
}

// A section that was usable and then lost, with texts of these sizes in each of its columns.
data Sizes { title: u8, reason: u8, message: u8 }

fn Sizes.section(self, letter: Str) -> Section {
  source = Source { id: 1, kind: :value, place: place.below(place.top(), letter.repeat(@reason)) }
  Section {
    place: place.below(place.top(), letter.repeat(@title)),
    need: :optional,
    status: :usable(1, [source]),
    loss: Failure { source, position: 0, at: 2, message: letter.repeat(@message) },
  }
}

test "no section's text adds much to the lines of another" (drawn: List<Sizes>) {
  letter = each("x", "界", "\n").repeat(each(1, 20))
  short = Sizes { title: 0, reason: 0, message: 0 }
  text = format((drawn + [short]).map(sizes => sizes.section(letter)), 2)
  expect text.lines().last_items(2).all(line => line.size <= 300)
}

test "sections that a failure replaces don't each keep a list of what they lacked" {
  waits = List.filled_by(200, index => "\{\"$wait\":{index + 1}}").join(",")
  nested = `{"a":{"$section":`.repeat(20) + "[{waits}]" + "}}".repeat(20)
  received = assembled([`{"at":0,"id":0,"value":` + nested + "}", `{"at":1,"id":1,"error":"down"}`])
  sections = timeline.sections(response.join(received))
  expect sections.size == 21 and helpers.parts_kept(sections) == 0
}
