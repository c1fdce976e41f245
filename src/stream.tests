const sample = [
  `{"at":0,"id":0,"value":[{"$wait":1},{"$optional":{"$list":2}}]}`,
  `{"at":5,"id":2,"add":"é"}`,
  `{"at":5,"id":2,"end":true}`,
  `{"at":9,"id":1,"value":123}`,
].join("\n")

fn view(point: Point) -> Text { read(sample, point).response.json() }

test "a point is a time or a count of chunks" {
  expect view(Point { chunks: 0 }) == `{"$wait":0}`
  expect view(Point { at: 4 }) == `[{"$wait":1},[{"$more":2}]]`
  expect view(Point { chunks: 2 }) == `[{"$wait":1},["é",{"$more":2}]]`
  expect view(Point { at: 5 }) == `[{"$wait":1},["é"]]`
  expect view(each(Point {}, Point { at: 9 }, Point { chunks: 99 })) == `[123,["é"]]`
}

test "a point past the last chunk is the end of the stream" {
  expect read(sample, each(Point { at: 99 }, Point { chunks: 99 })) == read(sample, Point {})
}

test "blank lines and CR LF are allowed" {
  expect read(sample.replace("\n", "\r\n\r\n") + "\n", Point {}) == read(sample, Point {})
}

test "a stream that's cut at any byte is known to be cut short" {
  for size in 0..sample.size {
    expect read(sample.bytes[..size], Point {}).unsettled_at_end > 0
  }

  expect read(sample, Point {}).unsettled_at_end == 0
}

test "a bad line is refused, even after the point or the last settlement" {
  extra = each(`{"at":9,"id":1,"value":4}`, `{"at":9`, "junk")
  expect read("{sample}\n{extra}", Point { at: 0 }) fails BadLine { line_number: 5, .. }
}

const opening = `{"at":0,"id":0,"value":[{"$wait":1}]}` + "\n"

test "a chunk that breaks any of the stream's rules is refused" {
  bad = each(
    `{"at":4,"id":2,"end":true}`,
    `{"at":5,"id":3,"end":true}`,
    `{"at":5,"id":1,"value":1}`,
    `{"at":5,"id":2,"value":1}`,
    `{"at":5,"id":2,"add":{"$wait":1}}`,
    `{"at":5,"id":2,"add":[{"$wait":3},{"$wait":3}]}`,
  )
  input = opening + `{"at":5,"id":1,"value":{"$list":2}}` + "\n{bad}\n"
  expect read(input, each(Point {}, Point { chunks: 1 })) fails BadLine { line_number: 3, .. }
}

test "a malformed last line is refused, even with no newline after it" {
  last = each(
    `{"at":1,"id":1,"value":NaN}`,
    `{"at":1,"id":1,"value":1}{"at":1,"id":1,"value":2}`,
    `{"at":1,"id":1,"value":nope`,
    `{"at":1,"id":1,"value":01`,
    `{"at":1,"id":1,"value":1 tru`,
    `{junk`,
    "\{\"\u{0}",
    `[1,`,
  )
  expect read(opening + last, Point {}) fails BadLine { line_number: 2, .. }
}

test "half of an indented chunk means that the stream was cut short" {
  expect read(opening + ` {"at":1,`, Point {}) == read(opening, Point {})
}

// A chunk to follow `opening`, with every kind of token in it, spelled as any sender might.
fn closing(drawn: json.Sample) -> Text {
  tokens = `[true, false, null, -1.5e+3, "é😀\n\ud83d\ude00", `
  escaped = drawn.tree().json().replace(`"$`, `"$$`)
  each("", " \t", "\u{feff}") + `{"at": 1, "id": 1, "value": ` + tokens + escaped + "]}"
}

test "any part of a good chunk reads as if it hadn't been sent" (drawn: json.Sample) {
  last = closing(drawn)
  for size in 0..last.size {
    expect read(concat([opening, last.bytes[..size]]), Point {}) == read(opening, Point {})
  }

  expect read(opening + last, Point {}).unsettled_at_end == 0
}

test "a line that no more bytes could mend is refused" (drawn: json.Sample, position: u16) {
  var last = closing(drawn).into_bytes()
  damaged_at = Int(position) % (last.size + 1)
  last.insert(damaged_at, each(0, 0xff))  // JSON allows neither byte anywhere.
  for size in damaged_at + 1..=last.size {
    expect read(concat([opening, last[..size]]), Point {}) fails BadLine { line_number: 2, .. }
  }
}

test "a damaged stream is read or refused, with no panic" (position: u16, byte: u8) {
  var input = copy sample.bytes
  input[Int(position) % input.size] = byte
  _ = read(input, Point {}).response.json() catch BadLine(_) { return }
}
