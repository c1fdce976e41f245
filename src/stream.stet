// Reads a whole stream, and keeps the response as it stood at a chosen point.
import json
import ./assembly { Assembly }
import ./chunk { Chunk, Time }
import ./exact_json { Repeat }
import ./json_refusals { given_twice }
import ./response { Part }

// The point is after the chunks up to the time `at`, or after the first `chunks` of them. With
// neither, it's the end of the stream.
pub data Point { at: Time? = none, chunks: Size? = none }

// `now` is the time at the point. `unsettled_at_end` is more than 0 if the stream was cut short.
pub data Reading { response: Part, now: Time, unsettled_at_end: Size }

pub data BadLine { line_number: Size, message: Text }

// The chunks after the point are checked too, since a view of a bad stream can't be trusted.
pub fn read(input: [u8], point: Point) -> Reading {
  // No chunk that breaks the stream's rules is passed over.
  claim if Assembly.accept failed { fails }
  claim after chunk.parse(bad) failed _ { fails or chunk.is_torn(bad) returned true }

  var received = Assembly(), snapshot: (Part, Time)? = none
  var rest: [u8]? = input, line_number = 0
  while rest is some(unread) {
    (line, after) = unread.cut('\n')
    rest = after
    line_number += 1
    if line.trim().is_empty() { continue }

    next = chunk.parse(line) catch e {
      if after is none and received.open_count() > 0 and chunk.is_torn(line) { break }
      message = match e {
        json.Error(problem) => problem.public_message()
        Repeat(repeat) => given_twice(repeat.pointer)
      }

      fail BadLine { line_number, message }
    }

    if snapshot is none and point.time_if_before(next, received) is some(time) {
      snapshot = (response.join(received), time)
    }

    received.accept(next) catch refusal { fail BadLine { line_number, message: refusal.message() } }
  }

  (whole, now) = snapshot.take() else (response.join(received), received.now)
  Reading { response: whole, now, unsettled_at_end: received.open_count() }
}

// Returns the point's time if it's reached before the next chunk.
fn Point.time_if_before(self, next: Chunk, received: Assembly) -> Time? {
  if @chunks == received.chunk_count { return received.now }
  if @at is some(time) and time < next.at { time } else { none }
}
