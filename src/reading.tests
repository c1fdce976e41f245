// Reads random streams that `encode` wouldn't write, and compares what's shown with the model.
import ./failures
import ./helpers
import ./report
import ./stream { Point }
import ./stream_model { Script, random_script }
import ./timeline

fn expect_reading(input: Str, point: Point, known: Script, now: Int) {
  reading = stream.read(input, point)
  expect failures.apply(reading.response).json() == known.view()

  printed = report.format(timeline.sections(reading.response), reading.now)
  expect printed.lines().map(line => line.words().list().join(" ")) == known.report(now)
}

test "after every chunk, the result and the report are the model's" {
  for seed in 0..300 {
    script = random_script(seed)
    for count in 0..=script.times().size {
      known = script.first(count)
      now = known.times().last() else 0
      expect_reading(script.text(), Point { chunks: count }, known, now)
      expect_reading(known.text(), Point {}, known, now)
    }
  }
}

test "at every time, the result and the report are the model's" {
  for seed in 300..600 {
    script = random_script(seed)
    times = script.times()
    for at in 0..=times[times.size - 1] {
      expect_reading(script.text(), Point { at }, script.first(times.count(time => time <= at)), at)
    }
  }
}

test "after every chunk, the sections keep just the parts that the model's report names" {
  for seed in 0..300 {
    script = random_script(seed)
    for count in 0..=script.times().size {
      known = script.first(count)
      named = known.report(0).count(row => row.contains("waited for ") or row.contains("needs "))
      reading = stream.read(known.text(), Point {})
      expect helpers.parts_kept(timeline.sections(reading.response)) == named
    }
  }
}

test "of a time and a count of chunks, the earlier point counts" (seed: u16, at: u8, chunks: u8) {
  script = random_script(seed)
  times = script.times()
  point_time = Int(at) % (times[times.size - 1] + 1)
  point_count = Int(chunks) % (times.size + 1)
  by_time = times.count(time => time <= point_time)
  known = script.first(min(by_time, point_count))
  now = if by_time < point_count { point_time } else { known.times().last() else 0 }
  expect_reading(script.text(), Point { at: point_time, chunks: point_count }, known, now)
}

test "the random streams often have a list that ends late, or fails after some items" {
  scripts = List.filled_by(300, seed => random_script(seed))
  expect scripts.count(script => script.report(0).any(row => row.contains("waited for the rest")))
    >= 50
  expect scripts.count(script => script.has_list_that_fails_partway()) >= 50
}
