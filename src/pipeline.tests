// Encodes random pages, reads their streams back, and compares what comes out with the model.
import json
import ./entries { BadPlan }
import ./explain
import ./failures
import ./helpers { encoded }
import ./page_model { Page, Verdict }
import ./plan
import ./plan_model { Draft }
import ./stream { BadLine, Point }
import ./timeline

fn shown(sent: Str, point: Point) -> Text {
  reading = stream.read(sent, point)
  expect reading.unsettled_at_end == 0
  failures.apply(reading.response).json()
}

const digits = ascii_set("0123456789")

fn without_numbers(view: Str) -> Text {
  var text: Text = view
  for marker in [`"$wait":`, `"$more":`] {
    pieces = text.split_text(marker).list()
    text = pieces[0] + pieces[1..].map(piece => marker + piece[piece.skip(0, digits)..]).join("")
  }

  text
}

test "with no failures, the assembled result is the original" (seed: u32) {
  page = page_model.random_page(seed, has_failures: false)
  expect shown(encoded(page.result_json(), page.plan_json()), Point {}) == page.result_json()
}

test "any JSON comes back" (sample: json.Sample) {
  original = sample.tree().json()
  expect shown(encoded(original, `{"":{"ready":1}}`), Point {}) == original
}

test "at every moment, the reader sees what the model does" {
  for seed in 0..1000 {
    page = page_model.random_page(u32(seed), has_failures: seed % 4 != 0)
    sent = encoded(page.result_json(), page.plan_json())
    for at in 0..=page_model.last_time {
      expect without_numbers(shown(sent, Point { at })) == page.view(page.pieces[0], at)
    }
  }
}

// Whether the stream is neither refused nor known to be cut short.
fn passes_for_whole(lines: [Str]) -> Bool {
  reading = stream.read(lines.join("\n"), Point {}) catch BadLine(_) { return false }
  reading.unsettled_at_end == 0
}

test "a stream that has lost a line, or repeats one anywhere, never passes for whole" {
  for seed in 0..300 {
    page = page_model.random_page(u32(seed), has_failures: seed % 2 == 0)
    sent = encoded(page.result_json(), page.plan_json())
    lines = sent.lines()
    expect passes_for_whole(lines)
    for index, line in lines {
      expect not passes_for_whole(lines[..index] + lines[index + 1..])
      for gap in 0..=lines.size {
        expect not passes_for_whole(lines[..gap] + [line] + lines[gap..])
      }
    }
  }
}

fn verdict(section: timeline.Section) -> Verdict {
  Verdict {
    pointer: section.place.pointer(),
    usable_at: section.usable_at(),
    replaced_at: section.loss?.at,
    blamed: if section.status is :usable(_, latest) {
      latest.map(part => part.place.pointer())
    } else {
      []
    },
  }
}

test "at every moment, each section's times and the parts to blame are the model's" {
  for seed in 0..1000 {
    page = page_model.random_page(u32(seed), has_failures: seed % 2 == 0)
    sent = encoded(page.result_json(), page.plan_json())
    for at in 0..=page_model.last_time {
      reading = stream.read(sent, Point { at })
      expect timeline.sections(reading.response).map(verdict) == page.verdicts(at)
    }
  }
}

fn draft_of(seed: u32, has_deadlines: Bool) -> Draft {
  draft = plan_model.random_draft(seed)
  if has_deadlines { draft.with_random_deadlines(seed) } else { draft }
}

fn check_stream(draft: Draft) {
  original = draft.result_json()
  if draft.is_refused() {
    expect encoded(original, draft.plan_json()) fails BadPlan { .. }
  } else {
    expect encoded(original, draft.plan_json()) == encoded(original, draft.plain_plan_json())
  }
}

test "a plan with queries and stars gives the stream of that plan written out" {
  has_deadlines = each(false, true)
  for seed in 0..2000 { check_stream(draft_of(u32(seed), has_deadlines)) }
}

test "an entry that reaches no part is refused or does nothing, as the model says" {
  for seed in 0..2000 {
    check_stream(plan_model.random_draft(u32(seed)).with_stray_rule(u32(seed)))
  }
}

test "deadlines that are all met leave the stream as it was" {
  for seed in 0..2000 {
    draft = plan_model.random_draft(u32(seed))
    if draft.is_refused() { continue }
    original = draft.result_json()
    met = draft.with_met_deadlines(slack: seed % 3)
    expect encoded(original, met.plan_json()) == encoded(original, draft.plan_json())
  }
}

fn explained(result_json: Str, plan_json: Str) -> Text? {
  scheduled = plan.read(plan_json, json.parse(result_json).root())
  reading = stream.read(encoded(result_json, plan_json), Point {})
  var out = List<u8>()
  explain.write(reading.response, scheduled, line => out.extend(line))
  out.into_text()
}

test "each wait is explained as the model explains it" {
  has_deadlines = each(false, true)
  for seed in 0..2000 {
    draft = draft_of(u32(seed), has_deadlines)
    if draft.is_refused() { continue }
    expect explained(draft.result_json(), draft.plan_json()) == draft.explanation()
  }
}
