// Lays out the sections as a table, each with a bar that shows its state over time.
import unicode
import ./chunk { Time }
import ./place { Place }
import ./response { Failure, Source }
import ./timeline { Section }

// A bar has one cell for time 0, and then this many.
const bar_steps = 20

const max_title_chars = 100

pub fn format(sections: [Section], now: Time) -> Text {
  var rows: List<List<Text>> = [["section", "0 to {now} ms", "status", "why"]]
  for section in sections {
    for index, line in history(section) {
      if index == 0 {
        rows.push([title(section), bar(section, now), line.status, line.reason])
      } else {
        rows.push(["", "", line.status, line.reason])
      }
    }
  }

  lay_out(rows)
}

// A long title goes on a line of its own above its row, or every row would be padded to its width.
fn lay_out(take rows: List<List<Text>>) -> Text {
  var long_titles = Map<Size, Text>()
  for index, edit row in rows {
    if row[0].char_count() > max_title_chars { long_titles[index] = replace(edit row[0], "") }
  }

  aligned = unicode.format_table(rows, [])
  if long_titles.is_empty() { return aligned }

  var out = ""
  for index, line in aligned.lines() {
    if long_titles.get(index) is some(long) { out.add("{printable(long)}\n") }
    out.add("{line}\n")
  }

  out
}

// Cleans the control characters out of text that isn't in a table, just as a cell's are. It takes a
// table to do that, since `printf.replace_control_chars` replaces direction marks that a cell
// drops.
pub fn printable(text: Str) -> Text { unicode.format_table([[text]], []).trim_suffix("\n") }

data Line { status: Text, reason: Text }

fn history(section: Section) -> List<Line> {
  var lines: List<Line> = match section.status {
    :usable(at, latest) => with_reasons("usable at {at} ms", "waited for", latest)
    :waiting(missing) => with_reasons("waiting", "needs", missing)
    :never_usable => []
  }

  if section.loss is some(failure) {
    lines.push(Line { status: "replaced at {failure.at} ms", reason: describe_failure(failure) })
  }

  lines
}

// Gives each source a line, and shows the status on the first.
fn with_reasons(status: Str, verb: Str, sources: [Source]) -> List<Line> {
  if sources.is_empty() { return [Line { status, reason: "" }] }
  var lines = sources.map(source => Line { status: "", reason: "{verb} {numbered_name(source)}" })
  lines[0].status = status
  lines
}

pub fn describe_failure(failure: Failure) -> Text {
  "{numbered_name(failure.source)} failed: {failure.message}"
}

fn numbered_name(source: Source) -> Text { "{part_name(source)} (#{source.id})" }

pub fn part_name(source: Source) -> Text {
  prefix = if source.kind is :list { "the rest of " } else { "" }
  "{prefix}{name(source.place)}"
}

pub fn title(section: Section) -> Text {
  name(section.place) + if section.need is :optional { " (optional)" } else { "" }
}

fn name(here: Frozen<Place>) -> Text {
  if here is :top { "whole response" } else { here.pointer() }
}

fn bar(section: Section, now: Time) -> Text {
  var cells = ""
  for step in 0..=bar_steps {
    time = now.mul_div(step, bar_steps, :floor) else panic("a share of a time is a time")
    if section.loss is some(failure) and failure.at <= time {
      cells.push('x')
    } else if section.usable_at() is some(at) and at <= time {
      cells.push('=')
    } else {
      cells.push('.')
    }
  }

  cells
}
