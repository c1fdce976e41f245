// Random streams that any sender might write, and a slow model of what their reader should see. It
// never builds a tree, and calls none of the program's code.
//
// Unlike `encode`, this sender numbers its placeholders in any order, fails a list partway or ends
// it late, leaves out some lists' counts, settles one placeholder with another, and puts a section
// straight inside a section.
import random

// `path` has an index for each step of `pointer`. `sections` are those around the spot, outermost
// first, and `behind` has the lines that had to be sent before anything for it could be.
data Spot {
  pointer: Text = "",
  path: List<Int> = [],
  sections: List<Int> = [0],
  behind: List<Int> = [],
}

fn Spot.child(self, index: Int, step: Str) -> Spot {
  Spot { ..self, pointer: "{@pointer}/{step}", path: @path + [index] }
}

data Hole { id: Int, is_list: Bool, spot: Spot }

// A template is JSON in which <h7> stands for placeholder 7, and <s2> for the section at index 2.
data Section { is_optional: Bool, spot: Spot, template: Text = "" }

type Verb = value | add | end | error
data Line { text: Text, at: Int, verb: Verb, hole: Hole, spot: Spot, template: Text }

// The first section is the whole response.
pub type Script {
  lines: List<Line> = [],
  holes: List<Hole> = [Hole { id: 0, is_list: false, spot: Spot {} }],
  sections: List<Section> = [Section { is_optional: false, spot: Spot {}, template: "<h0>" }],
}

const leaves: List<Text> = ["null", "true", "1.50", "-0", `"$wait"`, `"é\n"`]

table Name | shown: Str | sent: Str | step: Str {
  marker   | "$list"    | "$$list"  | "$list"
  escaped  | "a/~"      | "a/~"     | "a~1~0"
  empty    | ""         | ""        | ""
}

// Every placeholder is settled in the end.
pub fn random_script(seed: Int) -> Script {
  var script = Script {}, rng = random.new(u32(seed)), at = 0
  while rng.choice(script.open_holes()) is some(hole) {
    at += [0, 0, 1, 3][rng.below(4)]
    script.send(hole, at, edit rng)
  }

  script
}

fn random_verb(hole: Hole, edit rng: random.Rng) -> Verb {
  if hole.id != 0 and rng.below(8) == 0 { return :error }
  if not hole.is_list { :value } else if rng.below(3) == 0 { :end } else { :add }
}

fn Script.send(edit self, hole: Hole, at: Int, edit rng: random.Rng) {
  verb = random_verb(hole, edit rng)
  spot = @next_spot(hole)
  (sent, template): (Text, Text) = match verb {
    :value | :add => @grow(Spot { ..spot, behind: spot.behind + [@lines.size] }, edit rng)
    :end if hole.id % 2 == 0 => ("true", "")
    :end => ("true,\"count\":{@lines.count(line => line.hole.id == hole.id)}", "")
    :error => ("\"e{@lines.size}\"", "e{@lines.size}")
  }

  text = "\{\"at\":{at},\"id\":{hole.id},\"{verb.name}\":{sent}}\n"
  @lines.push(Line { text, at, verb, hole, spot, template })
}

// Returns some content as it's sent, and as a template.
fn Script.grow(edit self, spot: Spot, edit rng: random.Rng) -> (Text, Text) {
  if 3 + rng.below(10) < spot.path.size + spot.sections.size + spot.behind.size {
    leaf = leaves[rng.below(leaves.size)]
    return (leaf, leaf)
  }

  is_second_kind = rng.below(2) == 0
  match rng.below(3) {
    0 => @grow_hole(spot, is_second_kind)
    1 => @grow_section(spot, is_second_kind, edit rng)
    else => @grow_group(spot, is_second_kind, edit rng)
  }
}

fn Script.grow_hole(edit self, spot: Spot, is_list: Bool) -> (Text, Text) {
  id = @holes.size * 611 % 1009
  @holes.push(Hole { id, is_list, spot })
  marker = if is_list { "$list" } else { "$wait" }
  ("\{\"{marker}\":{id}}", "<h{id}>")
}

fn Script.grow_section(
  edit self,
  spot: Spot,
  is_optional: Bool,
  edit rng: random.Rng,
) -> (Text, Text) {
  index = @sections.size
  inside = Spot { ..spot, sections: spot.sections + [index] }
  @sections.push(Section { is_optional, spot: inside })
  (sent, template) = @grow(inside, edit rng)
  @sections[index].template = template
  marker = if is_optional { "$optional" } else { "$section" }
  ("\{\"{marker}\":{sent}}", "<s{index}>")
}

fn Script.grow_group(edit self, spot: Spot, is_list: Bool, edit rng: random.Rng) -> (Text, Text) {
  var sent = List<Text>(), templates = List<Text>()
  for index, name in Name.all[..[0, 1, 2, 3, 3][rng.below(5)]] {
    (child, template) =
      @grow(spot.child(index, if is_list { "{index}" } else { "{name.step}" }), edit rng)
    sent.push(if is_list { child } else { "\"{name.sent}\":{child}" })
    templates.push(if is_list { template } else { "\"{name.shown}\":{template}" })
  }

  (open, close) = if is_list { ("[", "]") } else { ("\{", "}") }
  (open + sent.join(",") + close, open + templates.join(",") + close)
}

// Where the hole's next line goes. A list's comes after its items so far.
fn Script.next_spot(self, hole: Hole) -> Spot {
  if not hole.is_list { return hole.spot }
  var items = List<Int>()
  for index, line in @lines {
    if line.hole.id == hole.id { items.push(index) }
  }

  Spot { ..hole.spot.child(items.size, "{items.size}"), behind: hole.spot.behind + items }
}

pub fn Script.text(self) -> Text { @lines.map(line => line.text).join("") }
pub fn Script.times(self) -> List<Int> { @lines.map(line => line.at) }

// What a reader knows after `count` lines.
pub fn Script.first(self, count: Int) -> Script { Script { ..self, lines: copy @lines[..count] } }

fn Script.has_told_of(self, spot: Spot) -> Bool { spot.behind.all(index => index < @lines.size) }

fn Script.open_holes(self) -> List<Hole> {
  @holes.filter(hole => {
    @has_told_of(hole.spot) and @lines.all(line => line.hole.id != hole.id or line.verb is :add)
  })
}

pub fn Script.exit_code(self, count: Int) -> Int {
  if @first(count).loss([0]) is not none { 4 } else if @open_holes().is_empty() { 0 } else { 3 }
}

// The nearest optional section around the spot, or else the whole response.
fn Script.boundary(self, spot: Spot) -> Int {
  spot.sections.last_where(index => @sections[index].is_optional) else 0
}

// The first failure that replaces one of these sections.
fn Script.loss(self, sections: [Int]) -> Line? {
  @lines.first_where(line => line.verb is :error and sections.has(@boundary(line.spot)))
}

pub fn Script.view(self) -> Text { @filled("<s0>") }

fn Script.filled(self, template: Str) -> Text {
  (before, some(rest)) = template.cut('<') else return template
  (token, some(after)) = rest.cut('>') else panic("a token is closed")
  number = token[1..].to_int() else panic("a token has a number")
  value = if token.starts_with("s") { @section_view(number) } else { @hole_view(number) }
  before + value + @filled(after)
}

fn Script.section_view(self, index: Int) -> Text {
  failure = @loss([index]) else return @filled(@sections[index].template)
  "\{\"$error\":\"{failure.template}\",\"part\":\"{failure.hole.spot.pointer}\"}"
}

fn Script.hole_view(self, id: Int) -> Text {
  own = @lines.filter(line => line.hole.id == id)
  var values = own.filter(line => line.verb is not :end).map(line => @filled(line.template))
  if not @holes.any(hole => hole.id == id and hole.is_list) {
    return values.pop() else "\{\"$wait\":{id}}"
  }

  if values.size == own.size { values.push("\{\"$more\":{id}}") }
  "[" + values.join(",") + "]"
}

// The report's lines, with single spaces between their columns.
pub fn Script.report(self, now: Int) -> List<Text> {
  var rows: List<Text> = ["section 0 to {now} ms status why"]
  known = @sections.filter(section => @has_told_of(section.spot))
  for section in known.sorted_by(other => other.spot.path) { rows.append(@rows(section, now)) }
  rows
}

fn Script.rows(self, section: Section, now: Int) -> List<Text> {
  needed = section.spot.behind.map(index => @lines[index])
    + @lines.filter(line => @needs(section, line.spot))
  missing = @open_holes().filter(hole => @needs(section, hole.spot))
  complete_at = needed.map(line => line.at).max() else 0
  loss = @loss(section.spot.sections)
  lost_at = loss?.at else Int.max_value()
  was_usable = missing.is_empty() and complete_at < lost_at

  var rows = List<Text>()
  if was_usable {
    blamed = needed.filter(line => {
      line.at == complete_at
        and line.at > 0
        and line.spot.behind.all(index => @lines[index].at < line.at)
    })

    rows = blamed.sorted_by(line => line.spot.path).map(line => "waited for {line.subject()}")
    put_first("usable at {complete_at} ms", edit rows)
  } else if loss is none {
    rows = missing.sorted_by(hole => @next_spot(hole).path).map(hole => "needs {hole.subject()}")
    put_first("waiting", edit rows)
  }

  if loss is some(line) {
    rows.push("replaced at {line.at} ms {line.subject()} failed: {line.template}")
  }

  bar = List.filled_by(21, step => {
    time = now * step / 20
    if time >= lost_at { "x" } else if was_usable and time >= complete_at { "=" } else { "." }
  })

  mark = if section.is_optional { " (optional) " } else { " " }
  put_first(section.spot.name() + mark + bar.join(""), edit rows)
  rows
}

// Whether the spot is in the section, with no optional section between them.
fn Script.needs(self, section: Section, spot: Spot) -> Bool {
  around = section.spot.sections
  spot.sections.first_items(around.size) == around and around.has(@boundary(spot))
}

fn put_first(words: Str, edit rows: List<Text>) {
  if rows.is_empty() { rows.push(words) } else { rows[0] = "{words} {rows[0]}" }
}

fn Spot.name(self) -> Text {
  if @pointer.is_empty() { "whole response" } else { @pointer }
}

fn Hole.subject(self) -> Text {
  if @is_list { "the rest of {@spot.name()} (#{@id})" } else { "{@spot.name()} (#{@id})" }
}

fn Line.subject(self) -> Text {
  if @verb is :add { "{@spot.name()} (#{@hole.id})" } else { @hole.subject() }
}

pub fn Script.has_list_that_fails_partway(self) -> Bool {
  @lines.any(line => line.verb is :error and line.spot.behind != line.hole.spot.behind)
}
