// Random plans with queries and stars, and a slow model that writes them out and explains them. It
// follows the rules in README.md, and calls none of the program's code.
import random
import ./page_model { Form, Mark, Page, Piece }

// A query. It only waits for those before it in the list, but they're shuffled in the plan.
data Job { after: List<Int>, takes: Int, is_failing: Bool, deadline: Int? = none }

// An entry of the plan, or all that the entries say of one piece.
data Rule { pointer: Text, ready: Int?, error: Text?, mark: Mark?, is_streamed: Bool?, job: Int? }

pub type Draft { page: Page, jobs: List<Job>, job_order: List<Int>, rules: List<Rule> }

pub fn random_draft(seed: u32) -> Draft {
  var rng = random.new(seed +% 1_000_000), page = page_model.random_page(seed, has_failures: false)
  for edit piece in page.pieces { piece.pointer = with_awkward_names(piece.pointer) }
  jobs = List.filled_by(1 + rng.below(6), index => Job {
    after: shuffled(index, edit rng).first_items(rng.below(4)),
    takes: rng.below(3),
    is_failing: seed % 2 == 0 and rng.below(3) == 0,
  })

  var draft = Draft { page, jobs, job_order: shuffled(jobs.size, edit rng), rules: [] }
  for _ in 0..rng.below(16) {
    rule = draft.random_rule(edit rng)
    if not draft.rules.any(other => other.pointer == rule.pointer) { draft.rules.push(rule) }
  }

  draft
}

// Jobs take so little time that a deadline often ties with a start or an end.
pub fn Draft.with_random_deadlines(take self, seed: u32) -> Draft {
  var rng = random.new(seed +% 2_000_000)
  for edit job in @jobs {
    if rng.below(2) == 0 { job.deadline = rng.below(4) }
  }

  self
}

// Gives each job a deadline that it meets with `slack` to spare.
pub fn Draft.with_met_deadlines(self, slack: Int) -> Draft {
  jobs = List.filled_by(@jobs.size, index => {
    Job { ..@jobs[index], deadline: @fate(index).at + slack }
  })

  Draft { ..self, jobs }
}

// Gives objects members whose names look like a star and an index.
fn with_awkward_names(text: Str) -> Text { text.replace("$$", "*").replace("$list", "0") }

fn shuffled(count: Size, edit rng: random.Rng) -> List<Int> {
  var numbers = List.filled_by(count, index => Int(index))
  rng.shuffle(edit numbers)
  numbers
}

fn Draft.random_rule(self, edit rng: random.Rng) -> Rule {
  piece = @page.pieces[rng.below(@page.pieces.size)]
  var pointer = ""
  for depth, step in steps_of(piece.pointer) {
    pointer += if @is_list_above(piece, depth) and rng.below(3) > 0 { "/*" } else { "/{step}" }
  }

  Rule {
    pointer,
    ready: if rng.below(3) == 0 { rng.below(3) } else { none },
    error: if rng.below(15) == 0 { "own {@rules.size}" } else { none },
    mark: if not pointer.is_empty() and rng.below(2) == 0 {
      Mark.all[1 + rng.below(2)]
    } else {
      none
    },
    is_streamed: if piece.form is :stream { rng.below(3) > 0 } else { none },
    job: if rng.below(2) == 0 { rng.below(@jobs.size) } else { none },
  }
}

// Adds an entry that goes on past a piece, so that it may well reach nothing.
pub fn Draft.with_stray_rule(take self, seed: u32) -> Draft {
  var rng = random.new(seed +% 3_000_000), rule = @random_rule(edit rng)
  for _ in 0..=rng.below(3) { rule.pointer += ["/*", "/*", "/0", "/1", "/x"][rng.below(5)] }
  if not @rules.any(other => other.pointer == rule.pointer) { @rules.push(rule) }
  self
}

fn steps_of(pointer: Str) -> List<Str> { pointer.split('/').list()[1..] }

fn Draft.is_list_above(self, piece: Piece, depth: Size) -> Bool {
  @page.pieces.any(outer => outer.path == piece.path[..depth] and outer.form is :list | :stream)
}

pub fn Draft.result_json(self) -> Text { with_awkward_names(@page.result_json()) }

pub fn Draft.plan_json(self) -> Text {
  queries = @job_order.map(index => {
    job = @jobs[index]
    after = job.after.map(other => "\"q{other}\"").join(",")
    error = if job.is_failing { ",\"error\":\"q{index} down\"" } else { "" }
    deadline = job.deadline.map(at => ",\"deadline\":{at}") else ""
    "\"q{index}\":\{\"after\":[{after}],\"takes\":{job.takes}{error}{deadline}}"
  })

  object_of(@rules.map(rule => rule.member()) + ["\"queries\":" + object_of(queries)])
}

// The same plan, with plain pointers, times and errors.
pub fn Draft.plain_plan_json(self) -> Text {
  object_of(@page.pieces.map(piece => @plain(piece).member()))
}

fn object_of(members: [Text]) -> Text { "\{" + members.join(",") + "}" }

fn Rule.member(self) -> Text {
  var fields = List<Text>()
  if @ready is some(ready) { fields.push("\"ready\":{ready}") }
  if @error is some(error) { fields.push("\"error\":\"{error}\"") }
  if @mark is some(mark) { fields.push("\"section\":\"{mark.name}\"") }
  if @is_streamed is some(is_streamed) { fields.push("\"stream\":{is_streamed}") }
  if @job is some(job) { fields.push("\"query\":\"q{job}\"") }
  "\"{@pointer}\":" + object_of(fields)
}

fn Draft.reaches(self, written: [Str], piece: Piece) -> Bool {
  own = steps_of(piece.pointer)
  if written.size != own.size { return false }
  for depth, step in written {
    if step != own[depth] and not (step == "*" and @is_list_above(piece, depth)) { return false }
  }

  true
}

fn Draft.merged(self, piece: Piece) -> Rule {
  // Where two first differ, an index gives false, and so comes before a star.
  rivals = @rules
    .filter(rule => @reaches(steps_of(rule.pointer), piece))
    .sorted_by(rule => steps_of(rule.pointer).map(step => step == "*"))
  Rule {
    pointer: piece.pointer,
    ready: rivals.filter_map(rule => rule.ready).first(),
    error: rivals.filter_map(rule => rule.error).first(),
    mark: rivals.filter_map(rule => rule.mark).first(),
    is_streamed: rivals.filter_map(rule => rule.is_streamed).first(),
    job: rivals.filter_map(rule => rule.job).first(),
  }
}

fn Draft.plain(self, piece: Piece) -> Rule {
  rule = @merged(piece)
  job = rule.job else return rule
  fate = @fate(job)
  if fate.error is not none {
    return Rule { ..rule, ready: fate.at, error: fate.error, job: none }
  }

  Rule { ..rule, ready: fate.at + (rule.ready else 0), job: none }
}

// When a job ended or failed. Its chain ends with " > ".
data Fate { at: Int, error: Text?, chain: Text }

// Watches the job's `after` a millisecond at a time, until one fails or all have ended, and then
// the job itself. In each millisecond, the deadline is looked at last.
fn Draft.fate(self, index: Int) -> Fate {
  job = @jobs[index]
  awaited = job.after.map(other => @fate(other))
  var now = 0
  loop {
    if awaited.first_where(other => other.at == now and other.error is not none) is some(failed) {
      return Fate { ..failed, chain: "{failed.chain}q{index} skipped > " }
    }

    if awaited.all(other => other.at <= now) { break }
    if job.deadline == now {
      return missed(now, "{holdup(awaited).chain}q{index} failed at {now}")
    }

    now += 1
  }

  before = awaited.first_where(other => other.at == now)?.chain else ""
  var at = now
  while at < now + job.takes {
    if job.deadline == at { return missed(at, "{before}q{index} {now}-{at} failed") }
    at += 1
  }

  ran = "{before}q{index} {now}-{at}"
  if job.is_failing {
    return Fate { at, error: "q{index} down", chain: "{ran} failed > " }
  }

  Fate { at, error: none, chain: "{ran} > " }
}

fn missed(at: Int, chain: Str) -> Fate {
  Fate { at, error: "deadline passed", chain: "{chain} > " }
}

// The one that ends or fails last, or the first listed on a tie.
fn holdup(awaited: [Fate]) -> Fate { awaited.sorted_by(other => -other.at)[0] }

// Whether a step finds nothing anywhere, and the first such isn't a * or 0 that met an empty list.
fn Draft.is_astray(self, rule: Rule) -> Bool {
  steps = steps_of(rule.pointer)
  for depth, step in steps {
    if @page.pieces.any(piece => @reaches(steps[..depth + 1], piece)) { continue }
    met = @page.pieces.filter(piece => @reaches(steps[..depth], piece))
    return (step != "*" and step != "0")
      or not met.any(piece => piece.form is :list | :stream and @page.children(piece).is_empty())
  }

  false
}

// A star may have put "stream" on something that isn't a list.
pub fn Draft.is_refused(self) -> Bool {
  if @rules.any(rule => @is_astray(rule)) { return true }
  @page.pieces.any(piece => @merged(piece).is_streamed == true and piece.form is :object | :leaf(_))
}

fn Draft.plain_page(self) -> Page {
  pieces = @page.pieces.map(piece => {
    rule = @plain(piece)
    list_form = if rule.is_streamed == true { Form.stream } else { Form.list }
    Piece {
      ..piece,
      form: if piece.form is :list | :stream { list_form } else { piece.form },
      ready: rule.ready else 0,
      mark: rule.mark else Mark.unmarked,
      is_failing: rule.error is not none,
    }
  })

  Page { pieces }
}

pub fn Draft.explanation(self) -> Text {
  page = @plain_page()
  end = page.pieces.map(piece => piece.ready).max() else panic("a page has a piece")
  var text = ""
  for verdict in page.verdicts(end) {
    section = piece_at(page, verdict.pointer)
    title = name_of(section) + if section.mark is :optional { " (optional)" } else { "" }
    if verdict.usable_at is some(at) {
      text += "{title}: usable at {at} ms\n"
      text += @lines(verdict.blamed.map(pointer => piece_at(page, pointer)))
    }

    at = verdict.replaced_at else continue
    failed = page.failed_by(at).filter(piece => page.boundary(piece).encloses(section))[0]
    message = @plain(failed).error else panic("a failed piece has an error")
    text += "{title}: replaced at {at} ms: {message}\n" + @lines([failed])
  }

  text
}

fn Draft.lines(self, blamed: [Piece]) -> Text {
  blamed
    .map(piece => {
      job = @merged(piece).job else return "  {name_of(piece)}\n"
      sharing = blamed.filter(other => @merged(other).job == job)
      if sharing[0] != piece { return "" }
      more = if sharing.size > 1 { " and {sharing.size - 1} more" } else { "" }
      "  {@fate(job).chain}{name_of(piece)}{more}\n"
    })
    .join("")
}

fn piece_at(page: Page, pointer: Str) -> Piece {
  page.pieces.first_where(piece => piece.pointer == pointer) else panic("it's a piece's pointer")
}

fn name_of(piece: Piece) -> Text {
  if piece.path.is_empty() { "whole response" } else { piece.pointer }
}
