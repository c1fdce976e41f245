// Random pages, and a slow model of what their reader should see at each moment. It knows nothing
// of chunks or placeholders, and calls none of the program's code.
import random

// Times are few, so that ties are common.
pub const last_time = 6

pub type Form = leaf(Text) | object | list | stream
pub type Mark = unmarked | required | optional

// `path` has the piece's index in each of its ancestors.
pub data Piece {
  path: List<Int>,
  pointer: Text,
  form: Form,
  ready: Int,
  mark: Mark,
  is_failing: Bool,
}

// The pieces are in document order, so the first is the whole page.
pub data Page { pieces: List<Piece> }

const leaves: List<Text> = ["null", "1.50", "-0", "90071992547409930", `"$wait"`, `"é\n"`]
const names: List<Text> = ["$list", "a/~", "$$"]
const steps: List<Text> = ["$list", "a~1~0", "$$"]

pub fn random_page(seed: u32, has_failures: Bool) -> Page {
  var page = Page { pieces: [] }, rng = random.new(seed)
  page.grow([], "", has_failures, edit rng)
  page
}

fn Page.grow(edit self, path: List<Int>, pointer: Str, has_failures: Bool, edit rng: random.Rng) {
  forms = [Form.object, Form.list, Form.stream]
  form = if rng.below(4) < path.size {
    Form.leaf(leaves[rng.below(6)])
  } else {
    forms[rng.below(3)]
  }

  @pieces.push(Piece {
    path,
    pointer,
    form,
    ready: if rng.below(3) == 0 { rng.below(last_time + 1) } else { 0 },
    mark: if path.is_empty() { :unmarked } else { Mark.all[rng.below(3)] },
    is_failing: has_failures and rng.below(10) == 0,
  })

  if form is :leaf(_) { return }
  for index in 0..[0, 1, 2, 3, 3][rng.below(5)] {
    step = if form is :object { steps[index] } else { "{index}" }
    @grow(path + [index], "{pointer}/{step}", has_failures, edit rng)
  }
}

pub fn Page.result_json(self) -> Text { @original(@pieces[0]) }

fn Page.original(self, piece: Piece) -> Text {
  piece.form.around(@children(piece).map(child => @original(child)))
}

pub fn Page.plan_json(self) -> Text {
  entries = @pieces.map(piece => {
    var fields = "\"ready\":{piece.ready}"
    if piece.form is :stream { fields += `,"stream":true` }
    if piece.is_failing { fields += `,"error":"down"` }
    if piece.mark is not :unmarked { fields += ",\"section\":\"{piece.mark.name}\"" }
    "\"{piece.pointer}\":\{{fields}}"
  })

  "\{" + entries.join(",") + "}"
}

fn Form.around(self, values: [Text]) -> Text {
  match self {
    :leaf(text) => text
    :list | :stream => "[" + values.join(",") + "]"
    :object => "\{" + List.filled_by(values.size, i => "\"{names[i]}\":{values[i]}").join(",") + "}"
  }
}

pub fn Piece.encloses(self, other: Piece) -> Bool { other.path.first_items(@path.size) == @path }

pub fn Page.children(self, parent: Piece) -> List<Piece> {
  @pieces.filter(piece => parent.encloses(piece) and piece.path.size == parent.path.size + 1)
}

// What has to be ready before a piece can be sent: itself, the pieces around it, and the items that
// are ahead of any of those in a streamed list, unless they're optional.
pub fn Page.prerequisites(self, piece: Piece) -> List<Piece> {
  @pieces.filter(outer => outer.encloses(piece)).flat_map(outer => {
    var needed: List<Piece> = [outer]
    if outer.form is :stream and piece.path.get(outer.path.size) is some(index) {
      needed.append(@children(outer)[..index].filter(item => item.mark is not :optional))
    }

    needed
  })
}

pub fn Page.due(self, piece: Piece) -> Int {
  @prerequisites(piece).map(needed => needed.ready).max() else panic("a piece needs itself")
}

// Nothing inside a failing piece is ever sent.
pub fn Page.exists(self, piece: Piece) -> Bool {
  not @pieces.any(outer => outer.is_failing and outer.encloses(piece) and outer.path != piece.path)
}

// The nearest optional piece around this one, or else the whole page.
pub fn Page.boundary(self, piece: Piece) -> Piece {
  @pieces.last_where(outer => outer.mark is :optional and outer.encloses(piece)) else @pieces[0]
}

pub fn Page.failed_by(self, time: Int) -> List<Piece> {
  @pieces.filter(piece => piece.is_failing and @exists(piece) and @due(piece) <= time)
}

// The markers are written without their placeholders' numbers.
pub fn Page.view(self, piece: Piece, time: Int) -> Text {
  caught = @failed_by(time).filter(failed => @boundary(failed) == piece)
  if caught.min_by(failed => @due(failed)) is some(first) {
    return `{"$error":"down","part":"` + first.pointer + `"}`
  }

  if @due(piece) > time { return `{"$wait":}` }
  children = @children(piece)
  stalled_at = children.find_where(child => {
    piece.form is :stream and child.mark is not :optional and child.ready > time
  })

  shown = children[..(stalled_at else children.size)]
  var values = shown.map(child => @view(child, time))
  if shown.size < children.size { values.push(`{"$more":}`) }
  piece.form.around(values)
}

pub data Verdict { pointer: Text, usable_at: Int?, replaced_at: Int?, blamed: List<Text> }

// Whether the piece, or a placeholder for it, had been sent by then.
fn Page.has_told_of(self, piece: Piece, time: Int) -> Bool {
  is_addition = @pieces.any(outer => outer.form is :stream and @children(outer).has(piece))
  has_placeholder = not is_addition or piece.mark is :optional
  @exists(piece) and @prerequisites(piece).all(needed => {
    needed.ready <= time or (needed == piece and has_placeholder)
  })
}

pub fn Page.verdicts(self, now: Int) -> List<Verdict> {
  sections = @pieces.filter(
    piece => (piece.path.size <= 1 or piece.mark is not :unmarked) and @has_told_of(piece, now)
  )
  times = List.filled_by(now + 1, time => Int(time))
  sections.map(section => {
    needs = @needs(section)
    usable_at = times.find_where(time => {
      not @is_replaced(section, time) and needs.all(need => need.ready <= time)
    })

    // A piece is to blame if it was the last to be ready, and wasn't itself waiting until then.
    blamed = needs.filter(need => {
      usable_at == need.ready
        and need.ready > 0
        and @prerequisites(need).all(other => other == need or other.ready < need.ready)
    })

    Verdict {
      pointer: section.pointer,
      usable_at,
      replaced_at: times.find_where(time => @is_replaced(section, time)),
      blamed: blamed.map(piece => piece.pointer),
    }
  })
}

// The section's own pieces outside any optional section in it, and their prerequisites.
fn Page.needs(self, section: Piece) -> List<Piece> {
  own = @pieces.filter(piece => section.encloses(piece) and @boundary(piece).encloses(section))
  needed = own.flat_map(piece => @prerequisites(piece))
  @pieces.filter(piece => needed.has(piece))
}

fn Page.is_replaced(self, section: Piece, time: Int) -> Bool {
  @failed_by(time).any(failed => @boundary(failed).encloses(section))
}
