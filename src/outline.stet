// Defines the chunks that a result should be sent in, for the claims in encoder.stet.
import ./chunk { Chunk, Time, chunks_for, root_id }
import ./fragment { Fragment, Shape }
import ./timing { TimedEntry }

// A part of a result, with what the plan says of it.
pub spec data Outline { entry: TimedEntry, content: Content }
pub spec type Content = scalar(Text) | group(Shape, List<Outline>)

pub spec fn Outline.is_streamed(self) -> Bool {
  @entry.is_streamed and @content is :group(:list, _)
}

// The part's JSON, with no whitespace.
pub spec fn Outline.text(self) -> [u8] {
  match @content {
    :scalar(text) => text.bytes
    :group(shape, children) => shape.around(children.map(child => child.text()))
  }
}

pub spec fn Outline.has_failure(self) -> Bool {
  @entry.error is not none
    or (@content is :group(_, children) and any child in children { child.has_failure() })
}

// Whether nothing in the part is more than `levels` below it.
pub spec fn Outline.fits_in(self, levels: Int) -> Bool {
  :group(_, children) = @content else return levels >= 0
  levels >= 0 and every child in children { child.fits_in(levels - 1) }
}

pub spec fn Outline.is_sent_in(self, chunks: [Chunk]) -> Bool {
  [first] = chunks_for(chunks, root_id) else return false
  first.at == 0 and first.event is :value(shell) and is_sent(self, shell, 0, chunks)
}

// Whether the part is `stand_in`, which is sent at `now`, along with its placeholders' chunks.
pub spec fn is_sent(part: Outline, stand_in: Fragment, now: Time, chunks: [Chunk]) -> Bool {
  inner = unmarked(stand_in, part.entry) else return false
  if part.entry.ready <= now and part.entry.error is none {
    is_content_sent(part, inner, now, chunks)
  } else {
    is_deferred(part, inner, max(now, part.entry.ready), chunks)
  }
}

pub spec fn is_deferred(part: Outline, stand_in: Fragment, at: Time, chunks: [Chunk]) -> Bool {
  :placeholder(:value, id) = stand_in else return false
  [only] = chunks_for(chunks, id) else return false
  if only.at != at { return false }
  if part.entry.error is some(message) { return only.event == :error(message) }
  only.event is :value(content) and is_content_sent(part, content, only.at, chunks)
}

// Takes off the section's mark that the entry calls for, and is none if that isn't there.
pub spec fn unmarked(stand_in: Fragment, entry: TimedEntry) -> Fragment? {
  if entry.section is none { return stand_in }
  if stand_in is :section(need, inner) and entry.section == need { inner } else { none }
}

pub spec fn is_content_sent(part: Outline, content: Fragment, now: Time, chunks: [Chunk]) -> Bool {
  match part.content {
    :scalar(text) => content is :scalar(own) and own == text
    :group(_, items) if part.is_streamed() => {
      :placeholder(:list, id) = content else return false
      own = chunks_for(chunks, id)
      own.size == items.size + 1
        and own[items.size].at == added_by(items, items.size, now)
        and own[items.size].event is :end(some(count))
        and count == items.size
        and every index, item in items {
          is_item_sent(item, own[index], added_by(items, index + 1, now), chunks)
        }
    }
    :group(shape, children) => {
      :group(own_shape, stand_ins) = content else return false
      own_shape == shape
        and stand_ins.size == children.size
        and every index, child in children { is_sent(child, stand_ins[index], now, chunks) }
    }
  }
}

pub spec fn is_item_sent(item: Outline, addition: Chunk, at: Time, chunks: [Chunk]) -> Bool {
  addition.at == at and addition.event is :add(stand_in) and is_sent(item, stand_in, at, chunks)
}

// When a list that's opened at `start` has its first `count` items. It doesn't wait for an optional
// one.
pub spec fn added_by(items: [Outline], count: Int, start: Time) -> Time {
  claim result >= start

  if not 0 < count <= items.size { return start }
  before = added_by(items, count - 1, start)
  entry = items[count - 1].entry
  if entry.section == :optional { before } else { max(before, entry.ready) }
}
