// Works out a record's size from its own bytes.

part proofs/sizing

import ./capture { Capture, Offset }
import ./frame { Frame }
import ./number { Width }
import ./relation { Term }
import ./schedule { RecordSize }

// This keeps a candidate small.
pub const max_record_size = 65_535

// A field of `count` items of `width` bytes. `trailing` is the size of the fields that follow it,
// up to the next varying one.
pub data VaryingField { count: Term, width: Width, trailing: u16 = 0 } where count.names_field()

// The head is the fields before the first varying one, or all of them if none varies.
pub data Sizing { head_size: RecordSize, varying: List<VaryingField> = [] }

pub fn Sizing.is_fixed(self) -> Bool { @varying.is_empty() }

// The record that the bytes at this offset describe, or none if they describe none.
pub spec fn Sizing.frame_at(self, capture: Capture, start: Offset) -> Frame? {
  require start < capture.size()
  claim if result is some(frame) {
    @head_size <= frame.window.span.size() <= 65_535
      and frame.window.span.start == start
      and identical(frame.window, capture.window(start, frame.window.span.size()))
  }

  extended(Frame { window: capture.window(start, @head_size) }, @varying, capture)
}

// What every record's frame has in common.
pub spec fn Sizing.allows(self, frame: Frame) -> Bool {
  frame.window.span.size() <= max_record_size
    and (every end in frame.ends { end >= @head_size })
    and (frame.ends.is_empty()
      or (@varying.first() is some(field) and field.count.meaning(frame) is :known(_)))
}

// The frame reaches up to the first of these fields.
spec fn extended(frame: Frame, fields: [VaryingField], capture: Capture) -> Frame? {
  require frame.window.span.start < capture.size(),
    frame.ends.size + fields.size <= Size.max_items()
  claim if result is some(longer) and not identical(longer, frame) {
    size = longer.window.span.size()
    frame.window.span.size() <= size <= 65_535
      and identical(longer.window, capture.window(frame.window.span.start, size))
      and frame.ends.is_prefix_of(longer.ends)
      and every index in frame.ends.size..longer.ends.size {
        longer.ends[index] >= frame.window.span.size()
      }
  }

  field = fields.first() else return frame
  outcome = field.count.meaning(frame)
  if outcome is :missing { return frame }
  :known(:whole(count)) = outcome else return none

  end = frame.window.span.size() + count * field.width
  if count < 0 or end + field.trailing > 65_535 { return none }
  window = capture.window(frame.window.span.start, end + field.trailing)
  extended(Frame { window, ends: frame.ends + [u16(end)] }, fields[1..], capture)
}

// No length is guessed. Whatever the missing bytes held, each size that's worked out would be the
// same, and an offset that's ruled out by its sizes would still be.
pub proof fn no_length_is_guessed(sizing: Sizing, damaged: Capture, whole: Capture, start: Offset) {
  require damaged.is_remnant_of(whole), start < min(damaged.size(), whole.size())
  claim agree(sizing.frame_at(damaged, start), sizing.frame_at(whole, start), sizing.varying.size)

  extends_alike(
    Frame { window: damaged.window(start, sizing.head_size) },
    Frame { window: whole.window(start, sizing.head_size) },
    sizing.varying,
    damaged,
    whole,
  )
}

// Whether what's left of a record is true to the full one. If it doesn't know all of its `count`
// sizes, it takes no byte that the full one wouldn't.
spec fn agree(remnant: Frame?, original: Frame?, count: Int) -> Bool {
  left = remnant else return original is none
  is_cut = left.ends.size < count
  full = original else return is_cut
  (size, full_size) = (left.window.span.size(), full.window.span.size())
  left.is_remnant_of(full) and if is_cut { size <= full_size } else { size == full_size }
}

// Returns none if a size is negative or undefined, or the record would be too long. If a size needs
// a missing byte, the record ends just before that field.
pub inline fn Sizing.measure(self, capture: Capture, start: Offset) -> Frame? {
  from capture
  require start < capture.size()
  claim identical(result, @frame_at(capture, start))

  // A record with an unknown field is partial.
  claim if result is some(found) {
    found.ends.size == @varying.size or not found.window.is_complete()
  }

  var frame = Frame { window: capture.window(start, @head_size) }
  for index, field in @varying {
    invariant frame.window.span.start == start and frame.ends.size == index
    invariant identical(extended(frame, @varying[index..], capture), @frame_at(capture, start))

    outcome = field.count.evaluate(frame)
    if outcome is :missing { return frame }
    :known(:whole(count)) = outcome else return none

    end = frame.window.span.size() + Int(try u16.of(count)) * field.width
    frame.window = capture.window(start, try RecordSize.of(end + Int(field.trailing)))
    frame.ends.push(u16(end))
  }

  frame
}
