// Works out a record's size from its own bytes.

import ./capture { Capture }
import ./frame { Frame }
import ./number { Width }
import ./relation { Term }
import ./schedule { Offset, RecordSize }

// This keeps a candidate small.
pub const max_record_size = 65_535

// A field of `count` items of `width` bytes. `trailing` is the size of the fields that follow it,
// up to the next varying one.
pub data VaryingField { count: Term, width: Width, trailing: u16 = 0 } where count.names_field()

// The head is the fields before the first varying one, or all of them if none varies.
pub data Sizing { head_size: RecordSize, varying: List<VaryingField> = [] }

pub fn Sizing.is_fixed(self) -> Bool { @varying.is_empty() }

// The record that the bytes at this offset describe, or none if they describe none.
pub spec fn Sizing.frame_at(self, capture: Capture, start: Offset) -> Frame? {
  extended(Frame { window: capture.window(start, @head_size) }, @varying, capture)
}

// The frame reaches up to the first of these fields.
spec fn extended(frame: Frame, fields: [VaryingField], capture: Capture) -> Frame? {
  field = fields.first() else return frame
  outcome = field.count.meaning(frame)
  if outcome is :missing { return frame }
  :known(:whole(count)) = outcome else return none

  end = frame.window.span.size() + count * field.width
  if count < 0 or end + field.trailing > 65_535 { return none }
  window = capture.window(frame.window.span.start, end + field.trailing)
  extended(Frame { window, ends: frame.ends + [u16(end)] }, fields[1..], capture)
}

// Returns none if a size is negative or undefined, or the record would be too long. If a size needs
// a missing byte, the record ends just before that field.
pub inline fn Sizing.measure(self, capture: Capture, start: Offset) -> Frame? {
  from capture
  claim identical(result, @frame_at(capture, start))

  var frame = Frame { window: capture.window(start, @head_size) }
  for field in @varying {
    outcome = field.count.evaluate(frame)
    if outcome is :missing { break }
    :known(:whole(count)) = outcome else return none

    end = frame.window.span.size() + Int(try u16.of(count)) * field.width
    frame.window = capture.window(start, try RecordSize.of(end + Int(field.trailing)))
    frame.ends.push(u16(end))
  }

  frame
}
