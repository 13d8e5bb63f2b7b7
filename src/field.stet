// A record's fields, and the values that the reports show for them.

import ./frame { Extent, Frame }
import ./number { Number, NumberType }

pub type FieldKind = number(NumberType) | list(NumberType) | marker | text | bytes
pub data Field { name: Text, extent: Extent, kind: FieldKind }

// A list has none for an item that lacks a byte.
pub type Value = number(Number) | list(List<Number?>) | text(Str) | bytes([u8])

// Returns none if the field is unknown, or if it lacks a byte and isn't a list. A text has to have
// passed its test.
pub fn Field.value(self, frame: Frame) -> Value? {
  bytes = frame.read(@extent)
  match @kind {
    :number(number_type) => :number(number_type.decode(try bytes))
    :list(item) => {
      (at, size) = try frame.locate_extent(@extent)
      :list(List.filled_by(size / item.size, index => {
        frame.window.read(at + index * item.size, item.size).map(stored => item.decode(stored))
      }))
    }
    :text => :text((try bytes).cut(0).0.utf8() else panic("a text field is ASCII"))
    :marker | :bytes => :bytes(try bytes)
  }
}
