import codec
import ./capture { Capture, Span }
import ./layout_file
import ./number { NumberType }

pub fn text_at(at: u16, size: u16) -> Test {
  :text(Extent { start: Place { at }, end: Place { at: at + size } })
}

fn verdict_on(test: Test, bytes: [u8], unreadable: [Span] = []) -> Verdict {
  test.verdict(Frame { window: Capture.new(bytes, unreadable).window(0, bytes.size) })
}

test "every byte of a long marker or text counts" {
  size = each(5, 9, 300, 65_534)
  at = each(0, 4, size / 2, size - 1)
  letters = List.filled_by(size, index => 'a' + u8(index % 26))
  test = each(Test.marker(Place { at: 1 }, letters), text_at(1, u16(size)))

  var bytes = [u8(0xff)] + letters
  expect verdict_on(test, bytes) == :passed
  bytes[1 + at] = 0x1f
  expect verdict_on(test, bytes) == :failed
  expect verdict_on(test, bytes, [Span { start: 1 + at, end: 2 + at }]) == :untested
}

// Whether some values of the missing bytes would pass the test.
fn can_be_mended(test: Test, take bytes: List<u8>, lost: [Size]) -> Bool {
  at = lost.first() else return verdict_on(test, bytes) == :passed
  for value in 0..256 {
    bytes[at] = u8(value)
    if can_be_mended(test, bytes, lost[1..]) { return true }
  }

  false
}

type Declared = marker | text | number(is_signed: Bool, is_big_endian: Bool, reach: u16) | float

// A field whose legal values are at or near these bytes.
fn declaration(field: Declared, near: [u8]) -> Text {
  match field {
    :marker => "marker {codec.hex(near)}"
    :text => "text {near.size}"
    :float => "f32le in -1.5..-1e-9, 1.001..1.002"
    :number(is_signed, is_big_endian, reach) => {
      order = if near.size == 1 { "" } else if is_big_endian { "be" } else { "le" }
      name = "{if is_signed { "i" } else { "u" }}{8 * near.size}{order}"
      number = NumberType.from_name(name) else panic("not a type")
      :whole(value) = number.decode(near) else panic("not whole")
      lowest = if is_signed { -(i128(1) << (number.bits() - 1)) } else { i128(0) }
      "{name} in {max(value - i128(reach), lowest)}..{value}"
    }
  }
}

test "a cut field fails exactly when nothing in its missing bytes could make it legal" (
  field: Declared,
  width: number.Width,
  near: [u8; 8],
  changed: (u8, u8),
  lost: (u8, u8),
) {
  size = if field is :float { 4 } else { Int(width) }
  var bytes = copy near[..size]
  test = layout_file.parse("record r\nx: {declaration(field, bytes)}")[0].rules[0].test
  bytes[Int(changed.0) % size] -%= changed.1

  // Two missing bytes take 65,536 tries, so that case is rare.
  var places: List<Size> = [Int(lost.0) % size]
  if lost.1 >= 248 { places.push_unique(Int(lost.1) % size) }
  holes = places.map(at => Span { start: at, end: at + 1 })
  expect verdict_on(test, bytes, holes)
    == if can_be_mended(test, bytes, places) { Verdict.untested } else { Verdict.failed }
}

test "a list fails if an item does, and is otherwise untested if one lacks a byte" (
  bytes: [u8; 6],
  lost: (u8, u8),
) {
  range = "in -20000..20000"
  list = layout_file.parse("record r\nx: i16be[3] {range}")[0].rules[0].test
  items = layout_file.parse("record r\na: i16be {range}\nb: i16be {range}\nc: i16be {range}")[0]
  holes = [Span { start: lost.0 % 6, end: lost.0 % 6 + lost.1 % 4 }]
  verdicts = items.rules.map(rule => verdict_on(rule.test, bytes, holes))
  worst = [Verdict.failed, :untested, :passed].first_where(verdict => verdicts.has(verdict))
  expect verdict_on(list, bytes, holes) == worst
}
