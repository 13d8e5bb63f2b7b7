import codec
import ./capture { Capture, Span }
import ./layout_file

fn text_at(at: u16, size: u16) -> Test {
  :text(Extent { start: Place { at }, end: Place { at: at + size } })
}

// A marker, then a byte that has to be from 0 to 9 and is better at 5, and three of text.
fn sample() -> Layout {
  byte = NumberType { encoding: :unsigned, size: 1, is_big_endian: false }
  digit = Legal.new(byte, byte.intervals("0", "9"))
  five = Legal.new(byte, byte.intervals("5", "5"))
  rules: List<Rule> = [
    Rule {
      wording: "",
      test: :marker(Place { at: 0 }, [0xa5, 0x5a]),
      is_required: true,
      points: :in_all(16),
    },
    Rule {
      wording: "",
      test: :range(Place { at: 2 }, digit),
      is_required: true,
      points: :in_all(4),
    },
    Rule {
      wording: "",
      test: :range(Place { at: 2 }, five),
      is_required: false,
      points: :in_all(100),
    },
    Rule { wording: "", test: text_at(3, 3), is_required: true, points: :in_all(3) },
  ]

  Layout { name: "sample", sizing: Sizing { head_size: 6 }, fields: [], rules, partial_needs: 7 }
}

fn Layout.score_alone(self, frame: Frame) -> u32? {
  var memo = Memo.new(self, frame.window)
  @score(frame, edit memo)
}

fn score_at(start: Int, bytes: [u8], unreadable: [Span] = []) -> u32? {
  sample().score_alone(Frame { window: Capture.new(bytes, unreadable).window(start, 6) })
}

test "a complete record has to pass every required rule, and the others add points" {
  expect score_at(0, [0xa5, 0x5a, 9, 'o', 'k', 0]) == 23
  expect score_at(0, [0xa5, 0x5a, 5, ' ', '~', '!']) == 123
  expect score_at(0, [0xa5, 0x5b, 5, 'o', 'k', 0]) is none
  expect score_at(0, [0xa5, 0x5a, 10, 'o', 'k', 0]) is none
  expect score_at(0, [0xa5, 0x5a, 5, 'o', 0, 'k']) is none
  expect score_at(0, [0xa5, 0x5a, 5, 'o', 0x7f, 0]) is none
}

test "a rule that needs a missing byte scores nothing" {
  expect score_at(0, [0xa5, 0x5a]) == 16
  expect score_at(0, [0xa5, 0x5a, 9, 'o']) == 20
  expect score_at(-1, [0x5a, 9, 'o', 'k', 0]) == 7
  expect score_at(0, [0xa5, 0x5a, 5, 'o', 'k', 0], [Span { start: 2, end: 3 }]) == 19
}

test "what's left of a marker or a text can still rule a record out" {
  expect score_at(-1, [0x5b, 9, 'o', 'k', 0]) is none
  expect score_at(0, [0xa5, 0x5a, 9, 0x01]) is none
}

test "a partial record needs enough points from required rules, and can't be blank" {
  expect score_at(0, [0xa5]) is none
  expect score_at(-2, [5, 'o']) is none
  expect score_at(-2, [0, 0, 0, 0]) is none
  expect score_at(-2, [1, 0, 0, 0]) == 7
}

test "a record can't be made of missing bytes alone, even if a rule passes without them" {
  layout = layout_file.parse("record r\na: u8\nrequire a == 1 or 1 < 2")[0]
  expect layout.score_alone(Frame {
    window: Capture.new([1], [Span { start: 0, end: 1 }]).window(0, 1),
  }) is none
}

fn verdict_on(test: Test, bytes: [u8], unreadable: [Span] = []) -> Verdict {
  test.verdict(Frame { window: Capture.new(bytes, unreadable).window(0, bytes.size) })
}

test "every byte of a long marker or text counts" {
  size = each(5, 9, 300, 65_534)
  at = each(0, 4, size / 2, size - 1)
  letters = List.filled_by(size, index => 'a' + u8(index % 26))
  test = each(Test.marker(Place { at: 1 }, letters), text_at(1, u16(size)))

  var bytes = [u8(0xff)] + letters
  expect verdict_on(test, bytes) == :passed
  bytes[1 + at] = 0x1f
  expect verdict_on(test, bytes) == :failed
  expect verdict_on(test, bytes, [Span { start: 1 + at, end: 2 + at }]) == :untested
}

// Whether some values of the missing bytes would pass the test.
fn can_be_mended(test: Test, take bytes: List<u8>, lost: [Size]) -> Bool {
  at = lost.first() else return verdict_on(test, bytes) == :passed
  for value in 0..256 {
    bytes[at] = u8(value)
    if can_be_mended(test, bytes, lost[1..]) { return true }
  }

  false
}

type Declared = marker | text | number(is_signed: Bool, is_big_endian: Bool, reach: u16) | float

// A field whose legal values are at or near these bytes.
fn declaration(field: Declared, near: [u8]) -> Text {
  match field {
    :marker => "marker {codec.hex(near)}"
    :text => "text {near.size}"
    :float => "f32le in -1.5..-1e-9, 1.001..1.002"
    :number(is_signed, is_big_endian, reach) => {
      order = if near.size == 1 { "" } else if is_big_endian { "be" } else { "le" }
      name = "{if is_signed { "i" } else { "u" }}{8 * near.size}{order}"
      number = NumberType.from_name(name) else panic("not a type")
      :whole(value) = number.decode(near) else panic("not whole")
      lowest = if is_signed { -(i128(1) << (number.bits() - 1)) } else { i128(0) }
      "{name} in {max(value - i128(reach), lowest)}..{value}"
    }
  }
}

test "a cut field fails exactly when nothing in its missing bytes could make it legal" (
  field: Declared,
  width: number.Width,
  near: [u8; 8],
  changed: (u8, u8),
  lost: (u8, u8),
) {
  size = if field is :float { 4 } else { Int(width) }
  var bytes = copy near[..size]
  test = layout_file.parse("record r\nx: {declaration(field, bytes)}")[0].rules[0].test
  bytes[Int(changed.0) % size] -%= changed.1

  // Two missing bytes take 65,536 tries, so that case is rare.
  var places: List<Size> = [Int(lost.0) % size]
  if lost.1 >= 248 { places.push_unique(Int(lost.1) % size) }
  holes = places.map(at => Span { start: at, end: at + 1 })
  expect verdict_on(test, bytes, holes)
    == if can_be_mended(test, bytes, places) { Verdict.untested } else { Verdict.failed }
}

test "a list fails if an item does, and is otherwise untested if one lacks a byte" (
  bytes: [u8; 6],
  lost: (u8, u8),
) {
  range = "in -20000..20000"
  list = layout_file.parse("record r\nx: i16be[3] {range}")[0].rules[0].test
  items = layout_file.parse("record r\na: i16be {range}\nb: i16be {range}\nc: i16be {range}")[0]
  holes = [Span { start: lost.0 % 6, end: lost.0 % 6 + lost.1 % 4 }]
  verdicts = items.rules.map(rule => verdict_on(rule.test, bytes, holes))
  worst = [Verdict.failed, :untested, :passed].first_where(verdict => verdicts.has(verdict))
  expect verdict_on(list, bytes, holes) == worst
}

// The score of a record that has a count, and then this many letters.
fn score_with(count: u8, field: Str) -> u32? {
  layout = layout_file.parse("record r\nn: u8 in 0..99 score 4294967279\nx: {field}")[0]
  bytes = [count] + List.filled(count, u8('a'))
  capture = Capture.new(bytes, [])
  layout.score_alone(try layout.sizing.measure(capture, 0))
}

test "a record can reach the limit on points, but not pass it" {
  expect score_with(16, "text n") == 4_294_967_295 and score_with(17, "text n") is none
  expect score_with(2, "u8[n] in 97") == 4_294_967_295 and score_with(3, "u8[n] in 97") is none
  expect score_with(3, "u8[n]\nprefer x in 97") is none
  expect score_with(3, "u8[n]\nprefer x in 98") == 4_294_967_279
}

test "the limit goes by what a fixed text earns, and not by its size" {
  layout = layout_file.parse("record r\nn: u8 in 1 score 4294967293\nx: text 4")[0]
  (text, score) = each(("ab\0\0", some(u32.max_value())), ("abc\0", none))
  expect layout.score_alone(Frame { window: Capture.new(concat([[u8(1)], text]), []).window(0, 5) })
    == score
  expect layout_file.parse("record r\nn: u8 in 1 score 4294967295\nx: text 4") fails _
}

test "a score replaces a rule's whole points, at any size" {
  expect score_with(each(0, 1, 99), each("text n score 1", "u8[n] in 97 score 1")) == 4_294_967_280
}

test "however much padding a text has, it earns its letters, or 1 if it has none" (
  letters: u8,
  padding: u8,
  is_varying: Bool,
  is_partial: Bool,
) {
  size = Int(letters) + Int(padding)
  field = if is_varying or size == 0 { "text n" } else { "text {size}" }
  layouts = "record r\nm: marker a5 5a\nn: u16le\nx: {field}\nend: u8"
  bytes = concat([
    [u8(0xa5), 0x5a],
    u16(size).le_bytes(),
    "a".repeat(letters),
    List.filled(padding, u8(0)),
    List.filled(if is_partial { 0 } else { 1 }, u8(0)),
  ])

  (layout, capture) = (layout_file.parse(layouts)[0], Capture.new(bytes, []))
  frame = layout.sizing.measure(capture, 0) else panic("its size is known")
  expect layout.score_alone(frame) == u32(16 + if size == 0 { 0 } else { max(Int(letters), 1) })
}

test "a memo never changes a verdict, in whatever order the offsets come" (
  runs: List<(u8, u8)>,
  holes: List<(u8, u8)>,
  steps: List<i8>,
) {
  var bytes = List<u8>()
  for (kind, size) in runs { bytes.grow_by(size % 100, [u8(0), 'a', 'a', 0xc0][kind % 4]) }
  unreadable = holes.map(((at, size)) => Span { start: at, end: Int(at) + Int(size % 20) })
  capture = Capture.new(bytes, unreadable)
  layout = layout_file.parse("record r\nt: text 64\nl: u24le[22] in 0, 0x6100..0x616161")[0]

  var memo = Memo.new(layout, capture.window(-200, bytes.size + 400)), start = -64
  for step in steps {
    start = (start + Int(step) / 4 + 8).clamp(-200, bytes.size)
    frame = Frame { window: capture.window(start, 130) }
    for index, rule in layout.rules {
      expect memo.verdict(index, frame) == rule.test.verdict(frame)
    }
  }
}
