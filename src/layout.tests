import ./capture { Capture, Span }
import ./frame { Place }
import ./judge { text_at }
import ./layout_file
import ./number { Legal, NumberType }

// A marker, then a byte that has to be from 0 to 9 and is better at 5, and three of text.
fn sample() -> Layout {
  byte = NumberType { encoding: :unsigned, size: 1, is_big_endian: false }
  digit = Legal.new(byte, byte.intervals("0", "9"))
  five = Legal.new(byte, byte.intervals("5", "5"))
  rules: List<Rule> = [
    Rule {
      wording: "",
      test: :marker(Place { at: 0 }, [0xa5, 0x5a]),
      is_required: true,
      points: :in_all(16),
    },
    Rule {
      wording: "",
      test: :range(Place { at: 2 }, digit),
      is_required: true,
      points: :in_all(4),
    },
    Rule {
      wording: "",
      test: :range(Place { at: 2 }, five),
      is_required: false,
      points: :in_all(100),
    },
    Rule { wording: "", test: text_at(3, 3), is_required: true, points: :in_all(3) },
  ]

  Layout { name: "sample", sizing: Sizing { head_size: 6 }, fields: [], rules, partial_needs: 7 }
}

fn Layout.score_alone(self, frame: Frame) -> u32? {
  var memo = Memo.new(@rules, frame.window)
  @score(frame, edit memo)
}

fn score_at(start: Int, bytes: [u8], unreadable: [Span] = []) -> u32? {
  sample().score_alone(Frame { window: Capture.new(bytes, unreadable).window(start, 6) })
}

test "a complete record has to pass every required rule, and the others add points" {
  expect score_at(0, [0xa5, 0x5a, 9, 'o', 'k', 0]) == 23
  expect score_at(0, [0xa5, 0x5a, 5, ' ', '~', '!']) == 123
  expect score_at(0, [0xa5, 0x5b, 5, 'o', 'k', 0]) is none
  expect score_at(0, [0xa5, 0x5a, 10, 'o', 'k', 0]) is none
  expect score_at(0, [0xa5, 0x5a, 5, 'o', 0, 'k']) is none
  expect score_at(0, [0xa5, 0x5a, 5, 'o', 0x7f, 0]) is none
}

test "a rule that needs a missing byte scores nothing" {
  expect score_at(0, [0xa5, 0x5a]) == 16
  expect score_at(0, [0xa5, 0x5a, 9, 'o']) == 20
  expect score_at(-1, [0x5a, 9, 'o', 'k', 0]) == 7
  expect score_at(0, [0xa5, 0x5a, 5, 'o', 'k', 0], [Span { start: 2, end: 3 }]) == 19
}

test "what's left of a marker or a text can still rule a record out" {
  expect score_at(-1, [0x5b, 9, 'o', 'k', 0]) is none
  expect score_at(0, [0xa5, 0x5a, 9, 0x01]) is none
}

test "a partial record needs enough points from required rules, and can't be blank" {
  expect score_at(0, [0xa5]) is none
  expect score_at(-2, [5, 'o']) is none
  expect score_at(-2, [0, 0, 0, 0]) is none
  expect score_at(-2, [1, 0, 0, 0]) == 7
}

test "a record can't be made of missing bytes alone, even if a rule passes without them" {
  layout = layout_file.parse("record r\na: u8\nrequire a == 1 or 1 < 2")[0]
  expect layout.score_alone(Frame {
    window: Capture.new([1], [Span { start: 0, end: 1 }]).window(0, 1),
  }) is none
}

// The score of a record that has a count, and then this many letters.
fn score_with(count: u8, field: Str) -> u32? {
  layout = layout_file.parse("record r\nn: u8 in 0..99 score 4294967279\nx: {field}")[0]
  bytes = [count] + List.filled(count, u8('a'))
  capture = Capture.new(bytes, [])
  layout.score_alone(try layout.sizing.measure(capture, 0))
}

test "a record can reach the limit on points, but not pass it" {
  expect score_with(16, "text n") == 4_294_967_295 and score_with(17, "text n") is none
  expect score_with(2, "u8[n] in 97") == 4_294_967_295 and score_with(3, "u8[n] in 97") is none
  expect score_with(3, "u8[n]\nprefer x in 97") is none
  expect score_with(3, "u8[n]\nprefer x in 98") == 4_294_967_279
}

test "the limit goes by what a fixed text earns, and not by its size" {
  layout = layout_file.parse("record r\nn: u8 in 1 score 4294967293\nx: text 4")[0]
  (text, score) = each(("ab\0\0", some(u32.max_value())), ("abc\0", none))
  expect layout.score_alone(Frame { window: Capture.new(concat([[u8(1)], text]), []).window(0, 5) })
    == score
  expect layout_file.parse("record r\nn: u8 in 1 score 4294967295\nx: text 4") fails _
}

test "a score replaces a rule's whole points, at any size" {
  expect score_with(each(0, 1, 99), each("text n score 1", "u8[n] in 97 score 1")) == 4_294_967_280
}

test "however much padding a text has, it earns its letters, or 1 if it has none" (
  letters: u8,
  padding: u8,
  is_varying: Bool,
  is_partial: Bool,
) {
  size = Int(letters) + Int(padding)
  field = if is_varying or size == 0 { "text n" } else { "text {size}" }
  layouts = "record r\nm: marker a5 5a\nn: u16le\nx: {field}\nend: u8"
  bytes = concat([
    [u8(0xa5), 0x5a],
    u16(size).le_bytes(),
    "a".repeat(letters),
    List.filled(padding, u8(0)),
    List.filled(if is_partial { 0 } else { 1 }, u8(0)),
  ])

  (layout, capture) = (layout_file.parse(layouts)[0], Capture.new(bytes, []))
  frame = layout.sizing.measure(capture, 0) else panic("its size is known")
  expect layout.score_alone(frame) == u32(16 + if size == 0 { 0 } else { max(Int(letters), 1) })
}
