import ./capture { Span }
import ./layout_file

// Measures the record at the start of these bytes, where a '?' is missing.
fn measured(fields: Str, bytes: [u8]) -> Text {
  layout = layout_file.parse("record r\nn: i8 in -128..127\n{fields}")[0]
  holes = List.filled_by(bytes.size, at => Span { start: at, end: at + 1 })
  capture = Capture.new(bytes, holes.filter(hole => bytes[hole.start] == '?'))
  frame = layout.sizing.measure(capture, 0) else return "no record"
  "{frame.window.span.size()} bytes, ends {frame.ends}"
}

test "sizes are worked out in order, from fields that earlier sizes have moved" {
  fields = "a: bytes n\nm: u8\nb: bytes n * m - 1\nc: bytes m\ntail: u16le"
  expect measured(fields, [2, 9, 9, 3]) == "14 bytes, ends [3, 9, 12]"
  expect measured(fields, [1, 9, 1]) == "6 bytes, ends [2, 3, 4]"
}

test "a size that's negative or undefined leaves no record" {
  size = each("n - 3", "-n", "1 / (n - 2)", "1 % (n - 2)", "1 >> -n")
  expect measured("a: bytes {size}\nb: bytes 9", [2]) == "no record"
  expect measured("a: bytes n", [0xff]) == "no record"
  expect measured("m: u8\na: bytes n + 1 / m", ['?', 0]) == "no record"
}

test "a record can reach the limit on bytes, but not pass it" {
  expect measured("a: bytes 65530 + n\nb: u8", [3]) == "65535 bytes, ends [65534]"
  expect measured("a: bytes 65530 + n\nb: u8", [each(u8(4), 5, 6, 7)]) == "no record"
  expect measured("a: bytes n * 0x100000000 * 0x100000000", [1]) == "no record"
}

test "a record ends just before a field whose size needs a missing byte" {
  fields = "a: bytes n\nm: u8\npad: u8\nb: bytes m * 0\nc: bytes -n"
  expect measured(fields, ['?', 0, 0, 0]) == "1 bytes, ends []"
  expect measured(fields, [1, 0, '?', 0]) == "4 bytes, ends [2]"
  expect measured(fields, [9]) == "12 bytes, ends [10]"
  expect measured(fields, [1, '?', 0, '?']) == "no record"
  expect measured("m: u8\na: bytes n / m", ['?', 0]) == "2 bytes, ends []"
}
