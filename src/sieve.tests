import ./capture { Capture, Span }
import ./layout_file

fn all_probes(text: Str) -> List<Probe> {
  layout = layout_file.parse(text)[0]
  List.filled_by(layout.rules.size, index => probes_for(layout, index)).flat_map(probes => probes)
}

fn allowed_values(field: Str) -> List<List<Int>> {
  all_probes("record r\nx: {field}\ny: u8\nprefer y in 3").map(probe => {
    List.filled_by(256, value => value).filter(value => probe.allowed.has(u8(value)))
  })
}

test "each byte of a required field gets a probe, and a preference gets none" {
  expect allowed_values("marker a5 00") == [[0xa5], [0]]
  expect allowed_values("u16be in 0x1fe..0x201") == [[1, 2], [0, 1, 0xfe, 0xff]]
  expect allowed_values("i16le in -1..1") == [[0, 1, 0xff], [0, 0xff]]
  expect allowed_values("f32be in -2..-1")[0] == [0xbf, 0xc0]
  expect allowed_values("u16be[2] in 0x102") == [[1], [1], [2], [2]]
  expect allowed_values("text 2").map(values => values.size) == [96, 96]
}

test "no probe refuses a legal value" (a: Int, b: Int, c: Int, is_big_endian: Bool) {
  [low, value, high] = [a, b, c].sorted() else panic("three were sorted")
  field = "x: i64{if is_big_endian { "be" } else { "le" }} in {low}..{high}"
  bytes = if is_big_endian { u64.wrap(value).be_bytes() } else { u64.wrap(value).le_bytes() }
  probes = all_probes("record r\n{field}")
  expect probes.all(probe => probe.allowed.has(bytes[probe.at]))
}

type Few = List<(u8, u8)> where it.size <= 3

test "sifting agrees with testing each offset" (drawn: Few, step: u8, count: u8) {
  bytes = List.filled_by(Int(count) + 255, at => u8.wrap(at * at + at * Int(step)))
  probes = drawn.map(((at, limit)) => Probe { at, allowed: ByteSet.of(byte => byte >= limit) })
  var survivors: List<Size> = [9]
  columns = probes.map(probe => Column { bytes: bytes[probe.at..], allowed: probe.allowed })
  sift(columns, count, edit survivors)
  expected = List
    .filled_by(count, at => Size(at))
    .filter(offset => { drawn.all(((at, limit)) => bytes[offset + Int(at)] >= limit) })

  expect survivors == expected
}

test "only the fields before the first varying one get probes" {
  rest = "a: u8[x] in 1\nb: marker 02\nc: u8 in 3\nd: text 1\ne: u8[1] in 5"
  expect allowed_values("u8 in 7\n{each("", "t: text x")}\n{rest}") == [[7]]
}

test "a probe whose byte is missing is left out, and the others go as far as their bytes do" {
  probes = all_probes("record r\na: marker 01\ngap: bytes 3\nb: marker 02")
  bytes: List<u8> = [1, 9, 9, 9, 2, 9, 2, 9, 9, 9, 2]
  capture = Capture.new(bytes, [Span { start: 1, end: 4 }])
  var survivors = List<Size>()
  expect sift_window(probes, capture.window(0, 11), 0, 7, edit survivors) == 1 and survivors == [0]
  expect sift_window(probes, capture.window(0, 11), 1, 3, edit survivors) == 3 and survivors == [1]
}
