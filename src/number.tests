fn named(name: Str) -> NumberType { NumberType.from_name(name) else panic("not a type") }

fn legal(name: Str, ranges: [(Str, Str)]) -> Legal {
  Legal.new(named(name), ranges.flat_map(((low, high)) => named(name).intervals(low, high)))
}

test "numbers are decoded by their type" {
  expect named("u16le").decode([0x34, 0x12]) == :whole(0x1234)
  expect named("u24be").decode([0x12, 0x34, 0x56]) == :whole(0x123456)
  expect named("i24le").decode([0xfe, 0xff, 0xff]) == :whole(-2)
  expect named("i8").decode([0x80]) == :whole(-128) and named("i8").decode([0x7f]) == :whole(127)
  expect named("u64be").decode([0xff; 8]) == :whole(18_446_744_073_709_551_615)
  expect named("i64be").decode([0xff; 8]) == :whole(-1)
  expect named("f32be").decode([0x3d, 0xcc, 0xcc, 0xcd]) == :real(0.1)
  expect named("f64le").decode([0, 0, 0, 0, 0, 0, 0x04, 0xc0]) == :real(-2.5)
}

test "other names aren't types" {
  name = each("", "u", "ule", "u16", "u8le", "u12le", "u72le", "u0", "f16le", "x16le", "ié")
  expect NumberType.from_name(name) is none
}

test "signed ranges accept just their values" (ends: List<(i8, i8)>) {
  number = named("i8")
  values =
    Legal.new(number, ends.flat_map(((a, b)) => number.intervals("{min(a, b)}", "{max(a, b)}")))
  for value in -128..128 {
    is_legal = ends.any(((a, b)) => min(a, b) <= value <= max(a, b))
    expect values.accepts([u8.wrap(value)]) == is_legal
  }
}

// The low bits of a number, as a value of this type.
fn narrowed(number: NumberType, seed: u64) -> i128 {
  count = i128(1) << (8 * number.size)
  value = i128(seed) % count
  if number.encoding is :signed and 2 * value >= count { value - count } else { value }
}

fn stored(number: NumberType, value: i128) -> List<u8> {
  bytes = List.filled_by(number.size, at => u8((value >> (8 * at)) & 0xff))
  if number.is_big_endian { bytes.reversed() } else { bytes }
}

test "ranges of every width accept just their values" (
  size: Width,
  is_signed: Bool,
  is_big_endian: Bool,
  seeds: List<(u64, u64)>,
) {
  number = NumberType { encoding: if is_signed { :signed } else { :unsigned }, size, is_big_endian }
  ranges = seeds.map(((a, b)) => {
    (min(narrowed(number, a), narrowed(number, b)), max(narrowed(number, a), narrowed(number, b)))
  })

  values = Legal.new(number, ranges.flat_map(((low, high)) => number.intervals("{low}", "{high}")))
  for (low, high) in ranges {
    for near in [low - 1, low, (low + high) / 2, high, high + 1] {
      value = narrowed(number, u64.wrap(near))
      expect number.decode(stored(number, value)) == :whole(value)
      expect values.accepts(stored(number, value)) == ranges.any(((a, b)) => a <= value <= b)
    }
  }
}

test "an f64 range agrees with comparing floats" (a: F64, b: F64, pattern: u64) {
  if not a.is_finite() or not b.is_finite() { return }
  (low, high) = if a <= b { (a, b) } else { (b, a) }
  values = legal("f64be", [("{low}", "{high}")])
  for edge in [low.bits(), high.bits(), 0, 1 << 63, 0x7ff << 52, 0xfff << 52, pattern] {
    for near in [edge -% 1, edge, edge +% 1] {
      expect values.accepts(near.be_bytes()) == (low <= F64.from_bits(near) <= high)
    }
  }
}

test "a float range agrees with comparing floats" (a: i8, b: i8, pattern: u32) {
  (low, high) = (F32(min(a, b)) / 4.0, F32(max(a, b)) / 4.0)
  values = legal("f32le", [("{low}", "{high}")])
  edges = [low.bits(), high.bits(), 0, 0x8000_0000, 0x7f80_0000, 0xff80_0000, pattern]
  for edge in edges {
    for near in [edge -% 1, edge, edge +% 1] {
      expect values.accepts(near.le_bytes()) == (low <= F32.from_bits(near) <= high)
    }
  }
}

test "a range has to be in order, and of its type" {
  expect legal("u8", [("0", "256")]) fails :not_a_value("256")
  expect legal("u8", [("-1", "3")]) fails :not_a_value("-1")
  expect legal("i8", [("-128", "0x80")]) fails :not_a_value("0x80")
  expect legal("u8", [("1.5", "3")]) fails :not_a_value("1.5")
  expect legal("f32le", [("0", "1e50")]) fails :not_a_value("1e50")
  expect legal("f64le", [("-1", "-2")]) fails :backwards
}

test "no range has a NaN or an infinity" {
  end = each("inf", "Infinity", "nan", "NaN", "1e999")
  expect legal(each("f32le", "f64le"), [("0", end)]) fails :not_a_value(_)
}

test "a narrower range is more evidence, and a value counts once" {
  expect legal("u8", [("7", "7")]).bits_of_evidence() == 8
  expect legal("u8", [("1", "4"), ("2", "3")]).bits_of_evidence() == 6
  expect legal("u8", [("1", "5")]).bits_of_evidence() == 5
  expect legal("i16le", [("-400", "850")]).bits_of_evidence() == 5
  expect legal("u64le", [("0", "0xffffffffffffffff")]).bits_of_evidence() == 0
}
