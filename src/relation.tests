import ./bounds { Bounds }
import ./capture { Capture }
import ./layout_file { LayoutError }
import ./memo { Memo }
import ./rule { Rule }

const fields = "record r\na: u8\nb: i8\nf: f32be\nnan: f32be\nbig: u64le\nm: bytes 1\nlost: u8"
const record: List<u8> = [7, 0xfe, 0x3d, 0xcc, 0xcc, 0xcd] + List.filled(13, u8(0xff))

fn rule(text: Str) -> Rule { layout_file.parse("{fields}\nrequire {text}")[0].rules[0] }

fn points(text: Str) -> Int {
  :in_all(whole) = rule(text).points else panic("a relationship has no items")
  whole
}

// Here a is 7, b is -2, f is 0.1, big is 2^64 - 1, and the last field is missing.
fn judged(text: Str) -> Verdict {
  rule(text).test.verdict(Frame { window: Capture.new(record, []).window(0, 20) })
}

test "these hold" {
  text = each(
    "b < a <= 7 != b",
    "a >= 7 > b",
    "a + b * 3 == 1 and (a + b) * 3 == 15 and a - 2 - 1 == 4",
    "a / b == -4 and b % 7 == 5",
    "a & 3 == 3 and a | 8 ^ 1 == 15 and a ^ 6 & 2 == 5 and a >> 1 + 1 == 1",
    "b >> big == -1 and b & 0xff == 254",
    "abs(b) == 2 and abs(b - f) == 2.1 and - - a == 7",
    "f == 0.1 and f * 10 == 1 and a / 2.0 == 3.5 and f + 1 > 1",
    "big + 1 > big and big * a / a == 0xffffffffffffffff",
    "a == 0 and b == 0 or a == 7",
    "lost == 1 or a == 7",
  )

  expect judged(text) == :passed
}

test "these don't, whatever the missing byte was" {
  text = each(
    "a < 7",
    "a > 7",
    "a <= b",
    "b >= a",
    "a != 7",
    "b < a < 3",
    "a / (b + 2) != 1",
    "a % 0 != 1",
    "f / 0 != 1",
    "a >> b != 1",
    "nan != 1 or abs(nan) >= 0",
    "lost == 1 and a == 8",
    "lost + nan > 0",
  )

  expect judged(text) == :failed
}

test "these depend on the missing byte" {
  text = each("lost == 1", "abs(lost - a) < 3", "a == 7 and lost > 0", "a == 8 or lost > 0")
  expect judged(text) == :untested
}

test "a checksum covers its first and last fields, and needs all their bytes" {
  expect judged("sum16(a..b) == 261 and sum8(a..b) == 5 and xor8(m) == 0xff") == :passed
  expect judged("sum16(a..f) == 261") == :failed
  expect judged("crc32(a..lost) == 0") == :untested
  expect points("big == crc16_modbus(a..f)") == 16
  expect problem("crc8(b..a) == 0") == "a comes before b"
}

test "an equation scores the bits of its narrowest field, and another relationship scores 1" {
  expect points("big == a + 1") == 8 and points("big == 5") == 64
  expect points("a < b") == 1 and points("a == 1 or a == 2") == 1
  expect points("a < b score 9") == 9 and rule("a < b score 9").wording == "a < b"
}

test points {
  "big & 0xffffffffffffffff == 0"  => 64
  "big % 0xffffffffffffffff == 0"  => 63
  "big >> 0xffffffffffffffff == 0" => 1
  "((big) & (7)) == 0"             => 3
  "0 == ((b) >> (5))"              => 3
  "crc32(a..b) >> 20 == 0"         => 12
  "(a + b) * 3 % 100 == 0"         => 6
  "big & 0xffff == a"              => 8
  "big & 15 == big % 4"            => 2
  "big == 7 & 0xff"                => 3
  "big == 0xff & 7"                => 3
  "big & 7 < 1"                    => 1
  "big & 1 == 0 score 40"          => 40
}

test "an equation of any other form keeps its field's points" {
  side = each(
    "big & -2",
    "big % -4",
    "big >> - -60",
    "big & 1 + 2",
    "(big & 1) + 1",
    "abs(big & 1)",
    "1 & big & big",
    "4 % big",
    "4 >> big",
    "(big + 1) >> 60",
    "-big >> 60",
    "big >> 30 >> 30",
    "big / 0x10000",
    "big | 1",
  )

  expect points("{side} == 0") == 64
}

type Reduction = mask(u8) | mask_first(u8) | remainder(u8) | shift(u8)

// The side as it's written, and its value for each value of the field a.
fn Reduction.side(self) -> (Text, List<u8?>) {
  all = List.filled_by(256, a => u8(a))
  match self {
    :mask(mask) => ("a & {mask}", all.map(a => some(a & mask)))
    :mask_first(mask) => ("0x{mask.hex(2)} & a", all.map(a => some(a & mask)))
    :remainder(divisor) =>
      ("a % {divisor}", all.map(a => if divisor == 0 { none } else { some(a % divisor) }))
    :shift(count) => ("a >> {count % 10}", all.map(a => some(u8(Int(a) >> Int(count % 10)))))
  }
}

test "an equation earns the bits that its side can vary in, and is judged by its arithmetic alone" (
  reduction: Reduction,
  wanted: u8,
  is_on_left: Bool,
) {
  (side, values) = reduction.side()
  target = values[wanted] else 0
  text = if is_on_left { "{side} == {target}" } else { "{target} == ({side})" }
  equation = rule(text)

  // With n points, it has to tell at least 2^n values apart.
  (count, bits) = (Set.of(values).size, points(text))
  expect (bits == 1 or 1 << bits <= count) and count < 2 << bits

  for a, value in values {
    verdict = equation.test.verdict(Frame { window: Capture.new([u8(a)], []).window(0, 20) })
    expect verdict == if value == target { Verdict.passed } else { Verdict.failed }
  }

  expect equation.test.verdict(Frame { window: Capture.new([], []).window(0, 20) }) == :untested
  expect rule("{text} score 99").test == equation.test
}

fn problem(text: Str) -> Text {
  _ = rule(text) catch LayoutError { message, .. } { return message }
  "accepted"
}

test problem {
  "a + 1"                              => "expected a comparison, such as == or <, but the line ends"
  "(a < 1)"                            => "expected ')', but found '<'"
  "1 < 2"                              => "the rule names no field"
  "z < 2"                              => "no field z is declared above"
  "m < 2"                              => "m isn't a number"
  "f & 1 == 0"                         => "'&' needs whole numbers"
  "(big >> 2) * big > 0"               => "accepted"
  "(big >> 1) * big > 0"               => "'*' could give more than 126 bits"
  "big / 4 * big > 0"                  => "accepted"
  "(big & 0xff) * big * (big % 7) > 0" => "accepted"
  "-big * abs(-big) > 0"               => "'*' could give more than 126 bits"
  "big * big > 0"                      => "'*' could give more than 126 bits"
  "a < 1x"                             => "1x isn't a number"
  "a < 18446744073709551616"           => "18446744073709551616 has more than 64 bits"
  "root(a) < 2"                        => "there's no function root"
}

test "the deepest rule that's accepted can be evaluated" {
  expect judged("{"-".repeat(996)}a == 7") == :passed
  expect judged("{"(".repeat(498)}a{")".repeat(498)} == 7") == :passed
  expect problem("{"(".repeat(100_000)}a") == "a rule has at most 1000 tokens"
}

type Operand = a | b | big | huge

fn Operand.spelling(self) -> Str {
  if self is :huge { "-0x3fffffffffffffff" } else { @name }
}

test "no accepted arithmetic overflows" (steps: List<(Operator, Operand)>) {
  var text = "big"
  for (operator, operand) in steps.first_items(8) {
    text = "({text} {operator.symbol} {operand.spelling()})"
  }

  if problem("{text} == 0") == "accepted" { expect judged("{text} == 0") != :untested }
}

test "a checksum can be written as a sum of many words" {
  names = List.filled_by(128, index => "w{index}")
  words = names.map(name => "{name}: u16le").join("\n")
  text = "record r\n{words}\nsum: u16le\nrequire sum == ({names.join(" + ")}) & 0xffff"
  bytes = List.filled(256, u8(0xff)) + [0x80, 0xff]
  (layout, window) = (layout_file.parse(text)[0], Capture.new(bytes, []).window(0, 258))
  var memo = Memo.new(layout.rules, window)
  expect layout.score(Frame { window }, edit memo) == 16
}

type Gentle = Operator where it != :multiply

test "arithmetic without a product is accepted at any length" (steps: List<(Gentle, Operand)>) {
  cycle =
    steps.first_items(6).map(((operator, operand)) => " {operator.symbol} {operand.spelling()}")
  text = "big{cycle.join("").repeat(300 / max(cycle.size, 1))} == 0"
  expect problem(text) == "accepted"
  expect judged(text) != :untested
}

// Bounds of any size, with the values at and near their ends, their middle and zero.
fn spread(drawn: (i8, i8, u8)) -> (Bounds, List<i128>) {
  scale = i128(1) << if drawn.2 < 120 { Int(drawn.2) } else { 0 }
  (low, high) = (i128(min(drawn.0, drawn.1)) * scale, i128(max(drawn.0, drawn.1)) * scale)
  values: List<i128> = [low, low + 1, low / 2 + high / 2, -1, 0, 1, high - 1, high]
  (Bounds { low, high }, values.filter(value => low <= value <= high))
}

test "an operation's result is within its bounds" (left: (i8, i8, u8), right: (i8, i8, u8)) {
  ((a, xs), (b, ys)) = (spread(left), spread(right))
  for operator in Operator.all {
    within = bounds.of_operation(operator, a, b) else continue
    for x in xs {
      for y in ys {
        :known(:whole(value)) = operator.on_wholes(x, y) else continue
        expect within.low <= value <= within.high
      }
    }
  }
}
