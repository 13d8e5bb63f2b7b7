const sample = """
  # A comment.
  record reading
    sync:   marker a5 "Z" 0102
    record: u8 in 1..4, 9
    temp:   f32be in -40..85.5 score 3
    site:   text 5
    spare:  bytes 2
    volts:  u16le
    prefer volts in 3000..0x1000

  record tick
    kind: u8
    require kind in 7
    partial needs 30
  """

test "fields follow one another, and each rule has its wording and points" {
  [reading, tick] = parse(sample) else panic("expected two layouts")
  expect reading.name == "reading"
    and reading.sizing.head_size == 18
    and reading.partial_needs == 16
  expect reading.fields.map(field => Int(field.extent.start.at)) == [0, 4, 5, 9, 14, 16]
  expect reading.rules.map(rule => "{rule.wording}: {rule.is_required}") == [
    `sync is a5 "Z" 0102: true`,
    "record in 1..4, 9: true",
    "temp in -40..85.5: true",
    "site is text: true",
    "volts in 3000..0x1000: false",
  ]
  expect reading.rules.map(rule => rule.points)
    == [:in_all(32), :in_all(5), :in_all(3), :per_item(1), :in_all(5)]
  expect reading.rules[0].test == :marker(Place { at: 0 }, [0xa5, 'Z', 1, 2])
  expect tick.sizing.head_size == 1 and tick.partial_needs == 30 and tick.rules[0].is_required
}

test "a partial record needs half of the required points, and at most 16" {
  expect parse("record a\nx: u8 in 0..7")[0].partial_needs == 3
  expect parse("record a\nx: u32le\nrequire x & 0x1f == 0")[0].partial_needs == 3
  expect parse("\u{feff}record a\r\nx: marker 0102030405\r\n")[0].partial_needs == 16
}

fn problem(text: Str) -> Text {
  _ = parse(text) catch e { return "{e.line}: {e.message}" }
  "accepted"
}

test problem {
  ""                                     => "1: there's no 'record NAME' line"
  "x: u8"                                => "1: expected 'record NAME', but found 'x'"
  "\nrecord a"                           => "2: a has no fields"
  "record 1"                             => "1: expected a name, but found '1'"
  "record a\nrecord a"                   => "2: there's already a record a"
  "record a\nx: u8\nprefer x in 1"       => "1: a has no required rule, so any bytes would fit it"
  "record a\nx: u8\nx: u8"               => "3: there's already a field x"
  "record a\nx: u8 in 1 2"               => "2: expected the end of the line, but found '2'"
  "record a\nx: u8 in 1.."               => "2: expected a number, but the line ends"
  "record a\nx: u8 in 1..256"            => "2: x can't hold 256"
  "record a\nx: i8 in 1..-1"             => "2: the range 1..-1 runs backwards"
  "record a\nrequire x in 1"             => "2: no field x is declared above"
  "record a\nx: text 2\nrequire x in 1"  => "3: x isn't a number"
  "record a\nx: bytes 0"                 => "2: expected a size from 1 to 65535, but found '0'"
  "record a\nx: bytes 65535\ny: u8"      => "3: a record has at most 65535 bytes"
  "record a\nx: bytes 65534\ny: u8 in 1" => "accepted"
  "record a\npartial needs 1\npartial needs 2" => "3: 'partial needs' is given twice"
}

test "other mistakes are refused too" {
  line = each("x: u16", "x: marker", "x: marker a", `x: marker ""`, "x u8", "x: u8 in 1 score 0")
  expect parse("record a\ny: u8 in 1\n{line}") fails LayoutError { line: 3, .. }
  expect problem("record a\nx: u8 in 1 score 4294967295\ny: u8 in 1").contains("add up")
}

table Piece   | written: Str {
  letter      | "n"
  space       | " "
  hash        | "#"
  accent      | "é"
  backslash   | `\`
  inner_quote | `\"`
}

test "a quoted marker is just its own bytes, or is refused for a backslash" (
  quoted: List<Piece>,
  comment: List<Piece>,
) {
  (text, remark) =
    (quoted.map(piece => piece.written).join(""), comment.map(piece => piece.written).join(""))
  file = "record r\n# {remark}\nm: marker 01 \"a\" \"{text}\" 02 # {remark}"
  if text.contains(`\`) {
    expect problem(file).starts_with("3: ") and problem(file).contains("write such bytes in hex")
  } else {
    expect parse(file)[0].rules[0].test
      == :marker(Place { at: 0 }, concat([[u8(1), 'a'], text, [u8(2)]]))
  }
}

test "a list's range is one rule, which earns its points for each item" {
  layout =
    parse("record a\nx: u16le[3] in 0..999\nprefer x in 1 score 5\nrequire x in 0..0x7fff")[0]
  expect layout.sizing.head_size == 6 and layout.partial_needs == 11
  expect layout.rules.map(rule => rule.points) == [:per_item(6), :in_all(5), :per_item(1)]
  expect layout.rules.map(rule => "{rule.wording}: {rule.most_points()}")
    == ["x in 0..999: 18", "x in 1: 5", "x in 0..0x7fff: 3"]
}

fn least_and_most(field: Str) -> (Int, Int) {
  rule = parse("record a\nn: u8 in 1\nx: {field}")[0].rules[1]
  (rule.least_points(), rule.most_points())
}

test least_and_most {
  "marker a5 5a"       => (16, 16)
  "u16le[3] in 0..999" => (18, 18)
  "u16le[n] in 0..999" => (0, 196_602)
  "text 5"             => (1, 5)
  "text n"             => (0, 65_535)
  "text 5 score 9"     => (9, 9)
  "text n score 9"     => (9, 9)
}

test "a list needs a size that a record can hold, and isn't a number" {
  (lines, message) = each(
    ("x: u8[0]", "2: expected a size from 1 to 65535, but found '0'"),
    ("x: u8[]", "2: expected a size from 1 to 65535, but found ']'"),
    ("x: u8[2 in 1", "2: expected ']', but found 'in'"),
    ("x: u16le[32768]", "2: a record has at most 65535 bytes"),
    ("x: u8[1]\nrequire x == 1", "3: x isn't a number"),
    ("x: u8[65535]\nrequire sum8(x) == 1", "accepted"),
  )

  expect problem("record a\n{lines}") == message
}

fn size_problem(size: Str) -> Text {
  problem("record a\nn: u64le in 0..9\nf: f32le\nt: text 1\nl: u8[1]\nx: bytes {size}\nlater: u8")
}

test size_problem {
  "2 * abs(-n) >> 1" => "accepted"
  "(n)"              => "accepted"
  "f"                => "6: a size can't use a float"
  "n * 1.0"          => "6: a size can't use a float"
  "1.5"              => "6: expected a size from 1 to 65535, but found '1.5'"
  "n + sum8(t)"      => "6: a size can't use a checksum"
  "t"                => "6: t isn't a number"
  "l"                => "6: l isn't a number"
  "x"                => "6: no field x is declared above"
  "later"            => "6: no field later is declared above"
  "n * n"            => "6: '*' could give more than 126 bits"
  "2 + 2"            => "6: a size has to be a plain number, or name a field"
  "n < 2"            => "6: expected the end of the line, but found '<'"
  ""                 => "6: expected a size from 1 to 65535, but the line ends"
}

test "a size can't be nested without end" {
  expect size_problem("{"-".repeat(999)}n") == "accepted"
  expect size_problem("{"(".repeat(100_000)}n") == "6: a size has at most 1000 tokens"
}

test "a rule on a varying text or list isn't counted in what a partial record needs" {
  fields =
    each("x: text n", "x: text n score 99", "x: u8[n] in 1", "x: u8[n]\nrequire x in 1 score 99")
  expect parse("record a\nn: u8 in 0..15\n{fields}")[0].partial_needs == 2
  expect problem("record a\nn: u8\n{fields}")
    == "1: a needs a required rule that isn't on a varying text or list"
}

test "a checksum of a varying field is counted, and so is a rule on a field after it" {
  rest = each("require sum8(x) == 1", "y: text 8", "y: u8[2] in 0..15", "y: marker 00")
  expect parse("record a\nn: u8\nx: text n\n{rest}")[0].partial_needs == 4
}

test "a varying list's legal values don't count as tokens of its size" {
  values = List.filled_by(1000, value => "{value}").join(", ")
  expect problem("record a\nn: u8 in 1\nx: u16le[n] in {values}") == "accepted"
}

test "a list of ranges is refused just if a comma has a digit before it and three after it" {
  rule = each("x: f32le in", "x: f32le[2] in", "x: f32le\nrequire x in", "x: f32le\nprefer x in")
  (before, ends_in_digit) = each(
    ("1", true),
    ("-1.5", true),
    ("7, 8..100", true),
    ("500..1", true),  // It only runs backwards if the comma ends it.
    ("1 ", false),
  )

  (after, has_three_digits) = each(
    ("000", true),
    ("200..300", true),
    ("000.5", true),
    ("000, 5 score 2", true),
    ("20", false),
    ("20.5", false),
    ("1024", false),
    (" 200", false),
    ("-200", false),
    ("2 # 1,000", false),
  )

  message = problem("record r\nm: marker \"1,000\"\n{rule} {before},{after}")
  if ends_in_digit and has_three_digits {
    expect message.starts_with("{2 + rule.lines().size}: ") and message.contains("drop the comma")
  } else if before == "500..1" {
    expect message.ends_with("runs backwards")
  } else {
    expect message == "accepted"
  }
}

test "no number is misread for being written with commas" (value: u32, is_low: Bool) {
  written = Int(value).with_commas()
  range = if is_low { "{written}..0xffffffff" } else { "0..{written}" }
  if value < 1000 {
    expect problem("record r\nx: u32le in {range}") == "accepted"
  } else {
    expect problem("record r\nx: u32le in {range}").contains("drop the comma")
  }
}

test "a hex letter before a comma isn't a digit" {
  expect problem("record r\nx: u8 in 0x1f,100") == "accepted"
  expect problem("record r\nx: u8 in 0x10,100").contains("drop the comma")
}
