import random
import ./layout_file

const layouts = """
  record r
    any: u8
    prefer any in 1
    require any == 77
    high: marker ff
    low: marker 00
    wide: u8 in 0..255
  """

fn plan_for(common: u8) -> Plan {
  bytes = List.filled(200, common)
  Plan.new(layout_file.parse(layouts)[0], Capture.new(bytes, []))
}

test "what's rare in this capture is tested first" {
  expect plan_for(0xff).layout.rules.map(rule => rule.wording)
    == ["low is 00", "any == 77", "high is ff", "wide in 0..255", "any in 1"]
  expect plan_for(0).layout.rules[0].wording == "high is ff"
}

test "the probes are ranked too, and one that allows everything is dropped" {
  expect plan_for(0xff).probes.map(probe => Int(probe.at)) == [2, 1]
  expect plan_for(0).probes.map(probe => Int(probe.at)) == [1, 2]
}

test "a large layout keeps every rule, down to its checksum and its preferences" {
  count = each(9, 300)
  fields = List.filled_by(count, index => "f{index}: u8 in 1..9").join("\n")
  text = "record r\n{fields}\nsum: u8\nrequire sum == xor8(f0..f{count - 1})\nprefer f0 in 2"
  layout = layout_file.parse(text)[0]
  plan = Plan.new(layout, Capture.new(List.filled(2000, u8(2)), []))
  expect plan.layout.rules.map(rule => rule.wording).sorted()
    == layout.rules.map(rule => rule.wording).sorted()
}

fn first_rule(text: Str, bytes: [u8]) -> Text {
  Plan.new(layout_file.parse(text)[0], Capture.new(bytes, [])).layout.rules[0].wording
}

test "a relationship that zeros fail comes before a long text that they pass" {
  text = "record r\nmagic: u32le\nnote: text 1024\nrequire magic == 0x12345678"
  expect first_rule(text, List.filled(10_000, u8(0))) == "magic == 0x12345678"
}

test "a quick rule that blank memory fails comes before any slow one" {
  (slow_field, slow_rule) = each(
    ("text 1000", ""),
    ("marker {"00".repeat(1000)}", ""),
    ("bytes 1000", "require sum == crc16_xmodem(slow)"),
    ("bytes 1000", "require sum == crc32(slow)"),
    ("bytes 1000", "require sum == 0{" + sum".repeat(300)}"),
  )

  (quick_field, quick_rule) = each(
    ("marker a5", ""),
    ("u32le in 1..0xfffffffe", ""),
    ("u8", "require quick == 0x5a"),
    ("u16le", "require quick != 0"),
  )

  (slow, quick) = ("slow: {slow_field}\n{slow_rule}\n", "quick: {quick_field}\n{quick_rule}\n")
  text = "record r\nsum: u32le\n" + each(slow + quick, quick + slow)

  // The rest is noise, where the slow rule rejects the most.
  var rng = random.new(1), blank = each(4000, 20_000, 40_000)
  bytes = List.filled_by(40_000, at => if at < blank { u8(0) } else { u8(rng.below(256)) })
  expect first_rule(text, bytes).starts_with("quick")
}

test "the head's rules come before any size is worked out, and a varying checksum comes last" {
  text = """
    record r
      kind: u8 in 1..9
      count: u8
      samples: i16le[count]
      crc: u16le
      require crc == crc16_ccitt(kind..samples)
      require samples in -400..850
      end: marker a5
      require count == kind
    """
  var rng = random.new(1)
  noise = List.filled_by(40_000, _ => u8(rng.below(256)))
  plan = Plan.new(layout_file.parse(text)[0], Capture.new(noise, []))
  expect plan.layout.rules.map(rule => rule.wording.cut(' ').0)
    == ["kind", "count", "end", "samples", "crc"]
  expect plan.early_count == 2
}
