// These tests run the real main on a simulated machine.
import codec
import json
import server/scenarios { CommandResult, run_command, start_command, write_file }

const sample_layouts = """
  record reading
    sync: marker a5 5a
    temp: i16le in -400..850
    site: text 2
    prefer temp in 0..300
    partial needs 6

  record beat
    sync: marker "N"
  """

// The end of a reading, erased bytes, two readings with junk between them, and a reading's start.
const sample_capture =
  from_hex("2c015331" + "ffffff" + "a55a9cff4e00" + "0102" + "a55a2c015332" + "a55a07")

fn from_hex(text: Str) -> List<u8> { codec.from_hex(text) else panic("not hex") }

fn with_files(layouts: Str, capture: [u8], scene: fn()) {
  scenarios.run(main, autostart: false, () => {
    write_file("log.layouts", layouts)
    write_file("log.bin", capture)
    scene()
  })
}

// Runs the tool, which has to say the same whether the capture is in a file or on standard input.
fn salvage(layouts: Str, capture: [u8], options: Str = "") -> CommandResult {
  var result = CommandResult {}
  with_files(layouts, capture, () => {
    result = run_command("log.layouts log.bin {options}")
    expect run_command("log.layouts - {options}", input: capture) == result
  })

  result
}

fn salvage_sample(options: Str = "") -> CommandResult {
  salvage(sample_layouts, sample_capture, options)
}

fn expect_report(layouts: Str, capture: [u8], stdout: Str, options: Str = "") {
  result = salvage(layouts, capture, options)
  expect result.exit_code == 0
  expect result.stdout == stdout
}

fn expect_export(layouts: Str, capture: [u8], lines: [Text], options: Str = "") {
  expect_report(layouts, capture, lines.join("\n") + "\n", "--format jsonl {options}")
}

fn refusal(message: Str) -> CommandResult {
  CommandResult { exit_code: 2, stderr: "salvage: {message}\n" }
}

fn expect_refused(layouts: Str, line: Int, message: Str) {
  expect salvage(layouts, "RD12") == refusal("log.layouts:{line}: {message}")
}

test "the report has each record with its reasons, and what's between them" with scenarios {
  stdout = """
    -0x0000002  partial reading, 6 bytes, score 14
                sync=? temp=300 site="S1"
                passed: temp in -400..850 (+5); site is text (+2); prefer temp in 0..300 (+7)
                untested: sync is a5 5a
                bytes: ????2c015331
    0x00000004  unexplained, 3 bytes, all ff
    0x00000007  reading, 6 bytes, score 22
                sync=a55a temp=-100 site="N"
                passed: sync is a5 5a (+16); temp in -400..850 (+5); site is text (+1)
                failed: prefer temp in 0..300
                chosen over 1 candidate, scoring up to 8
    0x0000000d  unexplained, 2 bytes: 0102
    0x0000000f  reading, 6 bytes, score 30
                sync=a55a temp=300 site="S2"
                passed: sync is a5 5a (+16); temp in -400..850 (+5); site is text (+2); prefer temp in 0..300 (+7)
    0x00000015  partial reading, 6 bytes, score 16
                sync=a55a temp=? site=?
                passed: sync is a5 5a (+16)
                untested: temp in -400..850; site is text; prefer temp in 0..300
                bytes: a55a07??????

    """
  stderr = "4 records (2 partial) from 5 candidates, total score 82, 5 of 24 bytes unexplained\n"
  expect salvage_sample() == CommandResult { stdout, stderr }
}

test "the export has a line of JSON for each record and stretch" with scenarios {
  lines = salvage_sample("--format jsonl --missing 13+1").stdout.lines().map(l => copy l)
  expect lines.size == 7
  expect lines[1] == `{"kind":"unexplained","offset":4,"size":3,"fill":"ff"}`
  expect lines[2]
    == `{"kind":"record","offset":7,"size":6,"layout":"reading","partial":false,`
      + `"score":22,"fields":{"sync":"a55a","temp":-100,"site":"N"},"reasons":[`
      + `{"rule":"sync is a5 5a","required":true,"verdict":"passed","points":16},`
      + `{"rule":"temp in -400..850","required":true,"verdict":"passed","points":5},`
      + `{"rule":"site is text","required":true,"verdict":"passed","points":1},`
      + `{"rule":"temp in 0..300","required":false,"verdict":"failed","points":0}],`
      + `"rivals":1,"best_rival_score":8,"bytes":"a55a9cff4e00"}`
  expect lines[3] == `{"kind":"missing","offset":13,"size":1}`
  expect lines[6].contains(`"partial":true,"score":16,"fields":{"sync":"a55a","temp":null,`)
  expect lines[6].ends_with(`"untested","points":0}],"rivals":0,"bytes":"a55a07??????"}`)
}

test "odd values are still JSON" with scenarios {
  layouts = "record r\nm: marker \"\t\"\na: f32be\nb: f32be\nc: u64le\nd: text 2"
  line =
    salvage(layouts, from_hex("097fc000003dcccccdffffffffffffffff225c"), "--format jsonl").stdout
  expect json.parse(line).at("fields").json()
    == `{"m":"09","a":"NaN","b":0.1,"c":18446744073709551615,"d":"\"\\"}`
}

test "--complete-only leaves what was cut short unexplained" with scenarios {
  result = salvage_sample("--complete-only")
  expect not result.stdout.contains("partial")
  expect result.stdout.ends_with("0x00000015  unexplained, 3 bytes: a55a07\n")
}

test "a capture can come from standard input, and can be empty" with scenarios {
  expect salvage(sample_layouts, "0123456789abcdefg").stdout
    == "0x00000000  unexplained, 17 bytes: 30313233343536373839616263646566...\n"
  expect salvage(sample_layouts, "") == CommandResult {
    stderr: "0 records (0 partial) from 0 candidates, total score 0, 0 of 0 bytes unexplained\n",
  }
}

test "a file that can't be used is refused" with scenarios {
  with_files(sample_layouts, sample_capture, () => {
    expect run_command("x log.bin") == refusal("x: no such file or folder")
    expect run_command("log.layouts x") == refusal("x: no such file or folder")
  })
}

test "a mistake in a layout is refused, with its file and line" with scenarios {
  expect_refused("record a\nx: u8 in 0..256", 2, "x can't hold 256")
}

test "bytes that are declared missing aren't used, even if they look right" with scenarios {
  report = salvage_sample("--missing 0x11+1 --missing 5+1").stdout
  expect report.contains("0x00000005  missing, 1 byte\n0x00000006  unexplained, 1 byte: ff\n")
  expect report.contains("0x0000000f  partial reading, 6 bytes, score 18\n")
  expect report.contains(`temp=? site="S2"`) and report.contains("bytes: a55a??015332")
}

test "a record isn't recovered if what's left of a number is out of range" with scenarios {
  layouts = """
    record reading
      sync: marker a5 5a
      time: u32be in 1700000000..1900000000

    record beat
      sync: marker 5a
      count: u16be in 0..999
    """

  // No legal time begins 00 01 00, and the beat that it overlaps is whole.
  report = salvage(layouts, [0xa5, 0x5a, 0, 1, 0]).stdout
  expect not report.contains("reading") and report.contains("0x00000001  beat, 3 bytes")
}

test "a missing range has to be well formed, and inside the capture" with scenarios {
  expect salvage_sample("--missing 0+24").stdout == "0x00000000  missing, 24 bytes\n"
  expect salvage_sample("--missing 1+24") == refusal("--missing 1+24: the capture ends at 24")
  expect salvage_sample("--missing 1..4")
    == refusal("--missing 1..4: expected OFFSET+SIZE, such as 0x800+512")
}

test "a reader that goes away ends the tool with 141" with scenarios {
  with_files(sample_layouts, sample_capture, () => {
    process = start_command("log.layouts log.bin")
    process.close_output()
    expect process.wait_for_exit(1m) == 141
  })
}

const unchecked = "record reading\nsync: marker \"RD\"\nvalue: u32le"

test "a torn write doesn't cost the reading that follows it" with scenarios {
  lines: List<Text> = [
    `{"kind":"unexplained","offset":0,"size":3}`,
    `{"kind":"record","offset":3,"size":6,"layout":"reading","partial":false,"score":16,`
      + `"fields":{"sync":"5244","value":892613426},`
      + `"reasons":[{"rule":"sync is \"RD\"","required":true,"verdict":"passed","points":16}],`
      + `"rivals":1,"best_rival_score":16,"bytes":"524432333435"}`,
  ]

  expect_export(unchecked, "RD1RD2345", lines)
}

test "a complete record wins a tie with a partial one that starts later" with scenarios {
  lines: List<Text> = [
    `{"kind":"record","offset":0,"size":6,"layout":"reading","partial":false,"score":16,`
      + `"fields":{"sync":"5244","value":843338289},`
      + `"reasons":[{"rule":"sync is \"RD\"","required":true,"verdict":"passed","points":16}],`
      + `"rivals":1,"best_rival_score":16,"bytes":"524431524432"}`,
    `{"kind":"missing","offset":6,"size":2}`,
    `{"kind":"record","offset":8,"size":6,"layout":"reading","partial":false,"score":16,`
      + `"fields":{"sync":"5244","value":876892723},`
      + `"reasons":[{"rule":"sync is \"RD\"","required":true,"verdict":"passed","points":16}],`
      + `"rivals":2,"best_rival_score":16,"bytes":"524433524434"}`,
  ]

  expect_export(unchecked, "RD1RD2..RD3RD4", lines, "--missing 6+2")
}

test "of records that start together, the shorter wins a tie, and then the first" with scenarios {
  layouts = """
    record long
      sync: marker "RD"
      rest: bytes 6
    record short
      sync: marker "RD"
      rest: bytes 2
    record twin
      sync: marker "RD"
      rest: bytes 2
    """
  lines: List<Text> = [
    `{"kind":"record","offset":0,"size":4,"layout":"short","partial":false,"score":16,`
      + `"fields":{"sync":"5244","rest":"6162"},`
      + `"reasons":[{"rule":"sync is \"RD\"","required":true,"verdict":"passed","points":16}],`
      + `"rivals":2,"best_rival_score":16,"bytes":"52446162"}`,
    `{"kind":"unexplained","offset":4,"size":4}`,
  ]

  expect_export(layouts, "RDabcdef", lines)
}

test "a torn record that scores more is still reported as complete" with scenarios {
  layouts = """
    record reading
      sync:  marker "RD"
      unit:  u8
      value: u24le
      prefer unit in 49
    """
  lines: List<Text> = [
    `{"kind":"record","offset":0,"size":6,"layout":"reading","partial":false,"score":24,`
      + `"fields":{"sync":"5244","unit":49,"value":3294290},`
      + `"reasons":[{"rule":"sync is \"RD\"","required":true,"verdict":"passed","points":16},`
      + `{"rule":"unit in 49","required":false,"verdict":"passed","points":8}],`
      + `"rivals":1,"best_rival_score":16,"bytes":"524431524432"}`,
    `{"kind":"unexplained","offset":6,"size":3}`,
  ]

  expect_export(layouts, "RD1RD2345", lines)
}

test "one bit of a field isn't evidence enough to displace a whole reading" with scenarios {
  layouts = """
    record reading
      sync:  marker "RD"
      value: u16le
    record status
      flags: u32le
      tag:   marker "ST"
      require flags & 1 == 0
    """
  lines: List<Text> = [
    `{"kind":"record","offset":0,"size":4,"layout":"reading","partial":false,"score":16,`
      + `"fields":{"sync":"5244","value":12849},`
      + `"reasons":[{"rule":"sync is \"RD\"","required":true,"verdict":"passed","points":16}],`
      + `"rivals":0,"bytes":"52443132"}`,
  ]

  expect_export(layouts, "RD12", lines)
}

test "a mask, a remainder or a shift limits an equation's points" with scenarios {
  layouts = """
    record status
      tag:   marker "ST"
      flags: u16le
      time:  u32le
      require flags & 0x8081 == 0
      require 2 == (3 & flags >> 4)
      require time % 60 == 0
      require flags >> 13 == 1
      prefer flags & 0 == 0
      prefer sum8(tag) & 0xffff == 167
      prefer flags & 2 == 2 score 9
    """
  lines: List<Text> = [
    `{"kind":"record","offset":0,"size":8,"layout":"status","partial":false,"score":47,`
      + `"fields":{"tag":"5354","flags":12322,"time":60},`
      + `"reasons":[{"rule":"tag is \"ST\"","required":true,"verdict":"passed","points":16},`
      + `{"rule":"flags & 0x8081 == 0","required":true,"verdict":"passed","points":3},`
      + `{"rule":"2 == (3 & flags >> 4)","required":true,"verdict":"passed","points":2},`
      + `{"rule":"time % 60 == 0","required":true,"verdict":"passed","points":5},`
      + `{"rule":"flags >> 13 == 1","required":true,"verdict":"passed","points":3},`
      + `{"rule":"flags & 0 == 0","required":false,"verdict":"passed","points":1},`
      + `{"rule":"sum8(tag) & 0xffff == 167","required":false,"verdict":"passed","points":8},`
      + `{"rule":"flags & 2 == 2","required":false,"verdict":"passed","points":9}],`
      + `"rivals":0,"bytes":"535422303c000000"}`,
  ]

  expect_export(layouts, [u8('S'), 'T', 0x22, 0x30, 60, 0, 0, 0], lines)
}

test "a backslash in a quoted marker is refused" with scenarios {
  layouts = "record reply\n" + `sync: marker "OK\r\n"` + "\ncode: u8"
  expect_refused(
    layouts,
    2,
    "a quoted marker can't hold a backslash: write such bytes in hex, as 0d 0a",
  )
}

test "a backslash can be written in hex, or in a comment" with scenarios {
  layouts = "record reply\n" + `sync: marker "OK" 0d 0a 5c  # "OK\r\n\\"` + "\ncode: u8"
  lines: List<Text> = [
    `{"kind":"record","offset":0,"size":6,"layout":"reply","partial":false,"score":40,`
      + `"fields":{"sync":"4f4b0d0a5c","code":49},`
      + `"reasons":[{"rule":"sync is \"OK\" 0d 0a 5c","required":true,"verdict":"passed",`
      + `"points":40}],`
      + `"rivals":0,"bytes":"4f4b0d0a5c31"}`,
  ]

  expect_export(layouts, "OK\r\n\\1", lines)
}

test "a list is an array in both formats, and keeps the items that survive" with scenarios {
  layouts = "record r\nm: marker a5 5a\na: f32be[2]\nb: i8[1]\nc: u16be[3]"
  capture = from_hex("a55a7fc000003dcccccdff000100020003")
  expect salvage(layouts, capture, "--missing 13+1").stdout
    .contains("a=[NaN,0.1] b=[-1] c=[1,?,3]\n")
  line = salvage(layouts, capture, "--missing 13+1 --format jsonl").stdout
  expect line.contains(`"a":["NaN",0.1],"b":[-1],"c":[1,null,3]}`)
}

test "overlaps, ties and rivals go by records' real sizes" with scenarios {
  layouts = """
    record note
      sync: marker "RD"
      length: u8 in 0..31
      body: bytes length
      check: u8
      prefer check == xor8(body)
    """
  lines: List<Text> = [
    `{"kind":"unexplained","offset":0,"size":5}`,
    `{"kind":"record","offset":5,"size":5,"layout":"note","partial":false,"score":27,`
      + `"fields":{"sync":"5244","length":1,"body":"62","check":98},`
      + `"reasons":[{"rule":"sync is \"RD\"","required":true,"verdict":"passed","points":16},`
      + `{"rule":"length in 0..31","required":true,"verdict":"passed","points":3},`
      + `{"rule":"check == xor8(body)","required":false,"verdict":"passed","points":8}],`
      + `"rivals":1,"best_rival_score":27,"bytes":"5244016262"}`,
    `{"kind":"record","offset":10,"size":5,"layout":"note","partial":false,"score":27,`
      + `"fields":{"sync":"5244","length":1,"body":"63","check":99},`
      + `"reasons":[{"rule":"sync is \"RD\"","required":true,"verdict":"passed","points":16},`
      + `{"rule":"length in 0..31","required":true,"verdict":"passed","points":3},`
      + `{"rule":"check == xor8(body)","required":false,"verdict":"passed","points":8}],`
      + `"rivals":1,"best_rival_score":27,"bytes":"5244016363"}`,
    `{"kind":"record","offset":15,"size":9,"layout":"note","partial":false,"score":27,`
      + `"fields":{"sync":"5244","length":5,"body":"5244017821","check":78},`
      + `"reasons":[{"rule":"sync is \"RD\"","required":true,"verdict":"passed","points":16},`
      + `{"rule":"length in 0..31","required":true,"verdict":"passed","points":3},`
      + `{"rule":"check == xor8(body)","required":false,"verdict":"passed","points":8}],`
      + `"rivals":1,"best_rival_score":19,"bytes":"52440552440178214e"}`,
  ]

  expect_export(layouts, "RD\u{b}aaRD\u{1}bbRD\u{1}ccRD\u{5}RD\u{1}x!N", lines)
}

test "a size with a float is refused" with scenarios {
  layouts = "record r\nsync: marker \"RD\"\nlength: f32le\nbody: bytes length"
  expect_refused(layouts, 4, "a size can't use a float")
}

test "a varying text earns a point for each byte, and may be empty" with scenarios {
  layouts = """
    record note
      sync: marker "N"
      length: u8 in 0..15
      body: text length
      check: u8
      require check == xor8(body)
    """
  lines: List<Text> = [
    `{"kind":"record","offset":0,"size":6,"layout":"note","partial":false,"score":23,`
      + `"fields":{"sync":"4e","length":3,"body":"abc","check":96},`
      + `"reasons":[{"rule":"sync is \"N\"","required":true,"verdict":"passed","points":8},`
      + `{"rule":"length in 0..15","required":true,"verdict":"passed","points":4},`
      + `{"rule":"body is text","required":true,"verdict":"passed","points":3},`
      + `{"rule":"check == xor8(body)","required":true,"verdict":"passed","points":8}],`
      + `"rivals":0,"bytes":"4e0361626360"}`,
    `{"kind":"unexplained","offset":6,"size":2,"fill":"2e"}`,
    `{"kind":"record","offset":8,"size":3,"layout":"note","partial":false,"score":20,`
      + `"fields":{"sync":"4e","length":0,"body":"","check":0},`
      + `"reasons":[{"rule":"sync is \"N\"","required":true,"verdict":"passed","points":8},`
      + `{"rule":"length in 0..15","required":true,"verdict":"passed","points":4},`
      + `{"rule":"body is text","required":true,"verdict":"passed","points":0},`
      + `{"rule":"check == xor8(body)","required":true,"verdict":"passed","points":8}],`
      + `"rivals":0,"bytes":"4e0000"}`,
    `{"kind":"unexplained","offset":11,"size":5}`,
  ]

  expect_export(layouts, "N\u{3}abc`..N\u{0}\u{0}N\u{2}hi?", lines)
}

test "a record can have several varying fields, with others between and after them" with scenarios {
  layouts = """
    record frame
      sync: marker "FR"
      length: u8
      name: bytes length - 2
      rows: u16le
      cells: u16be[2 * rows] in 0..16383
      pair: i8[2]
      prefer cells in 1..300 score 7
      prefer pair in 48..57
    """
  lines: List<Text> = [
    `{"kind":"unexplained","offset":0,"size":3}`,
    `{"kind":"record","offset":3,"size":12,"layout":"frame","partial":false,"score":35,`
      + `"fields":{"sync":"4652","length":3,"name":"78","rows":1,"cells":[5,258],"pair":[49,50]},`
      + `"reasons":[{"rule":"sync is \"FR\"","required":true,"verdict":"passed","points":16},`
      + `{"rule":"cells in 0..16383","required":true,"verdict":"passed","points":4},`
      + `{"rule":"cells in 1..300","required":false,"verdict":"passed","points":7},`
      + `{"rule":"pair in 48..57","required":false,"verdict":"passed","points":8}],`
      + `"rivals":0,"bytes":"465203780100000501023132"}`,
    `{"kind":"record","offset":15,"size":7,"layout":"frame","partial":false,"score":23,`
      + `"fields":{"sync":"4652","length":2,"name":"","rows":0,"cells":[],"pair":[97,98]},`
      + `"reasons":[{"rule":"sync is \"FR\"","required":true,"verdict":"passed","points":16},`
      + `{"rule":"cells in 0..16383","required":true,"verdict":"passed","points":0},`
      + `{"rule":"cells in 1..300","required":false,"verdict":"passed","points":7},`
      + `{"rule":"pair in 48..57","required":false,"verdict":"failed","points":0}],`
      + `"rivals":0,"bytes":"46520200006162"}`,
    `{"kind":"unexplained","offset":22,"size":5}`,
  ]

  expect_export(
    layouts,
    "FR\u{1}FR\u{3}x\u{1}\u{0}\u{0}\u{5}\u{1}\u{2}12FR\u{2}\u{0}\u{0}abFR\u{2}\u{0}@",
    lines,
  )
}

test "a partial record whose sizes are known keeps its whole size" with scenarios {
  layouts = """
    record burst
      sync: marker "RD"
      count: u8 in 1..8
      samples: u8[count] in 48..57
      end: marker ";"
    """
  stdout = """
    0x00000000  partial burst, 7 bytes, score 29
                sync=5244 count=3 samples=[49,?,51] end=3b
                passed: sync is "RD" (+16); count in 1..8 (+5); end is ";" (+8)
                untested: samples in 48..57
                bytes: 52440331??333b
    0x00000007  burst, 6 bytes, score 37
                sync=5244 count=2 samples=[55,56] end=3b
                passed: sync is "RD" (+16); count in 1..8 (+5); samples in 48..57 (+8); end is ";" (+8)
    0x0000000d  partial burst, 8 bytes, score 21
                sync=5244 count=4 samples=[52,53,?,?] end=?
                passed: sync is "RD" (+16); count in 1..8 (+5)
                untested: samples in 48..57; end is ";"
                bytes: 5244043435??????

    """
  expect_report(layouts, "RD\u{3}1.3;RD\u{2}78;RD\u{4}45", stdout, "--missing 4+1")
}

test "a record whose count is missing ends before its list, and frees the bytes after it"
    with scenarios {
  layouts = """
    record burst
      sync: marker "RD"
      count: u8 in 1..8
      sensor: u8 in 65..68
      samples: u8[count] in 48..57
      end: marker ";"
    """
  lines: List<Text> = [
    `{"kind":"record","offset":0,"size":4,"layout":"burst","partial":true,"score":22,`
      + `"fields":{"sync":"5244","count":null,"sensor":65,"samples":null,"end":null},`
      + `"reasons":[{"rule":"sync is \"RD\"","required":true,"verdict":"passed","points":16},`
      + `{"rule":"count in 1..8","required":true,"verdict":"untested","points":0},`
      + `{"rule":"sensor in 65..68","required":true,"verdict":"passed","points":6},`
      + `{"rule":"samples in 48..57","required":true,"verdict":"untested","points":0},`
      + `{"rule":"end is \";\"","required":true,"verdict":"untested","points":0}],`
      + `"rivals":0,"bytes":"5244??41"}`,
    `{"kind":"unexplained","offset":4,"size":3}`,
    `{"kind":"record","offset":7,"size":6,"layout":"burst","partial":false,"score":39,`
      + `"fields":{"sync":"5244","count":1,"sensor":66,"samples":[51],"end":"3b"},`
      + `"reasons":[{"rule":"sync is \"RD\"","required":true,"verdict":"passed","points":16},`
      + `{"rule":"count in 1..8","required":true,"verdict":"passed","points":5},`
      + `{"rule":"sensor in 65..68","required":true,"verdict":"passed","points":6},`
      + `{"rule":"samples in 48..57","required":true,"verdict":"passed","points":4},`
      + `{"rule":"end is \";\"","required":true,"verdict":"passed","points":8}],`
      + `"rivals":0,"bytes":"52440142333b"}`,
    `{"kind":"unexplained","offset":13,"size":6}`,
  ]

  expect_export(layouts, "RD\u{2}A12;RD\u{1}B3;RD\u{3}C4x", lines, "--missing 2+1")
}

test "a varying text counts toward what a partial record earns, but not what it needs"
    with scenarios {
  layouts = """
    record label
      kind: u8 in 0..15
      parts: u8
      name: text 8 / (parts - 48)
      tail: bytes 2
    """
  lines: List<Text> = [
    `{"kind":"record","offset":0,"size":8,"layout":"label","partial":true,"score":4,`
      + `"fields":{"kind":null,"parts":50,"name":"wxyz","tail":"2e2e"},`
      + `"reasons":[{"rule":"kind in 0..15","required":true,"verdict":"untested","points":0},`
      + `{"rule":"name is text","required":true,"verdict":"passed","points":4}],`
      + `"rivals":0,"bytes":"??327778797a2e2e"}`,
    `{"kind":"unexplained","offset":8,"size":4}`,
    `{"kind":"record","offset":12,"size":6,"layout":"label","partial":true,"score":6,`
      + `"fields":{"kind":1,"parts":52,"name":"ab","tail":null},`
      + `"reasons":[{"rule":"kind in 0..15","required":true,"verdict":"passed","points":4},`
      + `{"rule":"name is text","required":true,"verdict":"passed","points":2}],`
      + `"rivals":0,"bytes":"01346162????"}`,
  ]

  expect_export(layouts, "?2wxyz..\u{1}0..\u{1}4ab", lines, "--missing 0+1")
}

test "a varying list's range can't be a layout's only required rule" with scenarios {
  layouts = "record r\ncount: u8\nsamples: u8[count] in 48..57"
  expect_refused(layouts, 1, "r needs a required rule that isn't on a varying text or list")
}

const sensor_log = """
  record reading
    sync: marker "RD"
    sensor: u8 in 48..57
    flags: u8
    level: u16le
  """

test "a record that runs into an erased page is partial" with scenarios {
  stdout = """
    0x00000000  reading, 6 bytes, score 20
                sync=5244 sensor=49 flags=97 level=25442
                passed: sync is "RD" (+16); sensor in 48..57 (+4)
    0x00000006  partial reading, 6 bytes, score 20
                sync=5244 sensor=50 flags=100 level=?
                passed: sync is "RD" (+16); sensor in 48..57 (+4)
                bytes: 52443264????
    0x0000000c  missing, 4 bytes
    0x00000010  reading, 6 bytes, score 20
                sync=5244 sensor=51 flags=101 level=26470
                passed: sync is "RD" (+16); sensor in 48..57 (+4)

    """
  expect_report(
    sensor_log,
    "RD1abcRD2d\u{0}\u{0}\u{0}\u{0}\u{0}\u{0}RD3efg",
    stdout,
    "--erased 00:2",
  )
}

test "a run of the erased byte that fills no page is ordinary data" with scenarios {
  lines: List<Text> = [
    `{"kind":"record","offset":0,"size":6,"layout":"reading","partial":false,"score":20,`
      + `"fields":{"sync":"5244","sensor":49,"flags":0,"level":0},`
      + `"reasons":[{"rule":"sync is \"RD\"","required":true,"verdict":"passed","points":16},`
      + `{"rule":"sensor in 48..57","required":true,"verdict":"passed","points":4}],`
      + `"rivals":0,"bytes":"524431000000"}`,
    `{"kind":"unexplained","offset":6,"size":2}`,
    `{"kind":"record","offset":8,"size":6,"layout":"reading","partial":true,"score":20,`
      + `"fields":{"sync":"5244","sensor":50,"flags":97,"level":null},`
      + `"reasons":[{"rule":"sync is \"RD\"","required":true,"verdict":"passed","points":16},`
      + `{"rule":"sensor in 48..57","required":true,"verdict":"passed","points":4}],`
      + `"rivals":0,"bytes":"52443261????"}`,
    `{"kind":"missing","offset":14,"size":2}`,
    `{"kind":"unexplained","offset":16,"size":2}`,
  ]

  expect_export(
    sensor_log,
    "RD1\u{0}\u{0}\u{0}\u{0}xRD2a\u{0}\u{0}\u{0}\u{0}yz",
    lines,
    "--erased 00:4",
  )
}

test "erased pages join the declared bytes that they touch, but a short last piece doesn't"
    with scenarios {
  lines: List<Text> = [
    `{"kind":"record","offset":0,"size":6,"layout":"reading","partial":false,"score":20,`
      + `"fields":{"sync":"5244","sensor":49,"flags":97,"level":25442},`
      + `"reasons":[{"rule":"sync is \"RD\"","required":true,"verdict":"passed","points":16},`
      + `{"rule":"sensor in 48..57","required":true,"verdict":"passed","points":4}],`
      + `"rivals":0,"bytes":"524431616263"}`,
    `{"kind":"unexplained","offset":6,"size":1,"fill":"78"}`,
    `{"kind":"missing","offset":7,"size":9}`,
    `{"kind":"unexplained","offset":16,"size":3,"fill":"00"}`,
  ]

  expect_export(sensor_log, "RD1abcxy" + "\u{0}".repeat(11), lines, "--erased 00:4 --missing 7+1")
}

test "an erased page can take a burst's samples or its count" with scenarios {
  layouts = """
    record burst
      sync: marker "BU"
      count: u8 in 1..20
      samples: u8[count] in 0..63
      check: u8
      require check == xor8(samples)
    """
  stdout = """
    0x00000000  partial burst, 11 bytes, score 19
                sync=4255 count=7 samples=[49,?,?,?,?,50,51] check=48
                passed: sync is "BU" (+16); count in 1..20 (+3)
                untested: samples in 0..63; check == xor8(samples)
                bytes: 42550731????????323330
    0x0000000b  unexplained, 3 bytes: 78797a
    0x0000000e  partial burst, 3 bytes, score 16
                sync=4255 count=? samples=? check=?
                passed: sync is "BU" (+16)
                untested: count in 1..20; samples in 0..63; check == xor8(samples)
                bytes: 4255??
    0x00000011  missing, 3 bytes
    0x00000014  burst, 5 bytes, score 29
                sync=4255 count=1 samples=[53] check=53
                passed: sync is "BU" (+16); count in 1..20 (+3); samples in 0..63 (+2); check == xor8(samples) (+8)

    """
  bytes = "BU\u{7}1\u{0}\u{0}\u{0}\u{0}230xyzBU\u{0}\u{0}\u{0}\u{0}BU\u{1}55"
  expect_report(layouts, bytes, stdout, "--erased 00:4")
}

test "--complete-only leaves out a record that runs into an erased page" with scenarios {
  stdout = """
    0x00000000  reading, 6 bytes, score 20
                sync=5244 sensor=49 flags=97 level=25442
                passed: sync is "RD" (+16); sensor in 48..57 (+4)
    0x00000006  unexplained, 4 bytes: 52443264
    0x0000000a  missing, 6 bytes
    0x00000010  unexplained, 4 bytes: 5244332e
    0x00000014  missing, 2 bytes

    """
  expect_report(sensor_log, "RD1abcRD2d......RD3...", stdout, "--erased 2E:0x2 --complete-only")
}

test "a page of another byte isn't erased" with scenarios {
  stdout = """
    0x00000000  reading, 6 bytes, score 20
                sync=5244 sensor=49 flags=97 level=0
                passed: sync is "RD" (+16); sensor in 48..57 (+4)
    0x00000006  unexplained, 6 bytes, all 00

    """
  expect_report(sensor_log, "RD1a\u{0}\u{0}\u{0}\u{0}\u{0}\u{0}\u{0}\u{0}", stdout, "--erased ff:4")
}

test "--erased has to be a byte and a size from 1" with scenarios {
  value = each("ff:0", "512", "")
  expect salvage_sample("--erased={value}") == refusal(
    "--erased {value}: expected BYTE:SIZE, with two hex digits and a size from 1, such as ff:512"
  )
}

test "the last --erased counts" with scenarios {
  expect salvage_sample("--erased {each("00:1", "bad")} --erased ff:2")
    == salvage_sample("--missing 4+2")
}

test "a page that's larger than the capture finds nothing, however large" with scenarios {
  size = each("5", "0xffffffffffffffff", "0x10000000000000001", "18446744073709551617")
  expect_report(
    sample_layouts,
    "....",
    "0x00000000  unexplained, 4 bytes, all 2e\n",
    "--erased 2e:{size}",
  )
}

test "what a declared byte holds doesn't decide whether its page is erased" with scenarios {
  stdout = "0x00000000  unexplained, 4 bytes: 61622e2e\n0x00000004  missing, 4 bytes\n"
  expect_report(sample_layouts, each("ab......", "ab...x.."), stdout, "--erased 2e:4 --missing 5+1")
}

const noted_log = """
  record reading
    sync: marker "RD"
    value: u16le in 0..1000
    check: u8
    require check == xor8(sync..value)
  record note
    sync: marker "NOTE"
    id: bytes 8
    message: text 40
    check: u8
    require check == xor8(sync..message)
  """

fn padded(bytes: [u8], size: Size, filler: u8 = 0) -> List<u8> {
  var whole = copy bytes
  whole.grow_to(size, filler)
  whole
}

test "zeros after a reading don't make a note that displaces it" with scenarios {
  lines: List<Text> = [
    `{"kind":"record","offset":0,"size":5,"layout":"reading","partial":false,"score":30,`
      + `"fields":{"sync":"5244","value":263,"check":16},`
      + `"reasons":[{"rule":"sync is \"RD\"","required":true,"verdict":"passed","points":16},`
      + `{"rule":"value in 0..1000","required":true,"verdict":"passed","points":6},`
      + `{"rule":"check == xor8(sync..value)","required":true,"verdict":"passed","points":8}],`
      + `"rivals":0,"bytes":"5244070110"}`,
    `{"kind":"unexplained","offset":5,"size":59,"fill":"00"}`,
  ]

  expect_export(noted_log, padded("RD\u{7}\u{1}\u{10}", 64), lines)
}

test "nor do they after an erased page, and a real note earns its message's length" with scenarios {
  lines: List<Text> = [
    `{"kind":"record","offset":0,"size":53,"layout":"note","partial":false,"score":49,`
      + `"fields":{"sync":"4e4f5445","id":"3132333435363738","message":"door open","check":58},`
      + `"reasons":[{"rule":"sync is \"NOTE\"","required":true,"verdict":"passed","points":32},`
      + `{"rule":"message is text","required":true,"verdict":"passed","points":9},`
      + `{"rule":"check == xor8(sync..message)","required":true,"verdict":"passed","points":8}],`
      + `"rivals":6,"best_rival_score":21,`
      + `"bytes":"4e4f54453132333435363738646f6f72206f70656e00000000000000000000000000000`
      + `0000000000000000000000000000000003a"}`,
    `{"kind":"unexplained","offset":53,"size":11,"fill":"00"}`,
    `{"kind":"missing","offset":64,"size":64}`,
    `{"kind":"record","offset":128,"size":5,"layout":"reading","partial":false,"score":30,`
      + `"fields":{"sync":"5244","value":263,"check":16},`
      + `"reasons":[{"rule":"sync is \"RD\"","required":true,"verdict":"passed","points":16},`
      + `{"rule":"value in 0..1000","required":true,"verdict":"passed","points":6},`
      + `{"rule":"check == xor8(sync..value)","required":true,"verdict":"passed","points":8}],`
      + `"rivals":0,"bytes":"5244070110"}`,
    `{"kind":"unexplained","offset":133,"size":59,"fill":"00"}`,
  ]

  note = padded(padded("NOTE12345678door open", 52) + [u8(':')], 64)
  bytes = padded(note, 128, 0x7f) + padded("RD\u{7}\u{1}\u{10}", 64)
  expect_export(noted_log, bytes, lines, "--erased 7f:64")
}

test "a text earns the bytes before its padding, and at least 1 unless it has no size"
    with scenarios {
  layouts = """
    record label
      sync: marker "L"
      site: text 6
      unit: text 4 score 9
      length: u8 in 0..15
      body: text length
    """
  lines: List<Text> = [
    `{"kind":"record","offset":0,"size":17,"layout":"label","partial":false,"score":28,`
      + `"fields":{"sync":"4c","site":"Ridge","unit":"C","length":5,"body":"ab"},`
      + `"reasons":[{"rule":"sync is \"L\"","required":true,"verdict":"passed","points":8},`
      + `{"rule":"site is text","required":true,"verdict":"passed","points":5},`
      + `{"rule":"unit is text","required":true,"verdict":"passed","points":9},`
      + `{"rule":"length in 0..15","required":true,"verdict":"passed","points":4},`
      + `{"rule":"body is text","required":true,"verdict":"passed","points":2}],`
      + `"rivals":0,"bytes":"4c52696467650043000000056162000000"}`,
    `{"kind":"record","offset":17,"size":15,"layout":"label","partial":false,"score":23,`
      + `"fields":{"sync":"4c","site":"","unit":"","length":3,"body":""},`
      + `"reasons":[{"rule":"sync is \"L\"","required":true,"verdict":"passed","points":8},`
      + `{"rule":"site is text","required":true,"verdict":"passed","points":1},`
      + `{"rule":"unit is text","required":true,"verdict":"passed","points":9},`
      + `{"rule":"length in 0..15","required":true,"verdict":"passed","points":4},`
      + `{"rule":"body is text","required":true,"verdict":"passed","points":1}],`
      + `"rivals":0,"bytes":"4c0000000000000000000003000000"}`,
    `{"kind":"record","offset":32,"size":12,"layout":"label","partial":false,"score":27,`
      + `"fields":{"sync":"4c","site":"Summit","unit":"degC","length":0,"body":""},`
      + `"reasons":[{"rule":"sync is \"L\"","required":true,"verdict":"passed","points":8},`
      + `{"rule":"site is text","required":true,"verdict":"passed","points":6},`
      + `{"rule":"unit is text","required":true,"verdict":"passed","points":9},`
      + `{"rule":"length in 0..15","required":true,"verdict":"passed","points":4},`
      + `{"rule":"body is text","required":true,"verdict":"passed","points":0}],`
      + `"rivals":0,"bytes":"4c53756d6d69746465674300"}`,
  ]

  bytes = concat([
    concat([padded("LRidge", 7), padded("C", 4), padded("\u{5}ab", 6)]),
    concat([padded("L", 11), padded("\u{3}", 4)]),
    padded("LSummitdegC", 12),
  ])

  expect_export(layouts, bytes, lines)
}

test "what a partial record needs counts a fixed text at its full size" with scenarios {
  layouts = """
    record note
      sync: marker "N"
      kind: u8
      message: text 12
    """
  lines: List<Text> = [
    `{"kind":"record","offset":0,"size":14,"layout":"note","partial":true,"score":10,`
      + `"fields":{"sync":null,"kind":1,"message":"door shuts"},`
      + `"reasons":[{"rule":"sync is \"N\"","required":true,"verdict":"untested","points":0},`
      + `{"rule":"message is text","required":true,"verdict":"passed","points":10}],`
      + `"rivals":0,"bytes":"??01646f6f722073687574730000"}`,
    `{"kind":"missing","offset":14,"size":1}`,
    `{"kind":"unexplained","offset":15,"size":13}`,
  ]

  bytes = padded("?\u{1}door shuts", 14) + padded("?\u{1}door open", 14)
  expect_export(layouts, bytes, lines, "--missing 0+1 --missing 14+1")
}

test "a comma that looks like part of a number is refused" with scenarios {
  (rule, line, written) = each(
    ("value: u16le in 1,000..2,000", 3, "1,000"),
    ("value: u16le\nprefer value in 0..4,095 score 5", 4, "4,095"),
  )

  message = "{written} could be one number or two: drop the comma, or put a space after it"
  expect_refused("record reading\nsync: marker \"RD\"\n{rule}", line, message)
}

test "other commas are legal, in ranges, markers and comments" with scenarios {
  layouts = """
    record reading
      sync: marker "1,000"
      kind: u8 in 1,2,30    # up to 1,000 a day
      value: u16le in 100, 300,1024
    """
  lines: List<Text> = [
    `{"kind":"record","offset":0,"size":8,"layout":"reading","partial":false,"score":60,`
      + `"fields":{"sync":"312c303030","kind":30,"value":1024},`
      + `"reasons":[{"rule":"sync is \"1,000\"","required":true,"verdict":"passed","points":40},`
      + `{"rule":"kind in 1,2,30","required":true,"verdict":"passed","points":6},`
      + `{"rule":"value in 100, 300,1024","required":true,"verdict":"passed","points":14}],`
      + `"rivals":0,"bytes":"312c3030301e0004"}`,
    `{"kind":"record","offset":8,"size":8,"layout":"reading","partial":false,"score":60,`
      + `"fields":{"sync":"312c303030","kind":2,"value":300},`
      + `"reasons":[{"rule":"sync is \"1,000\"","required":true,"verdict":"passed","points":40},`
      + `{"rule":"kind in 1,2,30","required":true,"verdict":"passed","points":6},`
      + `{"rule":"value in 100, 300,1024","required":true,"verdict":"passed","points":14}],`
      + `"rivals":0,"bytes":"312c303030022c01"}`,
  ]

  expect_export(layouts, "1,000\u{1e}\0\u{4}1,000\u{2},\u{1}", lines)
}

test "layouts that share a marker keep their partial records and rivals beside an erased page"
    with scenarios {
  layouts = """
    record wind
      sync: marker "PG"
      kind: u8 in 1
      samples: u8[5] in 48..57
    record rain
      sync: marker "PG"
      kind: u8 in 2
      samples: u8[5] in 48..57
    """
  lines: List<Text> = [
    `{"kind":"record","offset":0,"size":8,"layout":"wind","partial":false,"score":44,`
      + `"fields":{"sync":"5047","kind":1,"samples":[49,50,51,52,53]},`
      + `"reasons":[{"rule":"sync is \"PG\"","required":true,"verdict":"passed","points":16},`
      + `{"rule":"kind in 1","required":true,"verdict":"passed","points":8},`
      + `{"rule":"samples in 48..57","required":true,"verdict":"passed","points":20}],`
      + `"rivals":0,"bytes":"5047013132333435"}`,
    `{"kind":"unexplained","offset":8,"size":5,"fill":"2e"}`,
    `{"kind":"record","offset":13,"size":8,"layout":"rain","partial":true,"score":24,`
      + `"fields":{"sync":"5047","kind":2,"samples":[null,null,null,null,null]},`
      + `"reasons":[{"rule":"sync is \"PG\"","required":true,"verdict":"passed","points":16},`
      + `{"rule":"kind in 2","required":true,"verdict":"passed","points":8},`
      + `{"rule":"samples in 48..57","required":true,"verdict":"untested","points":0}],`
      + `"rivals":0,"bytes":"504702??????????"}`,
    `{"kind":"record","offset":21,"size":8,"layout":"wind","partial":true,"score":20,`
      + `"fields":{"sync":null,"kind":null,"samples":[54,55,56,57,48]},`
      + `"reasons":[{"rule":"sync is \"PG\"","required":true,"verdict":"untested","points":0},`
      + `{"rule":"kind in 1","required":true,"verdict":"untested","points":0},`
      + `{"rule":"samples in 48..57","required":true,"verdict":"passed","points":20}],`
      + `"rivals":1,"best_rival_score":20,"bytes":"??????3637383930"}`,
    `{"kind":"unexplained","offset":29,"size":3,"fill":"2e"}`,
    `{"kind":"record","offset":32,"size":8,"layout":"rain","partial":false,"score":44,`
      + `"fields":{"sync":"5047","kind":2,"samples":[53,52,51,50,49]},`
      + `"reasons":[{"rule":"sync is \"PG\"","required":true,"verdict":"passed","points":16},`
      + `{"rule":"kind in 2","required":true,"verdict":"passed","points":8},`
      + `{"rule":"samples in 48..57","required":true,"verdict":"passed","points":20}],`
      + `"rivals":0,"bytes":"5047023534333231"}`,
  ]

  bytes = padded("PG\u{1}12345.....PG\u{2}", 24, 0x7f) + padded("67890...PG\u{2}54321", 16)
  expect_export(layouts, bytes, lines, "--erased 7f:8")
}

test "a report from standard input has every kind of line" with scenarios {
  layouts = """
    record reading
      sync: marker "RD"
      level: u16le in 0..999
      site: text 2
      prefer level in 0..255
      partial needs 6
    record beat
      sync: marker "N"
    """
  stdout = """
    -0x0000002  partial reading, 6 bytes, score 16
                sync=? level=7 site="S1"
                passed: level in 0..999 (+6); site is text (+2); prefer level in 0..255 (+8)
                untested: sync is "RD"
                bytes: ????07005331
    0x00000004  unexplained, 17 bytes: 30313233343536373839616263646566...
    0x00000015  reading, 6 bytes, score 23
                sync=5244 level=300 site="N"
                passed: sync is "RD" (+16); level in 0..999 (+6); site is text (+1)
                failed: prefer level in 0..255
                chosen over 1 candidate, scoring up to 8

    """
  expect_report(layouts, "\u{7}\0S10123456789abcdefgRD,\u{1}N\0", stdout)
}

test "a quotient below zero is rounded down, and not toward zero" with scenarios {
  layouts = """
    record step
      sync: marker "ST"
      before: u8
      after: u8
      fall: u8
      require (after - before) / 2 == -fall
    """
  lines: List<Text> = [
    `{"kind":"record","offset":0,"size":5,"layout":"step","partial":false,"score":24,`
      + `"fields":{"sync":"5354","before":9,"after":2,"fall":4},`
      + `"reasons":[{"rule":"sync is \"ST\"","required":true,"verdict":"passed","points":16},`
      + `{"rule":"(after - before) / 2 == -fall","required":true,"verdict":"passed","points":8}],`
      + `"rivals":0,"bytes":"5354090204"}`,
    `{"kind":"unexplained","offset":5,"size":5}`,
  ]

  expect_export(layouts, [u8('S'), 'T', 9, 2, 4, 'S', 'T', 9, 2, 3], lines)
}

test "an f32 can fail an equation that it passes with a tolerance" with scenarios {
  layouts = """
    record sample
      sync: marker "ADC"
      raw: u16le
      v: f32le
      require abs(v - raw / 4096.0) < 0.000001
      prefer v == raw / 4096.0
    """
  lines: List<Text> = [
    `{"kind":"record","offset":0,"size":9,"layout":"sample","partial":false,"score":41,`
      + `"fields":{"sync":"414443","raw":2048,"v":0.5},`
      + `"reasons":[{"rule":"sync is \"ADC\"","required":true,"verdict":"passed","points":24},`
      + `{"rule":"abs(v - raw / 4096.0) < 0.000001","required":true,"verdict":"passed","points":1},`
      + `{"rule":"v == raw / 4096.0","required":false,"verdict":"passed","points":16}],`
      + `"rivals":0,"bytes":"41444300080000003f"}`,
    `{"kind":"record","offset":9,"size":9,"layout":"sample","partial":false,"score":25,`
      + `"fields":{"sync":"414443","raw":2049,"v":0.50024414},`
      + `"reasons":[{"rule":"sync is \"ADC\"","required":true,"verdict":"passed","points":24},`
      + `{"rule":"abs(v - raw / 4096.0) < 0.000001","required":true,"verdict":"passed","points":1},`
      + `{"rule":"v == raw / 4096.0","required":false,"verdict":"failed","points":0}],`
      + `"rivals":0,"bytes":"41444301080010003f"}`,
  ]

  expect_export(layouts, "ADC\0\u{8}\0\0\0?ADC\u{1}\u{8}\0\u{10}\0?", lines)
}

test "records inside a payload can outscore the intact record that holds them" with scenarios {
  layouts = """
    record outer
      sync: marker "OU"
      n: u8 in 1..200
      body: bytes n
      check: u8
      require check == xor8(sync..body)
    record inner
      sync: marker "RD"
      value: u16le
    """
  lines: List<Text> = [
    `{"kind":"unexplained","offset":0,"size":3}`,
    `{"kind":"record","offset":3,"size":4,"layout":"inner","partial":false,"score":16,`
      + `"fields":{"sync":"5244","value":12849},`
      + `"reasons":[{"rule":"sync is \"RD\"","required":true,"verdict":"passed","points":16}],`
      + `"rivals":1,"best_rival_score":25,"bytes":"52443132"}`,
    `{"kind":"record","offset":7,"size":4,"layout":"inner","partial":false,"score":16,`
      + `"fields":{"sync":"5244","value":13363},`
      + `"reasons":[{"rule":"sync is \"RD\"","required":true,"verdict":"passed","points":16}],`
      + `"rivals":1,"best_rival_score":25,"bytes":"52443334"}`,
    `{"kind":"record","offset":11,"size":4,"layout":"inner","partial":false,"score":16,`
      + `"fields":{"sync":"5244","value":13877},`
      + `"reasons":[{"rule":"sync is \"RD\"","required":true,"verdict":"passed","points":16}],`
      + `"rivals":1,"best_rival_score":25,"bytes":"52443536"}`,
    `{"kind":"unexplained","offset":15,"size":1,"fill":"07"}`,
  ]

  expect_export(layouts, "OU\u{c}RD12RD34RD56\u{7}", lines)
}

test "the tail of a burst whose marker is missing can pass for a partial burst" with scenarios {
  layouts = """
    record burst
      sync: marker "BU"
      count: u8 in 1..200
      samples: i16le[count] in -400..850
      check: u8
      require check == xor8(sync..samples)
    """
  lines: List<Text> = [
    `{"kind":"missing","offset":0,"size":2}`,
    `{"kind":"record","offset":2,"size":10,"layout":"burst","partial":true,"score":16,`
      + `"fields":{"sync":null,"count":3,"samples":[801,802,803],"check":36},`
      + `"reasons":[{"rule":"sync is \"BU\"","required":true,"verdict":"untested","points":0},`
      + `{"rule":"count in 1..200","required":true,"verdict":"passed","points":1},`
      + `{"rule":"samples in -400..850","required":true,"verdict":"passed","points":15},`
      + `{"rule":"check == xor8(sync..samples)","required":true,"verdict":"untested","points":0}],`
      + `"rivals":0,"bytes":"????0321032203230324"}`,
    `{"kind":"unexplained","offset":12,"size":8}`,
  ]

  expect_export(layouts, concat(["BU\u{8}", counting(800, 8), "\u{1f}"]), lines, "--missing 0+4")
}

// The numbers from `first` up, each as a u16le.
fn counting(first: Int, count: Size) -> List<u8> {
  List.filled_by(count, index => u16(first + index)).flat_map(number => copy number.le_bytes()[..])
}

test "a long text or list that's cut is untested, unless what's left rules it out" with scenarios {
  layouts = """
    record page
      sync: marker "PG"
      note: text 64
      levels: u16le[32] in 256..511
    """
  later_levels = List.filled_by(28, index => "{261 + index}").join(",")
  lines: List<Text> = [
    `{"kind":"record","offset":0,"size":130,"layout":"page","partial":true,"score":25,`
      + `"fields":{"sync":"5047","note":"door open","levels":[257,258,null,null,`
      + later_levels
      + `]},"reasons":[{"rule":"sync is \"PG\"","required":true,"verdict":"passed","points":16},`
      + `{"rule":"note is text","required":true,"verdict":"passed","points":9},`
      + `{"rule":"levels in 256..511","required":true,"verdict":"untested","points":0}],`
      + `"rivals":0,"bytes":"5047646f6f72206f70656e`
      + "{"00".repeat(55)}01010201??????01{codec.hex(counting(261, 28))}\"}",
    `{"kind":"record","offset":130,"size":130,"layout":"page","partial":true,"score":272,`
      + `"fields":{"sync":"5047","note":null,"levels":[257,258,259,260,`
      + later_levels
      + `]},"reasons":[{"rule":"sync is \"PG\"","required":true,"verdict":"passed","points":16},`
      + `{"rule":"note is text","required":true,"verdict":"untested","points":0},`
      + `{"rule":"levels in 256..511","required":true,"verdict":"passed","points":256}],`
      + `"rivals":0,"bytes":"5047646f6f????73687574`
      + "{"00".repeat(55)}{codec.hex(counting(257, 32))}\"}",
    `{"kind":"unexplained","offset":260,"size":3}`,
    `{"kind":"missing","offset":263,"size":1}`,
    `{"kind":"unexplained","offset":264,"size":126}`,
  ]

  notes: List<Text> = ["door open", "door shut", "ab\0\0x"]
  bytes = notes.flat_map(note => padded("PG{note}", 66) + counting(257, 32))
  expect_export(layouts, bytes, lines, "--missing 70+3 --missing 135+2 --missing 263+1")
}

test "an `or` can pass without a cut number, which can still fail its range" with scenarios {
  layouts = """
    record reading
      sync: marker "RD"
      kind: u8
      time: u32be in 0x31000000..0x31ffffff
      require kind != 2 or time % 2 == 0
    """
  lines: List<Text> = [
    `{"kind":"record","offset":0,"size":7,"layout":"reading","partial":true,"score":17,`
      + `"fields":{"sync":"5244","kind":1,"time":null},`
      + `"reasons":[{"rule":"sync is \"RD\"","required":true,"verdict":"passed","points":16},`
      + `{"rule":"time in 0x31000000..0x31ffffff","required":true,"verdict":"untested","points":0},`
      + `{"rule":"kind != 2 or time % 2 == 0","required":true,"verdict":"passed","points":1}],`
      + `"rivals":0,"bytes":"524401316162??"}`,
    `{"kind":"record","offset":7,"size":7,"layout":"reading","partial":true,"score":16,`
      + `"fields":{"sync":"5244","kind":2,"time":null},`
      + `"reasons":[{"rule":"sync is \"RD\"","required":true,"verdict":"passed","points":16},`
      + `{"rule":"time in 0x31000000..0x31ffffff","required":true,"verdict":"untested","points":0},`
      + `{"rule":"kind != 2 or time % 2 == 0","required":true,"verdict":"untested","points":0}],`
      + `"rivals":0,"bytes":"524402316162??"}`,
    `{"kind":"unexplained","offset":14,"size":6}`,
    `{"kind":"missing","offset":20,"size":1}`,
  ]

  options = "--missing 6+1 --missing 13+1 --missing 20+1"
  expect_export(layouts, "RD\u{1}1abcRD\u{2}1abcRD\u{1}2abc", lines, options)
}

test "a missing range that begins in the capture can't end past it" with scenarios {
  expect salvage("record reading\nsync: marker \"RD\"\nvalue: u16le", "RD12", "--missing 2+3")
    == refusal("--missing 2+3: the capture ends at 4")
}
