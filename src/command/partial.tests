// Records that lack some bytes.
import codec
import server/scenarios
import ../main { counting, expect_export, padded, salvage, salvage_sample }

test "bytes that are declared missing aren't used, even if they look right" with scenarios {
  report = salvage_sample("--missing 0x11+1 --missing 5+1").stdout
  expect report.contains("0x00000005  missing, 1 byte\n0x00000006  unexplained, 1 byte: ff\n")
  expect report.contains("0x0000000f  partial reading, 6 bytes, score 18\n")
  expect report.contains(`temp=? site="S2"`) and report.contains("bytes: a55a??015332")
}

test "--complete-only leaves what was cut short unexplained" with scenarios {
  result = salvage_sample("--complete-only")
  expect not result.stdout.contains("partial")
  expect result.stdout.ends_with("0x00000015  unexplained, 3 bytes: a55a07\n")
}

test "a record isn't recovered if what's left of a number is out of range" with scenarios {
  layouts = """
    record reading
      sync: marker a5 5a
      time: u32be in 1700000000..1900000000

    record beat
      sync: marker 5a
      count: u16be in 0..999
    """

  // No legal time begins 00 01 00, and the beat that it overlaps is whole.
  report = salvage(layouts, [0xa5, 0x5a, 0, 1, 0]).stdout
  expect not report.contains("reading") and report.contains("0x00000001  beat, 3 bytes")
}

test "an `or` can pass without a cut number, which can still fail its range" with scenarios {
  layouts = """
    record reading
      sync: marker "RD"
      kind: u8
      time: u32be in 0x31000000..0x31ffffff
      require kind != 2 or time % 2 == 0
    """
  lines: List<Text> = [
    `{"kind":"record","offset":0,"size":7,"layout":"reading","partial":true,"score":17,`
      + `"fields":{"sync":"5244","kind":1,"time":null},`
      + `"reasons":[{"rule":"sync is \"RD\"","required":true,"verdict":"passed","points":16},`
      + `{"rule":"time in 0x31000000..0x31ffffff","required":true,"verdict":"untested","points":0},`
      + `{"rule":"kind != 2 or time % 2 == 0","required":true,"verdict":"passed","points":1}],`
      + `"rivals":0,"bytes":"524401316162??"}`,
    `{"kind":"record","offset":7,"size":7,"layout":"reading","partial":true,"score":16,`
      + `"fields":{"sync":"5244","kind":2,"time":null},`
      + `"reasons":[{"rule":"sync is \"RD\"","required":true,"verdict":"passed","points":16},`
      + `{"rule":"time in 0x31000000..0x31ffffff","required":true,"verdict":"untested","points":0},`
      + `{"rule":"kind != 2 or time % 2 == 0","required":true,"verdict":"untested","points":0}],`
      + `"rivals":0,"bytes":"524402316162??"}`,
    `{"kind":"unexplained","offset":14,"size":6}`,
    `{"kind":"missing","offset":20,"size":1}`,
  ]

  options = "--missing 6+1 --missing 13+1 --missing 20+1"
  expect_export(layouts, "RD\u{1}1abcRD\u{2}1abcRD\u{1}2abc", lines, options)
}

test "a long text or list that's cut is untested, unless what's left rules it out" with scenarios {
  layouts = """
    record page
      sync: marker "PG"
      note: text 64
      levels: u16le[32] in 256..511
    """
  later_levels = List.filled_by(28, index => "{261 + index}").join(",")
  lines: List<Text> = [
    `{"kind":"record","offset":0,"size":130,"layout":"page","partial":true,"score":25,`
      + `"fields":{"sync":"5047","note":"door open","levels":[257,258,null,null,`
      + later_levels
      + `]},"reasons":[{"rule":"sync is \"PG\"","required":true,"verdict":"passed","points":16},`
      + `{"rule":"note is text","required":true,"verdict":"passed","points":9},`
      + `{"rule":"levels in 256..511","required":true,"verdict":"untested","points":0}],`
      + `"rivals":0,"bytes":"5047646f6f72206f70656e`
      + "{"00".repeat(55)}01010201??????01{codec.hex(counting(261, 28))}\"}",
    `{"kind":"record","offset":130,"size":130,"layout":"page","partial":true,"score":272,`
      + `"fields":{"sync":"5047","note":null,"levels":[257,258,259,260,`
      + later_levels
      + `]},"reasons":[{"rule":"sync is \"PG\"","required":true,"verdict":"passed","points":16},`
      + `{"rule":"note is text","required":true,"verdict":"untested","points":0},`
      + `{"rule":"levels in 256..511","required":true,"verdict":"passed","points":256}],`
      + `"rivals":0,"bytes":"5047646f6f????73687574`
      + "{"00".repeat(55)}{codec.hex(counting(257, 32))}\"}",
    `{"kind":"unexplained","offset":260,"size":3}`,
    `{"kind":"missing","offset":263,"size":1}`,
    `{"kind":"unexplained","offset":264,"size":126}`,
  ]

  notes: List<Text> = ["door open", "door shut", "ab\0\0x"]
  bytes = notes.flat_map(note => padded("PG{note}", 66) + counting(257, 32))
  expect_export(layouts, bytes, lines, "--missing 70+3 --missing 135+2 --missing 263+1")
}

test "a varying text counts toward what a partial record earns, but not what it needs"
    with scenarios {
  layouts = """
    record label
      kind: u8 in 0..15
      parts: u8
      name: text 8 / (parts - 48)
      tail: bytes 2
    """
  lines: List<Text> = [
    `{"kind":"record","offset":0,"size":8,"layout":"label","partial":true,"score":4,`
      + `"fields":{"kind":null,"parts":50,"name":"wxyz","tail":"2e2e"},`
      + `"reasons":[{"rule":"kind in 0..15","required":true,"verdict":"untested","points":0},`
      + `{"rule":"name is text","required":true,"verdict":"passed","points":4}],`
      + `"rivals":0,"bytes":"??327778797a2e2e"}`,
    `{"kind":"unexplained","offset":8,"size":4}`,
    `{"kind":"record","offset":12,"size":6,"layout":"label","partial":true,"score":6,`
      + `"fields":{"kind":1,"parts":52,"name":"ab","tail":null},`
      + `"reasons":[{"rule":"kind in 0..15","required":true,"verdict":"passed","points":4},`
      + `{"rule":"name is text","required":true,"verdict":"passed","points":2}],`
      + `"rivals":0,"bytes":"01346162????"}`,
  ]

  expect_export(layouts, "?2wxyz..\u{1}0..\u{1}4ab", lines, "--missing 0+1")
}

test "what a partial record needs counts a fixed text at its full size" with scenarios {
  layouts = """
    record note
      sync: marker "N"
      kind: u8
      message: text 12
    """
  lines: List<Text> = [
    `{"kind":"record","offset":0,"size":14,"layout":"note","partial":true,"score":10,`
      + `"fields":{"sync":null,"kind":1,"message":"door shuts"},`
      + `"reasons":[{"rule":"sync is \"N\"","required":true,"verdict":"untested","points":0},`
      + `{"rule":"message is text","required":true,"verdict":"passed","points":10}],`
      + `"rivals":0,"bytes":"??01646f6f722073687574730000"}`,
    `{"kind":"missing","offset":14,"size":1}`,
    `{"kind":"unexplained","offset":15,"size":13}`,
  ]

  bytes = padded("?\u{1}door shuts", 14) + padded("?\u{1}door open", 14)
  expect_export(layouts, bytes, lines, "--missing 0+1 --missing 14+1")
}
