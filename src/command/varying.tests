// Records that give their own length, whole or cut.
import server/scenarios
import ../main { counting, expect_export, expect_report }

test "a record can have several varying fields, with others between and after them" with scenarios {
  layouts = """
    record frame
      sync: marker "FR"
      length: u8
      name: bytes length - 2
      rows: u16le
      cells: u16be[2 * rows] in 0..16383
      pair: i8[2]
      prefer cells in 1..300 score 7
      prefer pair in 48..57
    """
  lines: List<Text> = [
    `{"kind":"unexplained","offset":0,"size":3}`,
    `{"kind":"record","offset":3,"size":12,"layout":"frame","partial":false,"score":35,`
      + `"fields":{"sync":"4652","length":3,"name":"78","rows":1,"cells":[5,258],"pair":[49,50]},`
      + `"reasons":[{"rule":"sync is \"FR\"","required":true,"verdict":"passed","points":16},`
      + `{"rule":"cells in 0..16383","required":true,"verdict":"passed","points":4},`
      + `{"rule":"cells in 1..300","required":false,"verdict":"passed","points":7},`
      + `{"rule":"pair in 48..57","required":false,"verdict":"passed","points":8}],`
      + `"rivals":0,"bytes":"465203780100000501023132"}`,
    `{"kind":"record","offset":15,"size":7,"layout":"frame","partial":false,"score":23,`
      + `"fields":{"sync":"4652","length":2,"name":"","rows":0,"cells":[],"pair":[97,98]},`
      + `"reasons":[{"rule":"sync is \"FR\"","required":true,"verdict":"passed","points":16},`
      + `{"rule":"cells in 0..16383","required":true,"verdict":"passed","points":0},`
      + `{"rule":"cells in 1..300","required":false,"verdict":"passed","points":7},`
      + `{"rule":"pair in 48..57","required":false,"verdict":"failed","points":0}],`
      + `"rivals":0,"bytes":"46520200006162"}`,
    `{"kind":"unexplained","offset":22,"size":5}`,
  ]

  expect_export(
    layouts,
    "FR\u{1}FR\u{3}x\u{1}\u{0}\u{0}\u{5}\u{1}\u{2}12FR\u{2}\u{0}\u{0}abFR\u{2}\u{0}@",
    lines,
  )
}

test "a partial record whose sizes are known keeps its whole size" with scenarios {
  layouts = """
    record burst
      sync: marker "RD"
      count: u8 in 1..8
      samples: u8[count] in 48..57
      end: marker ";"
    """
  stdout = """
    0x00000000  partial burst, 7 bytes, score 29
                sync=5244 count=3 samples=[49,?,51] end=3b
                passed: sync is "RD" (+16); count in 1..8 (+5); end is ";" (+8)
                untested: samples in 48..57
                bytes: 52440331??333b
    0x00000007  burst, 6 bytes, score 37
                sync=5244 count=2 samples=[55,56] end=3b
                passed: sync is "RD" (+16); count in 1..8 (+5); samples in 48..57 (+8); end is ";" (+8)
    0x0000000d  partial burst, 8 bytes, score 21
                sync=5244 count=4 samples=[52,53,?,?] end=?
                passed: sync is "RD" (+16); count in 1..8 (+5)
                untested: samples in 48..57; end is ";"
                bytes: 5244043435??????

    """
  expect_report(layouts, "RD\u{3}1.3;RD\u{2}78;RD\u{4}45", stdout, "--missing 4+1")
}

test "a record whose count is missing ends before its list, and frees the bytes after it"
    with scenarios {
  layouts = """
    record burst
      sync: marker "RD"
      count: u8 in 1..8
      sensor: u8 in 65..68
      samples: u8[count] in 48..57
      end: marker ";"
    """
  lines: List<Text> = [
    `{"kind":"record","offset":0,"size":4,"layout":"burst","partial":true,"score":22,`
      + `"fields":{"sync":"5244","count":null,"sensor":65,"samples":null,"end":null},`
      + `"reasons":[{"rule":"sync is \"RD\"","required":true,"verdict":"passed","points":16},`
      + `{"rule":"count in 1..8","required":true,"verdict":"untested","points":0},`
      + `{"rule":"sensor in 65..68","required":true,"verdict":"passed","points":6},`
      + `{"rule":"samples in 48..57","required":true,"verdict":"untested","points":0},`
      + `{"rule":"end is \";\"","required":true,"verdict":"untested","points":0}],`
      + `"rivals":0,"bytes":"5244??41"}`,
    `{"kind":"unexplained","offset":4,"size":3}`,
    `{"kind":"record","offset":7,"size":6,"layout":"burst","partial":false,"score":39,`
      + `"fields":{"sync":"5244","count":1,"sensor":66,"samples":[51],"end":"3b"},`
      + `"reasons":[{"rule":"sync is \"RD\"","required":true,"verdict":"passed","points":16},`
      + `{"rule":"count in 1..8","required":true,"verdict":"passed","points":5},`
      + `{"rule":"sensor in 65..68","required":true,"verdict":"passed","points":6},`
      + `{"rule":"samples in 48..57","required":true,"verdict":"passed","points":4},`
      + `{"rule":"end is \";\"","required":true,"verdict":"passed","points":8}],`
      + `"rivals":0,"bytes":"52440142333b"}`,
    `{"kind":"unexplained","offset":13,"size":6}`,
  ]

  expect_export(layouts, "RD\u{2}A12;RD\u{1}B3;RD\u{3}C4x", lines, "--missing 2+1")
}

test "the tail of a burst whose marker is missing can pass for a partial burst" with scenarios {
  layouts = """
    record burst
      sync: marker "BU"
      count: u8 in 1..200
      samples: i16le[count] in -400..850
      check: u8
      require check == xor8(sync..samples)
    """
  lines: List<Text> = [
    `{"kind":"missing","offset":0,"size":2}`,
    `{"kind":"record","offset":2,"size":10,"layout":"burst","partial":true,"score":16,`
      + `"fields":{"sync":null,"count":3,"samples":[801,802,803],"check":36},`
      + `"reasons":[{"rule":"sync is \"BU\"","required":true,"verdict":"untested","points":0},`
      + `{"rule":"count in 1..200","required":true,"verdict":"passed","points":1},`
      + `{"rule":"samples in -400..850","required":true,"verdict":"passed","points":15},`
      + `{"rule":"check == xor8(sync..samples)","required":true,"verdict":"untested","points":0}],`
      + `"rivals":0,"bytes":"????0321032203230324"}`,
    `{"kind":"unexplained","offset":12,"size":8}`,
  ]

  expect_export(layouts, concat(["BU\u{8}", counting(800, 8), "\u{1f}"]), lines, "--missing 0+4")
}
