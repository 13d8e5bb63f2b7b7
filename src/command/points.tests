// What each kind of rule earns.
import server/scenarios
import ../main { expect_export, padded }

test "a mask, a remainder or a shift limits an equation's points" with scenarios {
  layouts = """
    record status
      tag:   marker "ST"
      flags: u16le
      time:  u32le
      require flags & 0x8081 == 0
      require 2 == (3 & flags >> 4)
      require time % 60 == 0
      require flags >> 13 == 1
      prefer flags & 0 == 0
      prefer sum8(tag) & 0xffff == 167
      prefer flags & 2 == 2 score 9
    """
  lines: List<Text> = [
    `{"kind":"record","offset":0,"size":8,"layout":"status","partial":false,"score":47,`
      + `"fields":{"tag":"5354","flags":12322,"time":60},`
      + `"reasons":[{"rule":"tag is \"ST\"","required":true,"verdict":"passed","points":16},`
      + `{"rule":"flags & 0x8081 == 0","required":true,"verdict":"passed","points":3},`
      + `{"rule":"2 == (3 & flags >> 4)","required":true,"verdict":"passed","points":2},`
      + `{"rule":"time % 60 == 0","required":true,"verdict":"passed","points":5},`
      + `{"rule":"flags >> 13 == 1","required":true,"verdict":"passed","points":3},`
      + `{"rule":"flags & 0 == 0","required":false,"verdict":"passed","points":1},`
      + `{"rule":"sum8(tag) & 0xffff == 167","required":false,"verdict":"passed","points":8},`
      + `{"rule":"flags & 2 == 2","required":false,"verdict":"passed","points":9}],`
      + `"rivals":0,"bytes":"535422303c000000"}`,
  ]

  expect_export(layouts, [u8('S'), 'T', 0x22, 0x30, 60, 0, 0, 0], lines)
}

test "one bit of a field isn't evidence enough to displace a whole reading" with scenarios {
  layouts = """
    record reading
      sync:  marker "RD"
      value: u16le
    record status
      flags: u32le
      tag:   marker "ST"
      require flags & 1 == 0
    """
  lines: List<Text> = [
    `{"kind":"record","offset":0,"size":4,"layout":"reading","partial":false,"score":16,`
      + `"fields":{"sync":"5244","value":12849},`
      + `"reasons":[{"rule":"sync is \"RD\"","required":true,"verdict":"passed","points":16}],`
      + `"rivals":0,"bytes":"52443132"}`,
  ]

  expect_export(layouts, "RD12", lines)
}

test "a varying text earns a point for each byte, and may be empty" with scenarios {
  layouts = """
    record note
      sync: marker "N"
      length: u8 in 0..15
      body: text length
      check: u8
      require check == xor8(body)
    """
  lines: List<Text> = [
    `{"kind":"record","offset":0,"size":6,"layout":"note","partial":false,"score":23,`
      + `"fields":{"sync":"4e","length":3,"body":"abc","check":96},`
      + `"reasons":[{"rule":"sync is \"N\"","required":true,"verdict":"passed","points":8},`
      + `{"rule":"length in 0..15","required":true,"verdict":"passed","points":4},`
      + `{"rule":"body is text","required":true,"verdict":"passed","points":3},`
      + `{"rule":"check == xor8(body)","required":true,"verdict":"passed","points":8}],`
      + `"rivals":0,"bytes":"4e0361626360"}`,
    `{"kind":"unexplained","offset":6,"size":2,"fill":"2e"}`,
    `{"kind":"record","offset":8,"size":3,"layout":"note","partial":false,"score":20,`
      + `"fields":{"sync":"4e","length":0,"body":"","check":0},`
      + `"reasons":[{"rule":"sync is \"N\"","required":true,"verdict":"passed","points":8},`
      + `{"rule":"length in 0..15","required":true,"verdict":"passed","points":4},`
      + `{"rule":"body is text","required":true,"verdict":"passed","points":0},`
      + `{"rule":"check == xor8(body)","required":true,"verdict":"passed","points":8}],`
      + `"rivals":0,"bytes":"4e0000"}`,
    `{"kind":"unexplained","offset":11,"size":5}`,
  ]

  expect_export(layouts, "N\u{3}abc`..N\u{0}\u{0}N\u{2}hi?", lines)
}

test "a text earns the bytes before its padding, and at least 1 unless it has no size"
    with scenarios {
  layouts = """
    record label
      sync: marker "L"
      site: text 6
      unit: text 4 score 9
      length: u8 in 0..15
      body: text length
    """
  lines: List<Text> = [
    `{"kind":"record","offset":0,"size":17,"layout":"label","partial":false,"score":28,`
      + `"fields":{"sync":"4c","site":"Ridge","unit":"C","length":5,"body":"ab"},`
      + `"reasons":[{"rule":"sync is \"L\"","required":true,"verdict":"passed","points":8},`
      + `{"rule":"site is text","required":true,"verdict":"passed","points":5},`
      + `{"rule":"unit is text","required":true,"verdict":"passed","points":9},`
      + `{"rule":"length in 0..15","required":true,"verdict":"passed","points":4},`
      + `{"rule":"body is text","required":true,"verdict":"passed","points":2}],`
      + `"rivals":0,"bytes":"4c52696467650043000000056162000000"}`,
    `{"kind":"record","offset":17,"size":15,"layout":"label","partial":false,"score":23,`
      + `"fields":{"sync":"4c","site":"","unit":"","length":3,"body":""},`
      + `"reasons":[{"rule":"sync is \"L\"","required":true,"verdict":"passed","points":8},`
      + `{"rule":"site is text","required":true,"verdict":"passed","points":1},`
      + `{"rule":"unit is text","required":true,"verdict":"passed","points":9},`
      + `{"rule":"length in 0..15","required":true,"verdict":"passed","points":4},`
      + `{"rule":"body is text","required":true,"verdict":"passed","points":1}],`
      + `"rivals":0,"bytes":"4c0000000000000000000003000000"}`,
    `{"kind":"record","offset":32,"size":12,"layout":"label","partial":false,"score":27,`
      + `"fields":{"sync":"4c","site":"Summit","unit":"degC","length":0,"body":""},`
      + `"reasons":[{"rule":"sync is \"L\"","required":true,"verdict":"passed","points":8},`
      + `{"rule":"site is text","required":true,"verdict":"passed","points":6},`
      + `{"rule":"unit is text","required":true,"verdict":"passed","points":9},`
      + `{"rule":"length in 0..15","required":true,"verdict":"passed","points":4},`
      + `{"rule":"body is text","required":true,"verdict":"passed","points":0}],`
      + `"rivals":0,"bytes":"4c53756d6d69746465674300"}`,
  ]

  bytes = concat([
    concat([padded("LRidge", 7), padded("C", 4), padded("\u{5}ab", 6)]),
    concat([padded("L", 11), padded("\u{3}", 4)]),
    padded("LSummitdegC", 12),
  ])

  expect_export(layouts, bytes, lines)
}

const noted_log = """
  record reading
    sync: marker "RD"
    value: u16le in 0..1000
    check: u8
    require check == xor8(sync..value)
  record note
    sync: marker "NOTE"
    id: bytes 8
    message: text 40
    check: u8
    require check == xor8(sync..message)
  """

test "zeros after a reading don't make a note that displaces it" with scenarios {
  lines: List<Text> = [
    `{"kind":"record","offset":0,"size":5,"layout":"reading","partial":false,"score":30,`
      + `"fields":{"sync":"5244","value":263,"check":16},`
      + `"reasons":[{"rule":"sync is \"RD\"","required":true,"verdict":"passed","points":16},`
      + `{"rule":"value in 0..1000","required":true,"verdict":"passed","points":6},`
      + `{"rule":"check == xor8(sync..value)","required":true,"verdict":"passed","points":8}],`
      + `"rivals":0,"bytes":"5244070110"}`,
    `{"kind":"unexplained","offset":5,"size":59,"fill":"00"}`,
  ]

  expect_export(noted_log, padded("RD\u{7}\u{1}\u{10}", 64), lines)
}

test "zeros after an erased page make no note, and a real one earns its message's length"
    with scenarios {
  lines: List<Text> = [
    `{"kind":"record","offset":0,"size":53,"layout":"note","partial":false,"score":49,`
      + `"fields":{"sync":"4e4f5445","id":"3132333435363738","message":"door open","check":58},`
      + `"reasons":[{"rule":"sync is \"NOTE\"","required":true,"verdict":"passed","points":32},`
      + `{"rule":"message is text","required":true,"verdict":"passed","points":9},`
      + `{"rule":"check == xor8(sync..message)","required":true,"verdict":"passed","points":8}],`
      + `"rivals":6,"best_rival_score":21,`
      + `"bytes":"4e4f54453132333435363738646f6f72206f70656e00000000000000000000000000000`
      + `0000000000000000000000000000000003a"}`,
    `{"kind":"unexplained","offset":53,"size":11,"fill":"00"}`,
    `{"kind":"missing","offset":64,"size":64}`,
    `{"kind":"record","offset":128,"size":5,"layout":"reading","partial":false,"score":30,`
      + `"fields":{"sync":"5244","value":263,"check":16},`
      + `"reasons":[{"rule":"sync is \"RD\"","required":true,"verdict":"passed","points":16},`
      + `{"rule":"value in 0..1000","required":true,"verdict":"passed","points":6},`
      + `{"rule":"check == xor8(sync..value)","required":true,"verdict":"passed","points":8}],`
      + `"rivals":0,"bytes":"5244070110"}`,
    `{"kind":"unexplained","offset":133,"size":59,"fill":"00"}`,
  ]

  note = padded(padded("NOTE12345678door open", 52) + [u8(':')], 64)
  bytes = padded(note, 128, 0x7f) + padded("RD\u{7}\u{1}\u{10}", 64)
  expect_export(noted_log, bytes, lines, "--erased 7f:64")
}
