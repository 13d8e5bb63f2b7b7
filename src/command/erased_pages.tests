// Pages that --erased takes as missing.
import server/scenarios
import ../main { expect_export, expect_report, padded, sample_layouts }

const sensor_log = """
  record reading
    sync: marker "RD"
    sensor: u8 in 48..57
    flags: u8
    level: u16le
  """

test "a record that runs into an erased page is partial" with scenarios {
  stdout = """
    0x00000000  reading, 6 bytes, score 20
                sync=5244 sensor=49 flags=97 level=25442
                passed: sync is "RD" (+16); sensor in 48..57 (+4)
    0x00000006  partial reading, 6 bytes, score 20
                sync=5244 sensor=50 flags=100 level=?
                passed: sync is "RD" (+16); sensor in 48..57 (+4)
                bytes: 52443264????
    0x0000000c  missing, 4 bytes
    0x00000010  reading, 6 bytes, score 20
                sync=5244 sensor=51 flags=101 level=26470
                passed: sync is "RD" (+16); sensor in 48..57 (+4)

    """
  expect_report(
    sensor_log,
    "RD1abcRD2d\u{0}\u{0}\u{0}\u{0}\u{0}\u{0}RD3efg",
    stdout,
    "--erased 00:2",
  )
}

test "a run of the erased byte that fills no page is ordinary data" with scenarios {
  lines: List<Text> = [
    `{"kind":"record","offset":0,"size":6,"layout":"reading","partial":false,"score":20,`
      + `"fields":{"sync":"5244","sensor":49,"flags":0,"level":0},`
      + `"reasons":[{"rule":"sync is \"RD\"","required":true,"verdict":"passed","points":16},`
      + `{"rule":"sensor in 48..57","required":true,"verdict":"passed","points":4}],`
      + `"rivals":0,"bytes":"524431000000"}`,
    `{"kind":"unexplained","offset":6,"size":2}`,
    `{"kind":"record","offset":8,"size":6,"layout":"reading","partial":true,"score":20,`
      + `"fields":{"sync":"5244","sensor":50,"flags":97,"level":null},`
      + `"reasons":[{"rule":"sync is \"RD\"","required":true,"verdict":"passed","points":16},`
      + `{"rule":"sensor in 48..57","required":true,"verdict":"passed","points":4}],`
      + `"rivals":0,"bytes":"52443261????"}`,
    `{"kind":"missing","offset":14,"size":2}`,
    `{"kind":"unexplained","offset":16,"size":2}`,
  ]

  expect_export(
    sensor_log,
    "RD1\u{0}\u{0}\u{0}\u{0}xRD2a\u{0}\u{0}\u{0}\u{0}yz",
    lines,
    "--erased 00:4",
  )
}

test "erased pages join the declared bytes that they touch, but a short last piece doesn't"
    with scenarios {
  lines: List<Text> = [
    `{"kind":"record","offset":0,"size":6,"layout":"reading","partial":false,"score":20,`
      + `"fields":{"sync":"5244","sensor":49,"flags":97,"level":25442},`
      + `"reasons":[{"rule":"sync is \"RD\"","required":true,"verdict":"passed","points":16},`
      + `{"rule":"sensor in 48..57","required":true,"verdict":"passed","points":4}],`
      + `"rivals":0,"bytes":"524431616263"}`,
    `{"kind":"unexplained","offset":6,"size":1,"fill":"78"}`,
    `{"kind":"missing","offset":7,"size":9}`,
    `{"kind":"unexplained","offset":16,"size":3,"fill":"00"}`,
  ]

  expect_export(sensor_log, "RD1abcxy" + "\u{0}".repeat(11), lines, "--erased 00:4 --missing 7+1")
}

test "a page of another byte isn't erased" with scenarios {
  stdout = """
    0x00000000  reading, 6 bytes, score 20
                sync=5244 sensor=49 flags=97 level=0
                passed: sync is "RD" (+16); sensor in 48..57 (+4)
    0x00000006  unexplained, 6 bytes, all 00

    """
  expect_report(sensor_log, "RD1a\u{0}\u{0}\u{0}\u{0}\u{0}\u{0}\u{0}\u{0}", stdout, "--erased ff:4")
}

test "a page that's larger than the capture finds nothing, however large" with scenarios {
  size = each("5", "0xffffffffffffffff", "0x10000000000000001", "18446744073709551617")
  expect_report(
    sample_layouts,
    "....",
    "0x00000000  unexplained, 4 bytes, all 2e\n",
    "--erased 2e:{size}",
  )
}

test "what a declared byte holds doesn't decide whether its page is erased" with scenarios {
  stdout = "0x00000000  unexplained, 4 bytes: 61622e2e\n0x00000004  missing, 4 bytes\n"
  expect_report(sample_layouts, each("ab......", "ab...x.."), stdout, "--erased 2e:4 --missing 5+1")
}

test "an erased page can take a burst's samples or its count" with scenarios {
  layouts = """
    record burst
      sync: marker "BU"
      count: u8 in 1..20
      samples: u8[count] in 0..63
      check: u8
      require check == xor8(samples)
    """
  stdout = """
    0x00000000  partial burst, 11 bytes, score 19
                sync=4255 count=7 samples=[49,?,?,?,?,50,51] check=48
                passed: sync is "BU" (+16); count in 1..20 (+3)
                untested: samples in 0..63; check == xor8(samples)
                bytes: 42550731????????323330
    0x0000000b  unexplained, 3 bytes: 78797a
    0x0000000e  partial burst, 3 bytes, score 16
                sync=4255 count=? samples=? check=?
                passed: sync is "BU" (+16)
                untested: count in 1..20; samples in 0..63; check == xor8(samples)
                bytes: 4255??
    0x00000011  missing, 3 bytes
    0x00000014  burst, 5 bytes, score 29
                sync=4255 count=1 samples=[53] check=53
                passed: sync is "BU" (+16); count in 1..20 (+3); samples in 0..63 (+2); check == xor8(samples) (+8)

    """
  bytes = "BU\u{7}1\u{0}\u{0}\u{0}\u{0}230xyzBU\u{0}\u{0}\u{0}\u{0}BU\u{1}55"
  expect_report(layouts, bytes, stdout, "--erased 00:4")
}

test "--complete-only leaves out a record that runs into an erased page" with scenarios {
  stdout = """
    0x00000000  reading, 6 bytes, score 20
                sync=5244 sensor=49 flags=97 level=25442
                passed: sync is "RD" (+16); sensor in 48..57 (+4)
    0x00000006  unexplained, 4 bytes: 52443264
    0x0000000a  missing, 6 bytes
    0x00000010  unexplained, 4 bytes: 5244332e
    0x00000014  missing, 2 bytes

    """
  expect_report(sensor_log, "RD1abcRD2d......RD3...", stdout, "--erased 2E:0x2 --complete-only")
}

test "layouts that share a marker keep their partial records and rivals beside an erased page"
    with scenarios {
  layouts = """
    record wind
      sync: marker "PG"
      kind: u8 in 1
      samples: u8[5] in 48..57
    record rain
      sync: marker "PG"
      kind: u8 in 2
      samples: u8[5] in 48..57
    """
  lines: List<Text> = [
    `{"kind":"record","offset":0,"size":8,"layout":"wind","partial":false,"score":44,`
      + `"fields":{"sync":"5047","kind":1,"samples":[49,50,51,52,53]},`
      + `"reasons":[{"rule":"sync is \"PG\"","required":true,"verdict":"passed","points":16},`
      + `{"rule":"kind in 1","required":true,"verdict":"passed","points":8},`
      + `{"rule":"samples in 48..57","required":true,"verdict":"passed","points":20}],`
      + `"rivals":0,"bytes":"5047013132333435"}`,
    `{"kind":"unexplained","offset":8,"size":5,"fill":"2e"}`,
    `{"kind":"record","offset":13,"size":8,"layout":"rain","partial":true,"score":24,`
      + `"fields":{"sync":"5047","kind":2,"samples":[null,null,null,null,null]},`
      + `"reasons":[{"rule":"sync is \"PG\"","required":true,"verdict":"passed","points":16},`
      + `{"rule":"kind in 2","required":true,"verdict":"passed","points":8},`
      + `{"rule":"samples in 48..57","required":true,"verdict":"untested","points":0}],`
      + `"rivals":0,"bytes":"504702??????????"}`,
    `{"kind":"record","offset":21,"size":8,"layout":"wind","partial":true,"score":20,`
      + `"fields":{"sync":null,"kind":null,"samples":[54,55,56,57,48]},`
      + `"reasons":[{"rule":"sync is \"PG\"","required":true,"verdict":"untested","points":0},`
      + `{"rule":"kind in 1","required":true,"verdict":"untested","points":0},`
      + `{"rule":"samples in 48..57","required":true,"verdict":"passed","points":20}],`
      + `"rivals":1,"best_rival_score":20,"bytes":"??????3637383930"}`,
    `{"kind":"unexplained","offset":29,"size":3,"fill":"2e"}`,
    `{"kind":"record","offset":32,"size":8,"layout":"rain","partial":false,"score":44,`
      + `"fields":{"sync":"5047","kind":2,"samples":[53,52,51,50,49]},`
      + `"reasons":[{"rule":"sync is \"PG\"","required":true,"verdict":"passed","points":16},`
      + `{"rule":"kind in 2","required":true,"verdict":"passed","points":8},`
      + `{"rule":"samples in 48..57","required":true,"verdict":"passed","points":20}],`
      + `"rivals":0,"bytes":"5047023534333231"}`,
  ]

  bytes = padded("PG\u{1}12345.....PG\u{2}", 24, 0x7f) + padded("67890...PG\u{2}54321", 16)
  expect_export(layouts, bytes, lines, "--erased 7f:8")
}
