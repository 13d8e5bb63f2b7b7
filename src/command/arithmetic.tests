// Where a relationship's arithmetic may surprise its author.
import server/scenarios
import ../main { expect_export }

test "a quotient below zero is rounded down, and not toward zero" with scenarios {
  layouts = """
    record step
      sync: marker "ST"
      before: u8
      after: u8
      fall: u8
      require (after - before) / 2 == -fall
    """
  lines: List<Text> = [
    `{"kind":"record","offset":0,"size":5,"layout":"step","partial":false,"score":24,`
      + `"fields":{"sync":"5354","before":9,"after":2,"fall":4},`
      + `"reasons":[{"rule":"sync is \"ST\"","required":true,"verdict":"passed","points":16},`
      + `{"rule":"(after - before) / 2 == -fall","required":true,"verdict":"passed","points":8}],`
      + `"rivals":0,"bytes":"5354090204"}`,
    `{"kind":"unexplained","offset":5,"size":5}`,
  ]

  expect_export(layouts, [u8('S'), 'T', 9, 2, 4, 'S', 'T', 9, 2, 3], lines)
}

test "an f32 can fail an equation that it passes with a tolerance" with scenarios {
  layouts = """
    record sample
      sync: marker "ADC"
      raw: u16le
      v: f32le
      require abs(v - raw / 4096.0) < 0.000001
      prefer v == raw / 4096.0
    """
  lines: List<Text> = [
    `{"kind":"record","offset":0,"size":9,"layout":"sample","partial":false,"score":41,`
      + `"fields":{"sync":"414443","raw":2048,"v":0.5},`
      + `"reasons":[{"rule":"sync is \"ADC\"","required":true,"verdict":"passed","points":24},`
      + `{"rule":"abs(v - raw / 4096.0) < 0.000001","required":true,"verdict":"passed","points":1},`
      + `{"rule":"v == raw / 4096.0","required":false,"verdict":"passed","points":16}],`
      + `"rivals":0,"bytes":"41444300080000003f"}`,
    `{"kind":"record","offset":9,"size":9,"layout":"sample","partial":false,"score":25,`
      + `"fields":{"sync":"414443","raw":2049,"v":0.50024414},`
      + `"reasons":[{"rule":"sync is \"ADC\"","required":true,"verdict":"passed","points":24},`
      + `{"rule":"abs(v - raw / 4096.0) < 0.000001","required":true,"verdict":"passed","points":1},`
      + `{"rule":"v == raw / 4096.0","required":false,"verdict":"failed","points":0}],`
      + `"rivals":0,"bytes":"41444301080010003f"}`,
  ]

  expect_export(layouts, "ADC\0\u{8}\0\0\0?ADC\u{1}\u{8}\0\u{10}\0?", lines)
}
