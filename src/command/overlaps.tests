// Which records are chosen when candidates overlap.
import server/scenarios
import ../main { expect_export }

const unchecked = "record reading\nsync: marker \"RD\"\nvalue: u32le"

test "a torn write doesn't cost the reading that follows it" with scenarios {
  lines: List<Text> = [
    `{"kind":"unexplained","offset":0,"size":3}`,
    `{"kind":"record","offset":3,"size":6,"layout":"reading","partial":false,"score":16,`
      + `"fields":{"sync":"5244","value":892613426},`
      + `"reasons":[{"rule":"sync is \"RD\"","required":true,"verdict":"passed","points":16}],`
      + `"rivals":1,"best_rival_score":16,"bytes":"524432333435"}`,
  ]

  expect_export(unchecked, "RD1RD2345", lines)
}

test "a complete record wins a tie with a partial one that starts later" with scenarios {
  lines: List<Text> = [
    `{"kind":"record","offset":0,"size":6,"layout":"reading","partial":false,"score":16,`
      + `"fields":{"sync":"5244","value":843338289},`
      + `"reasons":[{"rule":"sync is \"RD\"","required":true,"verdict":"passed","points":16}],`
      + `"rivals":1,"best_rival_score":16,"bytes":"524431524432"}`,
    `{"kind":"missing","offset":6,"size":2}`,
    `{"kind":"record","offset":8,"size":6,"layout":"reading","partial":false,"score":16,`
      + `"fields":{"sync":"5244","value":876892723},`
      + `"reasons":[{"rule":"sync is \"RD\"","required":true,"verdict":"passed","points":16}],`
      + `"rivals":2,"best_rival_score":16,"bytes":"524433524434"}`,
  ]

  expect_export(unchecked, "RD1RD2..RD3RD4", lines, "--missing 6+2")
}

test "of records that start together, the shorter wins a tie, and then the first" with scenarios {
  layouts = """
    record long
      sync: marker "RD"
      rest: bytes 6
    record short
      sync: marker "RD"
      rest: bytes 2
    record twin
      sync: marker "RD"
      rest: bytes 2
    """
  lines: List<Text> = [
    `{"kind":"record","offset":0,"size":4,"layout":"short","partial":false,"score":16,`
      + `"fields":{"sync":"5244","rest":"6162"},`
      + `"reasons":[{"rule":"sync is \"RD\"","required":true,"verdict":"passed","points":16}],`
      + `"rivals":2,"best_rival_score":16,"bytes":"52446162"}`,
    `{"kind":"unexplained","offset":4,"size":4}`,
  ]

  expect_export(layouts, "RDabcdef", lines)
}

test "a torn record that scores more is still reported as complete" with scenarios {
  layouts = """
    record reading
      sync:  marker "RD"
      unit:  u8
      value: u24le
      prefer unit in 49
    """
  lines: List<Text> = [
    `{"kind":"record","offset":0,"size":6,"layout":"reading","partial":false,"score":24,`
      + `"fields":{"sync":"5244","unit":49,"value":3294290},`
      + `"reasons":[{"rule":"sync is \"RD\"","required":true,"verdict":"passed","points":16},`
      + `{"rule":"unit in 49","required":false,"verdict":"passed","points":8}],`
      + `"rivals":1,"best_rival_score":16,"bytes":"524431524432"}`,
    `{"kind":"unexplained","offset":6,"size":3}`,
  ]

  expect_export(layouts, "RD1RD2345", lines)
}

test "overlaps, ties and rivals go by records' real sizes" with scenarios {
  layouts = """
    record note
      sync: marker "RD"
      length: u8 in 0..31
      body: bytes length
      check: u8
      prefer check == xor8(body)
    """
  lines: List<Text> = [
    `{"kind":"unexplained","offset":0,"size":5}`,
    `{"kind":"record","offset":5,"size":5,"layout":"note","partial":false,"score":27,`
      + `"fields":{"sync":"5244","length":1,"body":"62","check":98},`
      + `"reasons":[{"rule":"sync is \"RD\"","required":true,"verdict":"passed","points":16},`
      + `{"rule":"length in 0..31","required":true,"verdict":"passed","points":3},`
      + `{"rule":"check == xor8(body)","required":false,"verdict":"passed","points":8}],`
      + `"rivals":1,"best_rival_score":27,"bytes":"5244016262"}`,
    `{"kind":"record","offset":10,"size":5,"layout":"note","partial":false,"score":27,`
      + `"fields":{"sync":"5244","length":1,"body":"63","check":99},`
      + `"reasons":[{"rule":"sync is \"RD\"","required":true,"verdict":"passed","points":16},`
      + `{"rule":"length in 0..31","required":true,"verdict":"passed","points":3},`
      + `{"rule":"check == xor8(body)","required":false,"verdict":"passed","points":8}],`
      + `"rivals":1,"best_rival_score":27,"bytes":"5244016363"}`,
    `{"kind":"record","offset":15,"size":9,"layout":"note","partial":false,"score":27,`
      + `"fields":{"sync":"5244","length":5,"body":"5244017821","check":78},`
      + `"reasons":[{"rule":"sync is \"RD\"","required":true,"verdict":"passed","points":16},`
      + `{"rule":"length in 0..31","required":true,"verdict":"passed","points":3},`
      + `{"rule":"check == xor8(body)","required":false,"verdict":"passed","points":8}],`
      + `"rivals":1,"best_rival_score":19,"bytes":"52440552440178214e"}`,
  ]

  expect_export(layouts, "RD\u{b}aaRD\u{1}bbRD\u{1}ccRD\u{5}RD\u{1}x!N", lines)
}

test "records inside a payload can outscore the intact record that holds them" with scenarios {
  layouts = """
    record outer
      sync: marker "OU"
      n: u8 in 1..200
      body: bytes n
      check: u8
      require check == xor8(sync..body)
    record inner
      sync: marker "RD"
      value: u16le
    """
  lines: List<Text> = [
    `{"kind":"unexplained","offset":0,"size":3}`,
    `{"kind":"record","offset":3,"size":4,"layout":"inner","partial":false,"score":16,`
      + `"fields":{"sync":"5244","value":12849},`
      + `"reasons":[{"rule":"sync is \"RD\"","required":true,"verdict":"passed","points":16}],`
      + `"rivals":1,"best_rival_score":25,"bytes":"52443132"}`,
    `{"kind":"record","offset":7,"size":4,"layout":"inner","partial":false,"score":16,`
      + `"fields":{"sync":"5244","value":13363},`
      + `"reasons":[{"rule":"sync is \"RD\"","required":true,"verdict":"passed","points":16}],`
      + `"rivals":1,"best_rival_score":25,"bytes":"52443334"}`,
    `{"kind":"record","offset":11,"size":4,"layout":"inner","partial":false,"score":16,`
      + `"fields":{"sync":"5244","value":13877},`
      + `"reasons":[{"rule":"sync is \"RD\"","required":true,"verdict":"passed","points":16}],`
      + `"rivals":1,"best_rival_score":25,"bytes":"52443536"}`,
    `{"kind":"unexplained","offset":15,"size":1,"fill":"07"}`,
  ]

  expect_export(layouts, "OU\u{c}RD12RD34RD56\u{7}", lines)
}
