// How a layout is written, and which are refused.
import server/scenarios
import ../main { expect_export, expect_refused }

test "a mistake in a layout is refused, with its file and line" with scenarios {
  expect_refused("record a\nx: u8 in 0..256", 2, "x can't hold 256")
}

test "a backslash in a quoted marker is refused" with scenarios {
  layouts = "record reply\n" + `sync: marker "OK\r\n"` + "\ncode: u8"
  expect_refused(
    layouts,
    2,
    "a quoted marker can't hold a backslash: write such bytes in hex, as 0d 0a",
  )
}

test "a backslash can be written in hex, or in a comment" with scenarios {
  layouts = "record reply\n" + `sync: marker "OK" 0d 0a 5c  # "OK\r\n\\"` + "\ncode: u8"
  lines: List<Text> = [
    `{"kind":"record","offset":0,"size":6,"layout":"reply","partial":false,"score":40,`
      + `"fields":{"sync":"4f4b0d0a5c","code":49},`
      + `"reasons":[{"rule":"sync is \"OK\" 0d 0a 5c","required":true,"verdict":"passed",`
      + `"points":40}],`
      + `"rivals":0,"bytes":"4f4b0d0a5c31"}`,
  ]

  expect_export(layouts, "OK\r\n\\1", lines)
}

test "a comma that looks like part of a number is refused" with scenarios {
  (rule, line, written) = each(
    ("value: u16le in 1,000..2,000", 3, "1,000"),
    ("value: u16le\nprefer value in 0..4,095 score 5", 4, "4,095"),
  )

  message = "{written} could be one number or two: drop the comma, or put a space after it"
  expect_refused("record reading\nsync: marker \"RD\"\n{rule}", line, message)
}

test "other commas are legal, in ranges, markers and comments" with scenarios {
  layouts = """
    record reading
      sync: marker "1,000"
      kind: u8 in 1,2,30    # up to 1,000 a day
      value: u16le in 100, 300,1024
    """
  lines: List<Text> = [
    `{"kind":"record","offset":0,"size":8,"layout":"reading","partial":false,"score":60,`
      + `"fields":{"sync":"312c303030","kind":30,"value":1024},`
      + `"reasons":[{"rule":"sync is \"1,000\"","required":true,"verdict":"passed","points":40},`
      + `{"rule":"kind in 1,2,30","required":true,"verdict":"passed","points":6},`
      + `{"rule":"value in 100, 300,1024","required":true,"verdict":"passed","points":14}],`
      + `"rivals":0,"bytes":"312c3030301e0004"}`,
    `{"kind":"record","offset":8,"size":8,"layout":"reading","partial":false,"score":60,`
      + `"fields":{"sync":"312c303030","kind":2,"value":300},`
      + `"reasons":[{"rule":"sync is \"1,000\"","required":true,"verdict":"passed","points":40},`
      + `{"rule":"kind in 1,2,30","required":true,"verdict":"passed","points":6},`
      + `{"rule":"value in 100, 300,1024","required":true,"verdict":"passed","points":14}],`
      + `"rivals":0,"bytes":"312c303030022c01"}`,
  ]

  expect_export(layouts, "1,000\u{1e}\0\u{4}1,000\u{2},\u{1}", lines)
}

test "a size with a float is refused" with scenarios {
  layouts = "record r\nsync: marker \"RD\"\nlength: f32le\nbody: bytes length"
  expect_refused(layouts, 4, "a size can't use a float")
}

test "a varying list's range can't be a layout's only required rule" with scenarios {
  layouts = "record r\ncount: u8\nsamples: u8[count] in 48..57"
  expect_refused(layouts, 1, "r needs a required rule that isn't on a varying text or list")
}
