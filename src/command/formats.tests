// What the text report and the export look like.
import json
import server/scenarios { CommandResult }
import ../main { expect_report, from_hex, salvage, salvage_sample }

test "the report has each record with its reasons, and what's between them" with scenarios {
  stdout = """
    -0x0000002  partial reading, 6 bytes, score 14
                sync=? temp=300 site="S1"
                passed: temp in -400..850 (+5); site is text (+2); prefer temp in 0..300 (+7)
                untested: sync is a5 5a
                bytes: ????2c015331
    0x00000004  unexplained, 3 bytes, all ff
    0x00000007  reading, 6 bytes, score 22
                sync=a55a temp=-100 site="N"
                passed: sync is a5 5a (+16); temp in -400..850 (+5); site is text (+1)
                failed: prefer temp in 0..300
                chosen over 1 candidate, scoring up to 8
    0x0000000d  unexplained, 2 bytes: 0102
    0x0000000f  reading, 6 bytes, score 30
                sync=a55a temp=300 site="S2"
                passed: sync is a5 5a (+16); temp in -400..850 (+5); site is text (+2); prefer temp in 0..300 (+7)
    0x00000015  partial reading, 6 bytes, score 16
                sync=a55a temp=? site=?
                passed: sync is a5 5a (+16)
                untested: temp in -400..850; site is text; prefer temp in 0..300
                bytes: a55a07??????

    """
  stderr = "4 records (2 partial) from 5 candidates, total score 82, 5 of 24 bytes unexplained\n"
  expect salvage_sample() == CommandResult { stdout, stderr }
}

test "a report from standard input has every kind of line" with scenarios {
  layouts = """
    record reading
      sync: marker "RD"
      level: u16le in 0..999
      site: text 2
      prefer level in 0..255
      partial needs 6
    record beat
      sync: marker "N"
    """
  stdout = """
    -0x0000002  partial reading, 6 bytes, score 16
                sync=? level=7 site="S1"
                passed: level in 0..999 (+6); site is text (+2); prefer level in 0..255 (+8)
                untested: sync is "RD"
                bytes: ????07005331
    0x00000004  unexplained, 17 bytes: 30313233343536373839616263646566...
    0x00000015  reading, 6 bytes, score 23
                sync=5244 level=300 site="N"
                passed: sync is "RD" (+16); level in 0..999 (+6); site is text (+1)
                failed: prefer level in 0..255
                chosen over 1 candidate, scoring up to 8

    """
  expect_report(layouts, "\u{7}\0S10123456789abcdefgRD,\u{1}N\0", stdout)
}

test "the export has a line of JSON for each record and stretch" with scenarios {
  lines = salvage_sample("--format jsonl --missing 13+1").stdout.lines().map(l => copy l)
  expect lines.size == 7
  expect lines[1] == `{"kind":"unexplained","offset":4,"size":3,"fill":"ff"}`
  expect lines[2]
    == `{"kind":"record","offset":7,"size":6,"layout":"reading","partial":false,`
      + `"score":22,"fields":{"sync":"a55a","temp":-100,"site":"N"},"reasons":[`
      + `{"rule":"sync is a5 5a","required":true,"verdict":"passed","points":16},`
      + `{"rule":"temp in -400..850","required":true,"verdict":"passed","points":5},`
      + `{"rule":"site is text","required":true,"verdict":"passed","points":1},`
      + `{"rule":"temp in 0..300","required":false,"verdict":"failed","points":0}],`
      + `"rivals":1,"best_rival_score":8,"bytes":"a55a9cff4e00"}`
  expect lines[3] == `{"kind":"missing","offset":13,"size":1}`
  expect lines[6].contains(`"partial":true,"score":16,"fields":{"sync":"a55a","temp":null,`)
  expect lines[6].ends_with(`"untested","points":0}],"rivals":0,"bytes":"a55a07??????"}`)
}

test "odd values are still JSON" with scenarios {
  layouts = "record r\nm: marker \"\t\"\na: f32be\nb: f32be\nc: u64le\nd: text 2"
  line =
    salvage(layouts, from_hex("097fc000003dcccccdffffffffffffffff225c"), "--format jsonl").stdout
  expect json.parse(line).at("fields").json()
    == `{"m":"09","a":"NaN","b":0.1,"c":18446744073709551615,"d":"\"\\"}`
}

test "a list is an array in both formats, and keeps the items that survive" with scenarios {
  layouts = "record r\nm: marker a5 5a\na: f32be[2]\nb: i8[1]\nc: u16be[3]"
  capture = from_hex("a55a7fc000003dcccccdff000100020003")
  expect salvage(layouts, capture, "--missing 13+1").stdout
    .contains("a=[NaN,0.1] b=[-1] c=[1,?,3]\n")
  line = salvage(layouts, capture, "--missing 13+1 --format jsonl").stdout
  expect line.contains(`"a":["NaN",0.1],"b":[-1],"c":[1,null,3]}`)
}
