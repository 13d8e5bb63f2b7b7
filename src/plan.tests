import ./layout_file

const layouts = """
  record r
    any: u8
    prefer any in 1
    require any == 77
    high: marker ff
    low: marker 00
    wide: u8 in 0..255
  """

fn plan_for(common: u8) -> Plan {
  bytes = List.filled(200, common)
  Plan.new(layout_file.parse(layouts)[0], Capture.new(bytes, []))
}

test "what's rare in this capture is tested first" {
  expect plan_for(0xff).layout.rules.map(rule => rule.wording)
    == ["low is 00", "high is ff", "wide in 0..255", "any == 77", "any in 1"]
  expect plan_for(0).layout.rules[0].wording == "high is ff"
}

test "the probes are ranked too, and one that allows everything is dropped" {
  expect plan_for(0xff).probes.map(probe => Int(probe.at)) == [2, 1]
  expect plan_for(0).probes.map(probe => Int(probe.at)) == [1, 2]
}
