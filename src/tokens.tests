fn split(line: Str) -> Text {
  var tokens = Tokens.new(line), all = List<Text>()
  while tokens.remaining() > 0 { all.push(tokens.next("a token")) }
  all.join("|")
}

test split {
  "a: i16le in -4..8, 9  # why" => "a|:|i16le|in|-|4|..|8|,|9"
  "1.5e-3..2.0 0x1e-3 a-1"      => "1.5e-3|..|2.0|0x1e|-|3|a|-|1"
  "a<=b>>2!=c"                  => "a|<=|b|>>|2|!=|c"
  `marker "é #" 1e 2f`          => `marker|"é #"|1e|2f`
  " \t"                         => ""
}

test "a stray character or an open quote is a mistake" {
  expect split(each("a ≤ b", `marker "LOG`)) fails Mistake { .. }
}
