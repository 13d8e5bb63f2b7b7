import ./capture { Span }
import ./layout_file

const pair = "record pair\nsync: marker a5 5a\nvalue: u16le in 0..999"

fn starts(layouts: Str, bytes: [u8], unreadable: [Span] = [], partial: Bool = true) -> List<Int> {
  found = find_candidates(layout_file.parse(layouts), Capture.new(bytes, unreadable), partial)
  found.map(candidate => Int(candidate.start))
}

test "records are found at any alignment, up to the last byte" {
  expect starts(pair, [0xa5, 0x5a, 1, 0, 9, 0xa5, 0x5a, 2, 0]) == [0, 5]
  expect starts(pair, []) == []
}

test "a record may be cut by either end or by a hole, unless only complete ones are wanted" {
  bytes: List<u8> = [1, 0, 0xa5, 0x5a, 0xff, 0xff, 0xa5, 0x5a, 1, 0, 0xa5, 0x5a, 7]
  (layouts, holes) = ("{pair}\npartial needs 6", [Span { start: 4, end: 6 }])
  expect starts(layouts, bytes, holes) == [-2, 2, 6, 10]
  expect starts(layouts, bytes, holes, partial: false) == [6]
}
