import ./layout_file

const layouts = "record long\nsync: marker aa\nrest: bytes 3\nrecord short\nsync: marker bb score 3"

test "a record counts the candidates that it overlaps" {
  bytes: List<u8> = [0xaa, 0xbb, 0xaa, 0, 0xaa, 0, 0, 0, 0xbb]
  recovery = recover(layout_file.parse(layouts), Capture.new(bytes, []), true)
  expect recovery.records.map(record => Int(record.start)) == [0, 4, 8]
  expect recovery.candidate_count == 5
  expect recovery.rivals
    == [Rivals { count: 2, best_score: 8 }, Rivals { count: 1, best_score: 8 }, Rivals {}]
}

test "what lies between records is split into unexplained and missing stretches" {
  bytes: List<u8> = [1, 2, 3, 0xaa, 4, 5, 6, 7, 8]
  capture = Capture.new(bytes, [Span { start: 1, end: 2 }, Span { start: 6, end: 8 }])
  recovery = recover(layout_file.parse(layouts), capture, true)
  var seen = List<(Int, Int, Bool)>()
  for index in 0..=recovery.records.size {
    recovery.each_stretch_before(index, capture, stretch => {
      seen.push((stretch.span.start, stretch.span.end, stretch.is_missing))
    })
  }

  expect seen == [(0, 1, false), (1, 2, true), (2, 3, false), (7, 8, true), (8, 9, false)]
}
