import ./layout_file

const layouts = "record long\nsync: marker aa\nrest: bytes 3\nrecord short\nsync: marker bb score 3"

test "a record counts the candidates that it overlaps" {
  bytes: List<u8> = [0xaa, 0xbb, 0xaa, 0, 0xaa, 0, 0, 0, 0xbb]
  recovery = recover(layout_file.parse(layouts), Capture.new(bytes, []), true)
  expect recovery.records.map(record => Int(record.start)) == [0, 4, 8]
  expect recovery.candidate_count == 5
  expect recovery.rivals
    == [Rivals { count: 2, best_score: 8 }, Rivals { count: 1, best_score: 8 }, Rivals {}]
}

test "a long record is chosen over the short ones inside it, if it scores more" {
  size = each(256, 65_535)
  bytes = concat([[u8(0xaa), 0xbb, 0xbb], List.filled(size - 3, u8(0))])
  text = layouts.replace("bytes 3", "bytes {size - 1}")
  recovery = recover(layout_file.parse(text), Capture.new(bytes, []), false)
  expect recovery.records == [Candidate { start: 0, size: u16(size), layout: 0, score: 8 }]
  expect recovery.rivals == [Rivals { count: 2, best_score: 3 }]
}

test "a record's rivals are all the other candidates that overlap it" (drawn: List<(u8, u8, u8)>) {
  candidates = List
    .filled_by(drawn.size, index => {
      (start, size, score) = drawn[index]
      Candidate { start: start % 32, size: size % 16 + 1, layout: u16(index), score }
    })
    .sorted_by(candidate => candidate.end())

  records = schedule.choose(candidates)
  expected = records.map(record => {
    scores = candidates
      .filter(
        other => other != record and other.start < record.end() and record.start < other.end()
      )
      .map(other => other.score)
    Rivals { count: scores.size, best_score: scores.max() else 0 }
  })

  expect rivals_of(records, candidates) == expected
}

test "what lies between records is split into unexplained and missing stretches" {
  bytes: List<u8> = [1, 2, 3, 0xaa, 4, 5, 6, 7, 8]
  capture = Capture.new(bytes, [Span { start: 1, end: 2 }, Span { start: 6, end: 8 }])
  recovery = recover(layout_file.parse(layouts), capture, true)
  var seen = List<(Int, Int, Bool)>()
  for index in 0..=recovery.records.size {
    recovery.each_stretch_before(index, capture, stretch => {
      seen.push((stretch.span.start, stretch.span.end, stretch.is_missing))
    })
  }

  expect seen == [(0, 1, false), (1, 2, true), (2, 3, false), (7, 8, true), (8, 9, false)]
}
