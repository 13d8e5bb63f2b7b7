import ./layout_file

const layouts = "record long\nsync: marker aa\nrest: bytes 3\nrecord short\nsync: marker bb score 3"

test "a record counts the candidates that it overlaps" {
  bytes: List<u8> = [0xaa, 0xbb, 0xaa, 0, 0xaa, 0, 0, 0, 0xbb]
  recovery = recover(layout_file.parse(layouts), Capture.new(bytes, []), true)
  expect recovery.records.map(record => Int(record.start)) == [0, 4, 8]
  expect recovery.candidate_count == 5
  expect recovery.rivals
    == [Rivals { count: 2, best_score: 8 }, Rivals { count: 1, best_score: 8 }, Rivals {}]
}

test "a long record is chosen over the short ones inside it, if it scores more" {
  size = each(256, 65_535)
  bytes = concat([[u8(0xaa), 0xbb, 0xbb], List.filled(size - 3, u8(0))])
  text = layouts.replace("bytes 3", "bytes {size - 1}")
  recovery = recover(layout_file.parse(text), Capture.new(bytes, []), false)
  expect recovery.records == [Candidate { start: 0, size: u16(size), layout: 0, score: 8 }]
  expect recovery.rivals == [Rivals { count: 2, best_score: 3 }]
}

test "a record's rivals are all the other candidates that overlap it" (drawn: List<(u8, u8, u8)>) {
  candidates = List
    .filled_by(drawn.size, index => {
      (start, size, score) = drawn[index]
      Candidate { start: start % 32, size: size % 16 + 1, layout: u16(index), score }
    })
    .sorted_by(candidate => candidate.end())

  records = schedule.choose(candidates, Capture.new(List.filled(40, u8(0)), []))
  expected = records.map(record => {
    scores = candidates
      .filter(
        other => other != record and other.start < record.end() and record.start < other.end()
      )
      .map(other => other.score)
    Rivals { count: scores.size, best_score: scores.max() else 0 }
  })

  expect rivals_of(records, candidates) == expected
}

// Every set of the candidates in which no two overlap, with its last record first.
fn all_choices(candidates: [Candidate]) -> List<List<Candidate>> {
  var choices: List<List<Candidate>> = [[]]
  for added in candidates.sorted_by(candidate => candidate.start) {
    open = choices.filter(choice => choice.all(record => record.end() <= added.start))
    choices.append(open.map(choice => [added] + choice))
  }

  choices
}

type Tiny = u8 where it < 3

// A layout of a marker with some bytes on each side. With so few values, most draws have a tie.
data Shape { before: Tiny, after: Tiny, score: Tiny }

fn Shape.text(self, index: Int) -> Text {
  before = if @before == 0 { "" } else { "before: bytes {@before}" }
  marker = "sync: marker 00 score {1 + @score % 2}"
  "record r{index}\n{before}\n{marker}\nafter: bytes {1 + @after}\npartial needs 1\n"
}

test "of all the choices with the highest total, the tie rule's is recovered" (
  shapes: [Shape; 3],
  bytes: [Tiny; 10],
  hole: (u8, Tiny),
) {
  parsed = layout_file.parse(List.filled_by(3, index => shapes[index].text(index)).join(""))
  (memory, start) = (bytes.map(byte => u8(byte)), Int(hole.0 % 9))
  end = start + Int(hole.1)
  capture = Capture.new(memory, [Span { start, end }])

  // Lists and tuples are compared an item at a time.
  expected = all_choices(search.find_candidates(parsed, capture, true)).max_by(choice => {
    ranks = choice.map(record => {
      is_complete = record.start >= 0
        and record.end() <= memory.size
        and max(record.start, start) >= min(record.end(), end)
      (is_complete, Int(record.start), -Int(record.size), -Int(record.layout))
    })

    (choice.sum(record => Int(record.score)), ranks)
  })

  expect recover(parsed, capture, true).records.reversed() == expected
}

type Write = whole | torn(kept: u8)

test "torn writes cost no whole reading, if no value looks like a marker" (writes: List<Write>) {
  var bytes = List<u8>(), whole = List<Int>()
  for write in writes {
    if write is :whole { whole.push(bytes.size) }
    bytes.extend("RD1234".bytes[..if write is :torn(kept) { Int(kept % 6) } else { 6 }])
  }

  parsed = layout_file.parse("record reading\nsync: marker \"RD\"\nvalue: u32le")
  starts = recover(parsed, Capture.new(bytes, []), true).records.map(record => Int(record.start))
  expect whole.filter(start => not starts.has(start)) == []
}

test "what lies between records is split into unexplained and missing stretches" {
  bytes: List<u8> = [1, 2, 3, 0xaa, 4, 5, 6, 7, 8]
  capture = Capture.new(bytes, [Span { start: 1, end: 2 }, Span { start: 6, end: 8 }])
  recovery = recover(layout_file.parse(layouts), capture, true)
  var seen = List<(Int, Int, Bool)>()
  for index in 0..=recovery.records.size {
    recovery.each_stretch_before(index, capture, stretch => {
      seen.push((stretch.span.start, stretch.span.end, stretch.is_missing))
    })
  }

  expect seen == [(0, 1, false), (1, 2, true), (2, 3, false), (7, 8, true), (8, 9, false)]
}
