fn candidate(start: Offset, size: RecordSize, score: u32) -> Candidate {
  Candidate { start, size, layout: 0, score }
}

// Chooses in a capture of 500 bytes.
fn chosen(candidates: [Candidate]) -> List<Candidate> {
  choose(candidates, Capture.new(List.filled(500, u8(0)), []))
}

test "two fair records beat one better record that overlaps both" {
  (left, middle, right) = (candidate(0, 4, 6), candidate(2, 4, 10), candidate(4, 4, 6))
  expect chosen([left, middle, right]) == [left, right]
  expect chosen([left, middle]) == [middle]
  expect chosen([]) == []
}

test "a tie goes to the candidate that starts later, unless only the other is complete" {
  expect chosen([candidate(0, 4, 5), candidate(1, 4, 5)]) == [candidate(1, 4, 5)]
  expect chosen([candidate(1, 2, 5), candidate(0, 4, 5)]) == [candidate(1, 2, 5)]
  expect chosen([candidate(496, 4, 5), candidate(497, 4, 5)]) == [candidate(496, 4, 5)]
  expect chosen([candidate(497, 4, 5), candidate(498, 4, 5)]) == [candidate(498, 4, 5)]
}

test "a long record can beat hundreds of short ones, and keep the one before it" {
  short = List.filled_by(500, at => candidate(at, 1, 1))
  expect chosen(short + [candidate(1, 499, 500)]) == [short[0], candidate(1, 499, 500)]
  expect chosen(short + [candidate(1, 499, 499)]) == short
}

type Small = u8 where 1 <= it <= 12
type Few = List<(Small, Small, Small)> where it.size <= 9

test "no subset without an overlap scores more" (drawn: Few) {
  candidates = drawn
    .map(((start, size, score)) => candidate(Int(start) - 3, u16(size), u32(score)))
    .sorted_by(each_one => each_one.end())

  var highest = 0
  for subset in 0..1 << candidates.size {
    var sum = 0, used = Set<Int>(), overlaps = false
    for index, member in candidates {
      if (subset >> index) & 1 == 0 { continue }
      sum += Int(member.score)
      for at in member.start..member.start + Int(member.size) {
        if used.has(at) { overlaps = true }
        used.add(at)
      }
    }

    if not overlaps { highest = max(highest, sum) }
  }

  expect chosen(candidates).sum(record => Int(record.score)) == highest
}
