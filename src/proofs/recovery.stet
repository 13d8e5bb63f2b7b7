// Why every byte of the capture is accounted for once: in a record, or in one stretch.

part of recovery

// Whether this offset is after every record before the index, and before all the others.
spec fn is_in_gap(records: [Candidate], index: Int, offset: Int) -> Bool {
  every at, record in records {
    if at < index { record.end() <= offset } else { offset < record.start }
  }
}

// Each offset is in one record or in one gap, and never in two.
pub proof fn records_and_gaps_cover_once(records: [Candidate], offset: Int) {
  require schedule.are_apart(records)
  claim records.count(record => record.start <= offset < record.end())
      + range_list(0, records.size + 1).count(index => is_in_gap(records, index, offset))
    == 1

  first = records.find_where(record => offset < record.end()) else records.size
  is_inside = first < records.size and records[first].start <= offset

  // Only the first record that ends after it can have it.
  prove every at, record in records {
    (record.start <= offset < record.end()) == (at == first and is_inside)
  }

  // Unless it's inside the first record that ends after it, it's in the gap before that one.
  prove every index in 0..=records.size {
    is_in_gap(records, index, offset) == (index == first and not is_inside)
  }

  prove every n in 0..=records.size + 1 {
    range_list(0, n).count(index => is_in_gap(records, index, offset))
      == if first < n and not is_inside { 1 } else { 0 }
  }
}

// What `each_stretch_before` visits. The report doesn't make this list, which would slow it down.
pub fn Recovery.stretches_before(self, index: Size, capture: Capture) -> List<Stretch> {
  require index <= @records.size
  proved require @lies_in(capture)

  // Each of the capture's bytes in that gap is in one stretch, and no other byte is in any.
  claim every offset: Int {
    result.count(stretch => stretch.span.start <= offset < stretch.span.end)
      == if 0 <= offset < capture.size() and is_in_gap(@records, index, offset) { 1 } else { 0 }
  }

  // A stretch's label is true of all its bytes.
  claim every stretch in result {
    stretch.span.size() > 0 and every offset in stretch.span.start..stretch.span.end {
      (capture.cell(offset) is none) == stretch.is_missing
    }
  }

  spec first = if index == 0 { 0 } else { @records[index - 1].end() }

  var stretches = List<Stretch>()
  spec var reached = first
  @each_stretch_before(index, capture, visited => {
    invariant every offset: Int {
      stretches.count(stretch => stretch.span.start <= offset < stretch.span.end)
        == if first <= offset < reached { 1 } else { 0 }
    }

    stretches.push(visited)
    spec reached = visited.span.end
  })

  stretches
}
