// Puts the search and the scheduling together, and works out what the report says about them.

part proofs/recovery

import ./capture { Capture, Span }
import ./layout { Layout }
import ./peaks { Peaks }
import ./schedule { Candidate }
import ./search

// The candidates that lost their place to a record, by overlapping it.
pub data Rivals { count: Int = 0, best_score: u32 = 0 }

// The records are in order, and each has its rivals at the same index.
pub data Recovery { records: List<Candidate>, rivals: List<Rivals>, candidate_count: Size }

// Whether these records could all be there: each fits its layout, and no two overlap.
spec fn are_consistent(
  records: [Candidate],
  layouts: [Layout],
  capture: Capture,
  allows_partial: Bool,
) -> Bool {
  schedule.are_apart(records) and every record in records {
    search.is_candidate(record, layouts, capture, allows_partial)
  }
}

// Whether the records are consistent, and no other consistent ones score more, or score the same
// and win the tie.
pub spec fn Recovery.is_best(
  self,
  layouts: [Layout],
  capture: Capture,
  allows_partial: Bool,
) -> Bool {
  are_consistent(@records, layouts, capture, allows_partial) and every other: List<Candidate> {
    if are_consistent(other, layouts, capture, allows_partial) {
      schedule.total(other) < schedule.total(@records)
        or (schedule.total(other) == schedule.total(@records)
          and not schedule.wins_tie(other, @records, capture))
    }
  }
}

// Whether the records are apart and reach into the capture, so that its stretches fill their gaps.
pub spec fn Recovery.lies_in(self, capture: Capture) -> Bool {
  schedule.are_apart(@records)
    and every record in @records { record.end() > 0 and record.start < capture.size() }
}

pub fn recover(layouts: [Layout], capture: Capture, allows_partial: Bool) -> Recovery {
  claim schedule.are_apart(result.records)
  claim result.is_best(layouts, capture, allows_partial)
  claim result.lies_in(capture)

  // No record breaks a required rule of the layout that it's reported under, and a complete one
  // passes them all.
  claim every record in result.records {
    layouts.get(record.layout) is some(layout)
      and layout.sizing.frame_at(capture, record.start) is some(frame)
      and every rule in layout.rules {
        verdict = rule.test.meaning(frame)
        not rule.is_required
          or verdict == :passed
          or (verdict == :untested and not capture.window(record.start, record.size).is_complete())
      }
  }

  // A record's size is what its bytes say.
  claim every record in result.records {
    layouts.get(record.layout) is some(layout)
      and layout.sizing.frame_at(capture, record.start) is some(frame)
      and record.size == frame.window.span.size()
  }

  // Nothing that fits and earns a point is left out, unless a record has taken some of its bytes.
  claim every left: Candidate {
    if search.is_candidate(left, layouts, capture, allows_partial) and left.score > 0 {
      schedule.overlaps_any(left, result.records)
    }
  }

  candidates = search.find_candidates(layouts, capture, allows_partial)
  records = schedule.choose(candidates, capture)
  rivals = rivals_of(records, candidates)
  Recovery { records, rivals, candidate_count: candidates.size }
}

// Both lists are in order of their ends. A long candidate can overlap thousands of records, so it's
// noted for their whole range at once. Until the last loop, a count is only the change from the one
// before.
fn rivals_of(records: [Candidate], candidates: [Candidate]) -> List<Rivals> {
  var rivals = List.filled(records.size, Rivals {}), scores = Peaks.new(records.size), started = 0
  for candidate in candidates {
    while started < records.size and records[started].start < candidate.end() { started += 1 }
    if started == 0 or records[started - 1] == candidate { continue }

    // It can't overlap more records than it has bytes.
    nearest = max(started - Int(candidate.size), 0)
    first =
      nearest + records[nearest..started].partition_point(record => record.end() <= candidate.start)
    if first < records.size { rivals[first].count += 1 }
    if started < records.size { rivals[started].count -= 1 }
    scores.raise(first, started, candidate.score)
  }

  var count = 0
  for index, best_score in scores.settle() {
    count += rivals[index].count
    rivals[index] = Rivals { count, best_score }
  }

  rivals
}

// Bytes of the capture that no record covers.
pub data Stretch { span: Span, is_missing: Bool }

// Visits the stretches between a record and the one before it. An index just past the last record
// gives those at the end of the capture.
pub fn Recovery.each_stretch_before(self, index: Size, capture: Capture, visit: fn(Stretch)) {
  require index <= @records.size

  var start = if index == 0 { 0 } else { @records[index - 1].end() }
  limit = if index == @records.size { capture.size() } else { @records[index].start }
  if limit <= start { return }

  gap = capture.window(start, limit - start)
  while start < limit {
    run = gap.run_at(start - gap.span.start)
    end = gap.span.start + run.end
    visit(Stretch { span: Span { start, end }, is_missing: run.bytes is none })
    start = end
  }
}
