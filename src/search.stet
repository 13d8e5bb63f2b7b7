// Tries every layout at every offset of a capture.

part scan, proofs/search

import parallel
import ./capture { Capture, Span, Window }
import ./clue
import ./frame { Frame }
import ./layout { Layout }
import ./memo { Memo }
import ./plan { Plan }
import ./schedule { Candidate, RecordSize }
import ./sieve
import ./sizing { max_record_size }

// Small enough to stay in a core's cache while each layout passes over it.
const usual_chunk_size = 128 * 1024

// Gathering the chunks as the search goes saves holding every candidate twice.
const chunks_at_once = 64

type Search { plans: List<Plan>, capture: read Capture, allows_partial: Bool }
  claim every plan in @plans { plan.loses_no_record() }

// Whether the layout that the candidate names fits at its offset, and gives it its size and score.
pub spec fn is_candidate(
  candidate: Candidate,
  layouts: [Layout],
  capture: Capture,
  allows_partial: Bool,
) -> Bool {
  layouts.get(candidate.layout) is some(layout)
    and is_instance(candidate, layout, capture, allows_partial)
}

spec fn is_instance(
  candidate: Candidate,
  layout: Layout,
  capture: Capture,
  allows_partial: Bool,
) -> Bool {
  if candidate.end() <= 0 or candidate.start >= capture.size() { return false }
  frame = layout.sizing.frame_at(capture, candidate.start) else return false
  candidate.size == frame.window.span.size()
    and layout.fits(frame)
    and candidate.score == layout.points(frame)
    and (allows_partial or frame.window.is_complete())
}

// Returns the candidates in order of their ends.
pub fn find_candidates(
  layouts: [Layout],
  capture: Capture,
  allows_partial: Bool,
  chunk_size: Size = usual_chunk_size,
) -> List<Candidate> {
  // Every offset that fits one of the owner's layouts is found, and nothing else is.
  claim every candidate: Candidate {
    result.has(candidate) == is_candidate(candidate, layouts, capture, allows_partial)
  }

  search = Search {
    plans: layouts.map(layout => Plan.new(layout, capture)),
    capture,
    allows_partial,
  }

  prove every candidate: Candidate {
    search.wants(candidate) == is_candidate(candidate, layouts, capture, allows_partial)
  }

  // A candidate belongs to the chunk that has the last byte of its head.
  longest = layouts.map(layout => Int(layout.sizing.head_size)).max() else return []
  chunk_count = (capture.size() + longest).ceil_div(chunk_size)
  prove every candidate: Candidate {
    if search.wants(candidate) { 0 < search.head_end(candidate) <= chunk_count * chunk_size }
  } by {
    if search.plans.get(candidate.layout) is some(plan) {
      head_survives(candidate, plan.layout, capture, allows_partial)
    }
  }

  var found = List<Candidate>()
  for first in 0..chunk_count by chunks_at_once {
    // The chunks so far have given every candidate whose head ends in them.
    invariant every candidate: Candidate {
      found.has(candidate)
        == (search.wants(candidate) and search.head_end(candidate) <= first * chunk_size)
    }

    chunks = parallel.filled_by(min(chunks_at_once, chunk_count - first), index => {
      search.in_chunk((first + index) * chunk_size, chunk_size)
    })

    for index, chunk in chunks {
      invariant every candidate: Candidate {
        found.has(candidate)
          == (search.wants(candidate)
            and search.head_end(candidate) <= (first + index) * chunk_size)
      }

      add_in_order(edit found, chunk)
    }
  }

  found
}

// Both lists are in order of their ends. Only a record with a varying field can reach into a later
// chunk, so there's usually little or nothing to sort.
fn add_in_order(edit found: List<Candidate>, chunk: [Candidate]) {
  claim every candidate: Candidate {
    found.has(candidate) == ((old found).has(candidate) or chunk.has(candidate))
  }

  earliest = chunk.first()?.end() else return
  latest = found.last()?.end() else earliest
  from = found.partition_point(candidate => candidate.end() <= earliest)
  to = found.size + chunk.partition_point(candidate => candidate.end() < latest)
  found.extend(chunk)
  spec joined = found
  found[from..to].sort_by_int(candidate => candidate.end() - earliest)
  prove is_permutation(found, joined)
}

fn Search.in_chunk(self, start: Size, size: Size) -> List<Candidate> {
  claim every candidate: Candidate {
    result.has(candidate) == (@wants(candidate) and start < @head_end(candidate) <= start + size)
  }

  var found = List<Candidate>(), survivors = List<Size>()
  for index, plan in @plans {
    invariant every candidate: Candidate {
      found.has(candidate)
        == (@wants(candidate)
          and start < @head_end(candidate) <= start + size
          and candidate.layout < index)
    }

    // These are the offsets whose heads end in the chunk, as far as they're in the capture.
    first = start + 1 - Int(plan.layout.sizing.head_size)
    end = min(first + size, @capture.size())
    if end <= first { continue }

    var scan = Scan.new(self, index, Span { start: first, end }, found)
    scan.run(edit survivors)
    found = scan.found
  }

  if @plans.size > 1 or @plans.any(plan => not plan.layout.sizing.is_fixed()) {
    found.sort_by_int(candidate => candidate.end() - start)
  }

  found
}
