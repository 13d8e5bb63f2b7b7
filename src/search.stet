// Tries every layout at every offset of a capture.

import parallel
import ./capture { Capture }
import ./layout { Layout }
import ./plan { Plan }
import ./schedule { Candidate }
import ./sieve

// Small enough to stay in a core's cache while each layout passes over it.
const usual_chunk_size = 128 * 1024

// Gathering the chunks as the search goes saves holding every candidate twice.
const chunks_at_once = 64

type Search { plans: List<Plan>, capture: read Capture, allows_partial: Bool }

// Returns the candidates in order of their ends, and then of their layouts.
pub fn find_candidates(
  layouts: [Layout],
  capture: Capture,
  allows_partial: Bool,
  chunk_size: Size = usual_chunk_size,
) -> List<Candidate> {
  search = Search {
    plans: layouts.map(layout => Plan.new(layout, capture)),
    capture,
    allows_partial,
  }

  // A candidate belongs to the chunk that has its last byte, so sorting each chunk sorts them all.
  longest = layouts.map(layout => Int(layout.size)).max() else return []
  chunk_count = (capture.size() + longest).ceil_div(chunk_size)
  var found = List<Candidate>()
  for first in 0..chunk_count by chunks_at_once {
    chunks = parallel.filled_by(min(chunks_at_once, chunk_count - first), index => {
      search.in_chunk((first + index) * chunk_size, chunk_size)
    })

    for chunk in chunks { found.extend(chunk) }
  }

  found
}

fn Search.in_chunk(self, start: Size, size: Size) -> List<Candidate> {
  var found = List<Candidate>(), survivors = List<Size>()
  for index, plan in @plans {
    first = start + 1 - Int(plan.layout.size)
    @try_offsets(index, first, min(first + size, @capture.size()), edit survivors, edit found)
  }

  if @plans.size > 1 { found.sort_by_int(candidate => candidate.end() - start) }
  found
}

// Tries one layout at the offsets from `first` up to `limit`. `survivors` is scratch space.
fn Search.try_offsets(
  self,
  index: Size,
  first: Int,
  limit: Int,
  edit survivors: List<Size>,
  edit found: List<Candidate>,
) {
  plan = @plans[index]
  size = Int(plan.layout.size)
  var start = first
  while start < limit {
    // At this many offsets, the record lies wholly inside the run.
    run = @capture.run_at(start)
    count = min(run.end - size + 1, limit) - start
    if count <= 0 {
      if @allows_partial { @try_offset(index, start, edit found) }
      start += 1
      continue
    }

    if @capture.window(start, count + size - 1).all() is some(bytes) {
      sieve.sift(plan.probes, bytes, count, edit survivors)
      for offset in survivors { @try_offset(index, start + offset, edit found) }
    }

    start += count
  }
}

fn Search.try_offset(self, index: Size, start: Int, edit found: List<Candidate>) {
  layout = @plans[index].layout
  score = layout.score(@capture.window(start, layout.size)) else return
  found.push(Candidate { start, size: layout.size, layout: u16(index), score })
}
