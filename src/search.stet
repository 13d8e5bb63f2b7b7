// Tries every layout at every offset of a capture.

part proofs/search

import parallel
import ./capture { Capture, Window }
import ./clue
import ./frame { Frame }
import ./layout { Layout, Memo }
import ./plan { Plan }
import ./schedule { Candidate, RecordSize }
import ./sieve
import ./sizing { max_record_size }

// Small enough to stay in a core's cache while each layout passes over it.
const usual_chunk_size = 128 * 1024

// Gathering the chunks as the search goes saves holding every candidate twice.
const chunks_at_once = 64

type Search { plans: List<Plan>, capture: read Capture, allows_partial: Bool }
  claim every plan in @plans {
    clue.describe(plan.clues, plan.layout.rules, plan.layout.sizing)
      and every probe in plan.probes { probe.spares(plan.layout) }
  }

// Whether the layout that the candidate names fits at its offset, and gives it its size and score.
pub spec fn is_candidate(
  candidate: Candidate,
  layouts: [Layout],
  capture: Capture,
  allows_partial: Bool,
) -> Bool {
  layouts.get(candidate.layout) is some(layout)
    and is_instance(candidate, layout, capture, allows_partial)
}

spec fn is_instance(
  candidate: Candidate,
  layout: Layout,
  capture: Capture,
  allows_partial: Bool,
) -> Bool {
  if candidate.end() <= 0 or candidate.start >= capture.size() { return false }
  frame = layout.sizing.frame_at(capture, candidate.start) else return false
  candidate.size == frame.window.span.size()
    and layout.fits(frame)
    and candidate.score == layout.points(frame)
    and (allows_partial or frame.window.is_complete())
}

// Returns the candidates in order of their ends.
pub fn find_candidates(
  layouts: [Layout],
  capture: Capture,
  allows_partial: Bool,
  chunk_size: Size = usual_chunk_size,
) -> List<Candidate> {
  // Every offset that fits one of the owner's layouts is found, and nothing else is.
  claim every candidate: Candidate {
    result.has(candidate) == is_candidate(candidate, layouts, capture, allows_partial)
  }

  search = Search {
    plans: layouts.map(layout => Plan.new(layout, capture)),
    capture,
    allows_partial,
  }

  prove every candidate: Candidate {
    search.wants(candidate) == is_candidate(candidate, layouts, capture, allows_partial)
  }

  // A candidate belongs to the chunk that has the last byte of its head.
  longest = layouts.map(layout => Int(layout.sizing.head_size)).max() else return []
  chunk_count = (capture.size() + longest).ceil_div(chunk_size)
  prove every candidate: Candidate {
    if search.wants(candidate) { 0 < search.head_end(candidate) <= chunk_count * chunk_size }
  } by {
    head_survives(search, candidate)
  }

  var found = List<Candidate>()
  for first in 0..chunk_count by chunks_at_once {
    // The chunks so far have given every candidate whose head ends in them.
    invariant every candidate: Candidate {
      found.has(candidate)
        == (search.wants(candidate) and search.head_end(candidate) <= first * chunk_size)
    }

    chunks = parallel.filled_by(min(chunks_at_once, chunk_count - first), index => {
      search.in_chunk((first + index) * chunk_size, chunk_size)
    })

    for index, chunk in chunks {
      invariant every candidate: Candidate {
        found.has(candidate)
          == (search.wants(candidate)
            and search.head_end(candidate) <= (first + index) * chunk_size)
      }

      add_in_order(edit found, chunk)
    }
  }

  found
}

// Both lists are in order of their ends. Only a record with a varying field can reach into a later
// chunk, so there's usually little or nothing to sort.
fn add_in_order(edit found: List<Candidate>, chunk: [Candidate]) {
  claim every candidate: Candidate {
    found.has(candidate) == ((old found).has(candidate) or chunk.has(candidate))
  }

  earliest = chunk.first()?.end() else return
  latest = found.last()?.end() else earliest
  from = found.partition_point(candidate => candidate.end() <= earliest)
  to = found.size + chunk.partition_point(candidate => candidate.end() < latest)
  found.extend(chunk)
  spec joined = found
  found[from..to].sort_by_int(candidate => candidate.end() - earliest)
  prove is_permutation(found, joined)
}

fn Search.in_chunk(self, start: Size, size: Size) -> List<Candidate> {
  claim every candidate: Candidate {
    result.has(candidate) == (@wants(candidate) and start < @head_end(candidate) <= start + size)
  }

  var found = List<Candidate>(), survivors = List<Size>()
  for index, plan in @plans {
    invariant every candidate: Candidate {
      found.has(candidate)
        == (@wants(candidate)
          and start < @head_end(candidate) <= start + size
          and candidate.layout < index)
    }

    first = start + 1 - Int(plan.layout.sizing.head_size)
    @try_offsets(index, first, min(first + size, @capture.size()), edit survivors, edit found)
  }

  if @plans.size > 1 or @plans.any(plan => not plan.layout.sizing.is_fixed()) {
    found.sort_by_int(candidate => candidate.end() - start)
  }

  found
}

// Tries one layout at the offsets from `first` up to `limit`. `survivors` is scratch space.
fn Search.try_offsets(
  self,
  index: Size,
  first: Int,
  limit: Int,
  edit survivors: List<Size>,
  edit found: List<Candidate>,
) {
  proved require index < @plans.size and first + @plans[index].layout.sizing.head_size > 0,
    limit <= @capture.size()
  claim every candidate: Candidate {
    found.has(candidate)
      == ((old found).has(candidate) or @wants_in(candidate, index, first, limit))
  }

  if limit <= first { return }
  plan = @plans[index]
  size = Int(plan.layout.sizing.head_size)
  memory = @capture.window(first, limit - first + max_record_size)
  var start = first, memo = Memo.new(plan.layout, memory)
  while start < limit {
    invariant first <= start <= limit
      and memo.covers(plan.layout, @capture, first, limit + max_record_size)
    invariant every candidate: Candidate {
      found.has(candidate)
        == ((old found).has(candidate) or @wants_in(candidate, index, first, start))
    }

    // A head lies wholly inside the run, or else crosses its end and so lacks a byte.
    at = start - first
    run_size = memory.run_end(at) - at
    is_cut = size > run_size
    count = min(if is_cut { run_size } else { run_size - size + 1 }, limit - start)
    if @allows_partial or not is_cut {
      heads = memory.part(at, count + size - 1)
      prove every step in 0..count {
        if is_cut { heads.cell(step) is none or heads.cell(run_size) is none }
      }

      if is_cut or heads.is_complete() {
        @try_heads(index, heads, edit survivors, edit memo, edit found)
      } else {
        // These heads have no surviving byte, so they give no size, and are all of their records.
        prove every candidate: Candidate {
          not @wants_in(candidate, index, start, start + count)
        } by {
          head_survives(self, candidate)
        }
      }
    }

    start += count
  }
}

// Tries one layout at each offset where the window holds its head. Either all those heads lack a
// byte, or none does.
fn Search.try_heads(
  self,
  index: Size,
  heads: Window,
  edit survivors: List<Size>,
  edit memo: Memo,
  edit found: List<Candidate>,
) {
  proved require @can_try(index, heads, memo)
  proved require heads.is_complete()
    or every at in 0..@last_start(index, heads) - heads.span.start + 1 {
      not heads.has(at, @plans[index].layout.sizing.head_size)
    }

  claim every candidate: Candidate {
    found.has(candidate)
      == ((old found).has(candidate)
        or @wants_in(candidate, index, heads.span.start, @last_start(index, heads) + 1))
  }

  (plan, first) = (@plans[index], heads.span.start)
  limit = heads.span.size() - Int(plan.layout.sizing.head_size) + 1
  var at = 0
  while at < limit {
    invariant every candidate: Candidate {
      found.has(candidate)
        == ((old found).has(candidate) or @wants_in(candidate, index, first, first + at))
    }

    var count = limit - at
    if not heads.is_complete() {
      outlook = clue.outlook(plan.clues, plan.layout.partial_needs, heads, at, count)
      count = outlook.count
      if outlook.is_hopeless {
        prove every candidate: Candidate {
          not @wants_in(candidate, index, first + at, first + at + count)
        } by {
          head_is_shown(self, index, heads, candidate)
        }

        at += count
        continue
      }
    }

    count = sieve.sift_window(plan.probes, heads, at, count, edit survivors)

    // The sieve loses no candidate.
    prove every candidate: Candidate {
      if @wants_in(candidate, index, first + at, first + at + count) {
        survivors.has(candidate.start - first - at)
      }
    } by {
      head_is_shown(self, index, heads, candidate)
    }

    spec before = found
    for done, offset in survivors {
      invariant every candidate: Candidate {
        found.has(candidate)
          == (before.has(candidate)
            or (@wants_in(candidate, index, first + at, first + at + count)
              and survivors[..done].has(candidate.start - first - at)))
      }

      @try_offset(index, heads, at + offset, edit memo, edit found)
    }

    at += count
  }
}

inline fn Search.try_offset(
  self,
  index: Size,
  heads: Window,
  at: Size,
  edit memo: Memo,
  edit found: List<Candidate>,
) {
  spec offset = heads.span.start + at
  proved require @can_try(index, heads, memo), offset <= @last_start(index, heads)
  claim every candidate: Candidate {
    found.has(candidate)
      == ((old found).has(candidate) or @wants_in(candidate, index, offset, offset + 1))
  }

  (plan, start) = (@plans[index], heads.span.start + at)
  head = Frame { window: heads.part(at, plan.layout.sizing.head_size) }
  prove if plan.layout.sizing.frame_at(@capture, start) is some(whole) { head.is_remnant_of(whole) }
  if plan.layout.sizing.is_fixed() {
    // Measuring would give the same frame, more slowly.
    @try_frame(index, head, edit memo, edit found)
  } else if not plan.rejects(head) and plan.layout.sizing.measure(@capture, start) is some(frame) {
    @try_frame(index, frame, edit memo, edit found)
  }
}

inline fn Search.try_frame(
  self,
  index: Size,
  frame: Frame,
  edit memo: Memo,
  edit found: List<Candidate>,
) {
  proved require index < @plans.size and memo.serves(@plans[index].layout, frame.window)

  if not @allows_partial and not frame.window.is_complete() { return }
  score = @plans[index].layout.score(frame, edit memo) else return
  span = frame.window.span
  found.push(Candidate {
    start: span.start,
    size: RecordSize(span.size()),
    layout: u16(index),
    score,
  })
}
