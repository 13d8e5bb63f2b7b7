// What each stage of the search has to find.

part of search

// Whether it's a candidate by the plans' copies of the layouts.
spec fn Search.wants(self, candidate: Candidate) -> Bool {
  @plans.get(candidate.layout) is some(plan)
    and is_instance(candidate, plan.layout, @capture, @allows_partial)
}

// The same, for one layout at the offsets from `first` up to `limit`.
spec fn Search.wants_in(self, candidate: Candidate, index: Int, first: Int, limit: Int) -> Bool {
  candidate.layout == index and first <= candidate.start < limit and @wants(candidate)
}

spec fn Search.head_end(self, candidate: Candidate) -> Int {
  candidate.start + (@plans.get(candidate.layout)?.layout.sizing.head_size else 0)
}

// The last offset at which the layout's head fits in the window.
spec fn Search.last_start(self, index: Int, heads: Window) -> Int {
  heads.span.end - (@plans.get(index)?.layout.sizing.head_size else 0)
}

// Whether the window has heads that reach into the capture, and the memo has all of their records.
spec fn Search.can_try(self, index: Int, heads: Window, memo: Memo) -> Bool {
  plan = @plans.get(index) else return false
  last = @last_start(index, heads)
  -plan.layout.sizing.head_size < heads.span.start <= last < @capture.size()
    and @capture.shows(heads)
    and (every at in 0..heads.span.size() {
      heads.cell(at) == @capture.cell(heads.span.start + at)
    })
    and memo.covers(plan.layout, @capture, heads.span.start, last + max_record_size)
}

// A candidate gets past the probes, and if its head is cut, the clues offer what it needs.
proof fn head_is_shown(search: Search, index: Size, heads: Window, candidate: Candidate) {
  require index < search.plans.size
  require every at in 0..heads.span.size() {
    heads.cell(at) == search.capture.cell(heads.span.start + at)
  }

  spec plan = search.plans[index]
  spec at = candidate.start - heads.span.start
  claim if search.wants_in(
    candidate,
    index,
    heads.span.start,
    search.last_start(index, heads) + 1,
  ) {
    (every probe in plan.probes { probe.admits(heads, at) })
      and (heads.has(at, plan.layout.sizing.head_size)
        or clue.offers(plan.clues, heads, at) >= plan.layout.partial_needs)
  }

  if not search.wants_in(candidate, index, heads.span.start, search.last_start(index, heads) + 1) {
    return
  }

  rules = plan.layout.rules
  frame = plan.layout.sizing.frame_at(search.capture, candidate.start) else return

  sizing.frames_are_allowed(plan.layout.sizing, search.capture, candidate.start)
  clue.offers_are_the_most(plan.clues, rules, plan.layout.sizing, frame, heads, at)
}

// Every candidate has a byte of its head left.
proof fn head_survives(search: Search, candidate: Candidate) {
  claim if search.wants(candidate) {
    any offset in candidate.start..search.head_end(candidate) {
      search.capture.cell(offset) is not none
    }
  }

  plan = search.plans.get(candidate.layout) else return
  is_lost = every offset in candidate.start..search.head_end(candidate) {
    search.capture.cell(offset) is none
  }

  if search.wants(candidate) and is_lost {
    sizing.lost_head_has_no_sizes(plan.layout.sizing, search.capture, candidate.start)
  }
}
