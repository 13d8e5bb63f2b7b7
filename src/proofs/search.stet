// What each stage of the search has to find.

part of search

// Whether it's a candidate by the plans' copies of the layouts.
spec fn Search.wants(self, candidate: Candidate) -> Bool {
  @plans.get(candidate.layout) is some(plan)
    and is_instance(candidate, plan.layout, @capture, @allows_partial)
}

// The same, for one layout at the offsets from `first` up to `limit`.
spec fn Search.wants_in(self, candidate: Candidate, index: Int, first: Int, limit: Int) -> Bool {
  candidate.layout == index and first <= candidate.start < limit and @wants(candidate)
}

spec fn Search.head_end(self, candidate: Candidate) -> Int {
  candidate.start + (@plans.get(candidate.layout)?.layout.sizing.head_size else 0)
}

// Every candidate has a byte of its head left.
proof fn head_survives(search: Search, candidate: Candidate) {
  claim if search.wants(candidate) {
    any offset in candidate.start..search.head_end(candidate) {
      search.capture.cell(offset) is not none
    }
  }

  plan = search.plans.get(candidate.layout) else return
  is_lost = every offset in candidate.start..search.head_end(candidate) {
    search.capture.cell(offset) is none
  }

  if search.wants(candidate) and is_lost {
    sizing.lost_head_has_no_sizes(plan.layout.sizing, search.capture, candidate.start)
  }
}
