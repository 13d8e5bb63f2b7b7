// What each stage of the search has to find.

part of search

// Whether it's a candidate by the plans' copies of the layouts.
spec fn Search.wants(self, candidate: Candidate) -> Bool {
  @plans.get(candidate.layout) is some(plan)
    and is_instance(candidate, plan.layout, @capture, @allows_partial)
}

spec fn Search.head_end(self, candidate: Candidate) -> Int {
  candidate.start + (@plans.get(candidate.layout)?.layout.sizing.head_size else 0)
}

// Whether it's a candidate of the scan's layout, at an offset from `start` up to `end`.
spec fn Scan.wants(self, candidate: Candidate, start: Int, end: Int) -> Bool {
  candidate.layout == @index
    and start <= candidate.start < end
    and is_instance(candidate, @plan.layout, @capture, @allows_partial)
}

// Whether it has found just those candidates, besides the ones that it had before.
spec fn Scan.has_added(self, before: [Candidate], start: Int, end: Int) -> Bool {
  every candidate: Candidate {
    @found.has(candidate) == (before.has(candidate) or @wants(candidate, start, end))
  }
}

// Whether the window is the capture's own, and so has the same bytes.
spec fn is_view(window: Window, capture: Capture) -> Bool {
  capture.shows(window) and every at in 0..window.span.size() {
    window.cell(at) == capture.cell(window.span.start + at)
  }
}

// Whether the window holds some heads, all at offsets that the scan is for.
spec fn Scan.can_try(self, heads: Window) -> Bool {
  end = heads.span.end - @plan.layout.sizing.head_size + 1
  @offsets.start <= heads.span.start < end <= @offsets.end and is_view(heads, @capture)
}

// A candidate gets past the probes, and if its head is cut, the clues offer what it needs.
proof fn head_is_shown(scan: Scan, heads: Window, candidate: Candidate) {
  require scan.can_try(heads)

  spec layout = scan.plan.layout
  spec at = candidate.start - heads.span.start
  spec is_wanted =
    scan.wants(candidate, heads.span.start, heads.span.end - layout.sizing.head_size + 1)
  claim if is_wanted {
    (every probe in scan.plan.probes { probe.admits(heads, at) })
      and (heads.has(at, layout.sizing.head_size)
        or clue.offers(scan.plan.clues, heads, at) >= layout.partial_needs)
  }

  if not is_wanted { return }
  frame = layout.sizing.frame_at(scan.capture, candidate.start) else return

  sizing.frames_are_allowed(layout.sizing, scan.capture, candidate.start)
  clue.offers_are_the_most(scan.plan.clues, layout.rules, layout.sizing, frame, heads, at)
}

// Every candidate has a byte of its head left.
proof fn head_survives(
  candidate: Candidate,
  layout: Layout,
  capture: Capture,
  allows_partial: Bool,
) {
  spec head_end = candidate.start + layout.sizing.head_size
  claim if is_instance(candidate, layout, capture, allows_partial) {
    any offset in candidate.start..head_end { capture.cell(offset) is not none }
  }

  is_lost = every offset in candidate.start..head_end { capture.cell(offset) is none }
  if is_instance(candidate, layout, capture, allows_partial) and is_lost {
    sizing.lost_head_has_no_sizes(layout.sizing, capture, candidate.start)
  }
}
