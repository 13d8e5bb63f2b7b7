// Tries one layout at a row of offsets, in four stages:
//
// - `run` divides the offsets where the layout's head begins or ceases to lack a byte.
// - `sift_heads` rules out most of those offsets in bulk, by the clues and the probes.
// - `examine_head` works out the size of the record at one that's left.
// - `keep_if_it_fits` scores that record.
//
// A `start` or an `end` is an offset in the capture, and an `at` is a place in a window.

part of search

// `memory` has every byte that a record at one of the `offsets` could take up. The candidates are
// added to `found`, as being of layout number `index`.
type Scan {
  index: Size,
  plan: read Plan,
  capture: read Capture,
  allows_partial: Bool,
  offsets: Span,
  memory: Window,
  memo: Memo,
  found: List<Candidate>,
}
  claim @plan.loses_no_record()
  claim -@plan.layout.sizing.head_size < @offsets.start and @offsets.end <= @capture.size()
  claim is_view(@memory, @capture)
    and @memory.span == Span { start: @offsets.start, end: @offsets.end + max_record_size }
  claim @memo.covers(@plan.layout.rules, @capture, @offsets.start, @offsets.end + max_record_size)

fn Scan.new(search: Search, index: Size, offsets: Span, take found: List<Candidate>) -> Scan {
  proved require index < search.plans.size
  proved require -search.plans[index].layout.sizing.head_size < offsets.start,
    offsets.end <= search.capture.size()

  (plan, capture) = (search.plans[index], search.capture)
  memory = capture.window(offsets.start, offsets.size() + max_record_size)
  memo = Memo.new(plan.layout.rules, memory)
  Scan { index, plan, capture, allows_partial: search.allows_partial, offsets, memory, memo, found }
}

fn Scan.head_size(self) -> Int { @plan.layout.sizing.head_size }

// `survivors` is scratch space for the sieve.
fn Scan.run(edit self, edit survivors: List<Size>) {
  claim @has_added(old @found, @offsets.start, @offsets.end)

  head_size = @head_size()
  var start = @offsets.start
  while start < @offsets.end {
    invariant @offsets.start <= start <= @offsets.end
    invariant @has_added(old @found, @offsets.start, start)

    // A head lies wholly inside the run, or else crosses its end and so lacks a byte.
    at = start - @offsets.start
    run = @memory.run_at(at)
    run_size = run.end - at
    is_cut = head_size > run_size
    count = min(if is_cut { run_size } else { run_size - head_size + 1 }, @offsets.end - start)
    if not is_cut and run.bytes is none {
      // These heads have no surviving byte, so they give no size, and are all of their records.
      prove every candidate: Candidate { not @wants(candidate, start, start + count) } by {
        head_survives(candidate, @plan.layout, @capture, @allows_partial)
      }
    } else if @allows_partial or not is_cut {
      heads = @memory.part(at, count + head_size - 1)
      prove every step in 0..count {
        if is_cut { heads.cell(step) is none or heads.cell(run_size) is none }
      }

      @sift_heads(heads, edit survivors)
    }

    start += count
  }
}

// Tries each offset where the window holds a head. Either all those heads lack a byte, or none
// does.
fn Scan.sift_heads(edit self, heads: Window, edit survivors: List<Size>) {
  proved require @can_try(heads)
  proved require heads.is_complete()
    or every at in 0..@head_count(heads) { not heads.has(at, @head_size()) }
  claim @has_added(old @found, heads.span.start, heads.span.start + @head_count(heads))

  head_count = @head_count(heads)
  var at = 0
  while at < head_count {
    invariant @has_added(old @found, heads.span.start, heads.span.start + at)

    spec start = heads.span.start + at
    var count = head_count - at
    if not heads.is_complete() {
      outlook = clue.outlook(@plan.clues, @plan.layout.partial_needs, heads, at, count)
      count = outlook.count
      if outlook.is_hopeless {
        prove every candidate: Candidate { not @wants(candidate, start, start + count) } by {
          head_is_shown(self, heads, candidate)
        }

        at += count
        continue
      }
    }

    count = sieve.sift_window(@plan.probes, heads, at, count, edit survivors)

    // The sieve loses no candidate.
    prove every candidate: Candidate {
      if @wants(candidate, start, start + count) { survivors.has(candidate.start - start) }
    } by {
      head_is_shown(self, heads, candidate)
    }

    spec before = @found
    for done, step in survivors {
      invariant every candidate: Candidate {
        @found.has(candidate)
          == (before.has(candidate)
            or (@wants(candidate, start, start + count)
              and survivors[..done].has(candidate.start - start)))
      }

      @examine_head(heads, at + step)
    }

    at += count
  }
}

// How many heads the window holds.
fn Scan.head_count(self, heads: Window) -> Int { heads.span.size() - @head_size() + 1 }

inline fn Scan.examine_head(edit self, heads: Window, at: Size) {
  proved require @can_try(heads), at < @head_count(heads)
  claim @has_added(old @found, heads.span.start + at, heads.span.start + at + 1)

  (sizing, start) = (@plan.layout.sizing, heads.span.start + at)
  head = Frame { window: heads.part(at, sizing.head_size) }
  prove if sizing.frame_at(@capture, start) is some(whole) { head.is_remnant_of(whole) }
  if sizing.is_fixed() {
    // Measuring would give the same frame, more slowly.
    @keep_if_it_fits(head)
  } else if not @plan.rejects(head) and sizing.measure(@capture, start) is some(frame) {
    @keep_if_it_fits(frame)
  }
}

inline fn Scan.keep_if_it_fits(edit self, frame: Frame) {
  proved require @memo.serves(@plan.layout.rules, frame.window)

  if not @allows_partial and not frame.window.is_complete() { return }
  score = @plan.layout.score(frame, edit @memo) else return
  span = frame.window.span
  @found.push(Candidate {
    start: span.start,
    size: RecordSize(span.size()),
    layout: u16(@index),
    score,
  })
}
