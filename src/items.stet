// Judges a text or a list. Its items are read a run of surviving or missing bytes at a time.
// They're numbered from `origin`, a place in the window, and those from `first` up to `end` are
// read.

part of judge

// Every text and list is judged here. `is_wrong` is given where its items begin and how many there
// are, and has to answer as `has_wrong_item` would. A memo can do that without reading them all.
pub inline fn Test.items_verdict(self, frame: Frame, is_wrong: fn(Size, Size) -> Bool) -> Verdict {
  (extent, width) = @items() else panic("a text or a list has items")
  (at, size) = frame.locate_extent(extent) else return :untested
  count = size / width
  if is_wrong(at, count) { return :failed }
  if count == 0 or frame.window.read(at, count * width) is not none { :passed } else { :untested }
}

pub inline fn Test.has_wrong_item(self, frame: Frame, at: Size, count: Size) -> Bool {
  claim if @items() is some((extent, width))
      and frame.span_of(extent) is some((start, size))
      and start == at
      and size >= 0
      and size / width == count {
    @meaning(frame) == verdict_of(result, frame.window.has(at, count * width))
  }

  proof items_decide(self, frame, frame.window, at, 0)
  @read_items(frame.window, at, 0, count).is_wrong
}

// A longer reading, or one that begins at a later item, can take up from item `resume`.
pub data Reading { is_wrong: Bool, resume: Size }

// Whether these items would fail the test, if they were all of its field.
pub spec fn Test.refuses(self, window: Window, origin: Int, first: Int, end: Int) -> Bool {
  if self is :list(_, legal) {
    has_illegal(window, origin, first, end, legal)
  } else {
    is_spoiled(window, origin + first, origin + end)
  }
}

// Whether the items before `resume` can't help to fail the test.
pub spec fn Test.clears(self, window: Window, origin: Int, first: Int, resume: Int) -> Bool {
  first <= resume
    and if self is :list(_, legal) {
      not has_illegal(window, origin, first, resume, legal)
    } else {
      text_resumes(window, origin + first, origin + resume)
    }
}

spec fn has_illegal(window: Window, origin: Int, first: Int, end: Int, legal: Legal) -> Bool {
  any item in first..end {
    range_meaning(window, origin + item * legal.number.size, legal) == :failed
  }
}

spec fn is_spoiled(window: Window, start: Int, end: Int) -> Bool {
  any at in start..end {
    window.cell(at) is some(byte)
      and byte != 0
      and (byte < 0x20 or byte > 0x7e or any earlier in start..at { window.cell(earlier) == 0 })
  }
}

// If the padding has begun, the byte at `resume` has to show that.
spec fn text_resumes(window: Window, start: Int, resume: Int) -> Bool {
  not is_spoiled(window, start, resume)
    and every at in start..resume { window.cell(at) != 0 or window.cell(resume) == 0 }
}

pub inline fn Test.read_items(
  self,
  window: Window,
  origin: Size,
  first: Size,
  end: Size,
) -> Reading {
  require first <= end
  claim result.is_wrong == @refuses(window, origin, first, end)
  claim @clears(window, origin, first, result.resume)

  if self is :list(_, legal) { return read_list(window, origin, first, end, legal) }
  reading = read_text(window, origin + first, origin + end)
  Reading { ..reading, resume: reading.resume - origin }
}

fn read_list(window: Window, origin: Size, first: Size, end: Size, legal: Legal) -> Reading {
  require first <= end
  claim result.is_wrong == has_illegal(window, origin, first, end, legal)
  claim first <= result.resume and not has_illegal(window, origin, first, result.resume, legal)

  width = legal.number.size
  var item = first
  while item < end {
    invariant first <= item <= end and not has_illegal(window, origin, first, item, legal)

    // These are the items that lie in one run, or else the one that crosses its end.
    at = origin + item * width
    run = window.run_at(at)
    count = max(min((run.end - at) / width, end - item), 1)
    if run.bytes is some(bytes) and bytes.size >= width {
      for index in 0..count {
        invariant not has_illegal(window, origin, first, item + index, legal)

        stored = bytes[index * width..(index + 1) * width]
        prove window.has(origin + (item + index) * width, width)
        prove stored == window.bytes(origin + (item + index) * width, width)
        if not legal.accepts(stored) { return Reading { is_wrong: true, resume: item + index } }
      }
    } else if cut_verdict(window, at, legal) is :failed {
      // If there are several, they've lost every byte, so the first speaks for them all.
      return Reading { is_wrong: true, resume: item }
    }

    item += count
  }

  Reading { is_wrong: false, resume: end }
}

inline fn read_text(window: Window, start: Size, end: Size) -> Reading {
  require start <= end
  claim result.is_wrong == is_spoiled(window, start, end)
  claim start <= result.resume and text_resumes(window, start, result.resume)

  var at = start, resume = start, has_ended = false
  while at < end {
    run = window.run_at(at)
    run_end = min(run.end, end)
    if run.bytes is some(bytes) {
      for index, byte in bytes[..run_end - at] {
        invariant is_read_to(window, start, at + index, resume, has_ended)

        if byte == 0 {
          has_ended = true
        } else if has_ended or not is_printable(byte) {
          return Reading { is_wrong: true, resume }
        }

        resume = at + index
      }
    }

    at = run_end
  }

  Reading { is_wrong: false, resume }
}

// What `read_text` knows of the bytes before `at`.
spec fn is_read_to(window: Window, start: Int, at: Int, resume: Int, has_ended: Bool) -> Bool {
  start <= resume <= at
    and not is_spoiled(window, start, at)
    and has_ended == (any earlier in start..at { window.cell(earlier) == 0 })
    and (not has_ended or window.cell(resume) == 0)
}
