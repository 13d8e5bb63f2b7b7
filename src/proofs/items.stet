// Why a text or a list can be read in any window that has its bytes, and a piece at a time.

part of judge

// `other` has the field's bytes as its items from `first` on.
pub proof fn items_decide(test: Test, frame: Frame, other: Window, origin: Int, first: Int) {
  claim if test.items() is some((extent, width))
      and frame.span_of(extent) is some((at, size))
      and size >= 0
      and same_cells(frame.window, at, other, origin + first * width, size / width * width) {
    test.meaning(frame) == verdict_of(
      test.refuses(other, origin, first, first + size / width),
      frame.window.has(at, size / width * width),
    )
  }

  (extent, width) = test.items() else return
  (at, size) = frame.span_of(extent) else return
  count = size / width
  if size < 0 or not same_cells(frame.window, at, other, origin + first * width, count * width) {
    return
  }

  if test is :list(_, legal) {
    same_list(frame.window, at, other, origin, first, count, legal)
    list_is_there(frame.window, at, count, legal)
  }
}

pub proof fn passing_items_are_there(test: Test, frame: Frame) {
  claim if test.items() is some((extent, width)) and test.meaning(frame) == :passed {
    frame.span_of(extent) is some((at, size)) and frame.window.has(at, size / width * width)
  }

  (extent, _) = test.items() else return
  (at, _) = frame.span_of(extent) else return
  items_decide(test, frame, frame.window, at, 0)
}

pub spec fn same_cells(a: Window, a_start: Int, b: Window, b_start: Int, size: Int) -> Bool {
  every at in a_start..a_start + size { a.cell(at) == b.cell(at - a_start + b_start) }
}

proof fn same_list(
  a: Window,
  at: Int,
  b: Window,
  origin: Int,
  first: Int,
  count: Int,
  legal: Legal,
) {
  spec width = legal.number.size

  require count >= 0, same_cells(a, at, b, origin + first * width, count * width)

  claim has_illegal(a, at, 0, count, legal) == has_illegal(b, origin, first, first + count, legal)

  decreases count

  if count == 0 { return }
  same_list(a, at, b, origin, first, count - 1, legal)
  same_number(a, at + (count - 1) * width, b, origin + (first + count - 1) * width, legal)
}

proof fn same_number(a: Window, at: Int, b: Window, start: Int, legal: Legal) {
  require same_cells(a, at, b, start, legal.number.size)
  claim range_meaning(a, at, legal) == range_meaning(b, start, legal)
}

proof fn list_is_there(window: Window, at: Int, count: Int, legal: Legal) {
  spec width = legal.number.size

  require count >= 0

  claim has_illegal(window, at, 0, count, legal)
    or window.has(at, count * width)
      == every item in 0..count { range_meaning(window, at + item * width, legal) != :untested }

  decreases count

  if count > 0 { list_is_there(window, at, count - 1, legal) }
}

// A reading that began at `began` and got to `resume` serves for one that begins at `first`.
pub proof fn reading_resumes(
  test: Test,
  window: Window,
  origin: Int,
  began: Int,
  first: Int,
  resume: Int,
  end: Int,
) {
  require test.clears(window, origin, began, resume), began <= first <= resume
  claim test.refuses(window, origin, first, end) == test.refuses(window, origin, resume, end)
}

pub proof fn readings_join(
  test: Test,
  window: Window,
  origin: Int,
  first: Int,
  middle: Int,
  last: Int,
) {
  require test.clears(window, origin, first, middle), test.clears(window, origin, middle, last)
  claim test.clears(window, origin, first, last)
}
