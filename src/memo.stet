// Remembers how far each long text and list has been read. A field at one offset has nearly all the
// bytes that it had at the last, so reading it afresh at each would take the square of its size.
// Only the search uses a memo. The plan's sample and the reports judge too few offsets to need one.

import ./capture { Capture, Window }
import ./frame { Frame }
import ./judge
import ./rule { Rule }
import ./verdict { Verdict }

// A field with fewer bytes in this record is quicker to read again.
pub const long_size = 64

// The items from `first` up to `resume` can't help to fail a rule.
data Cleared { first: Size, resume: Size }

// `memory` has every place where a record could lie. A list can be read in as many ways as an item
// has bytes, so `cleared` goes by the index of the rule and by where in `memory` its item 0 begins.
pub type Memo { rules: [Rule], memory: Window, cleared: Map<(Size, Size), Cleared> = Map() }
  claim every (index, origin), items in @cleared {
    index < @rules.size and @rules[index].test.clears(@memory, origin, items.first, items.resume)
  }

pub fn Memo.new(rules: [Rule], memory: Window) -> Memo { Memo { rules, memory } }

// Whether it can judge this window by these rules.
pub spec fn Memo.serves(self, rules: [Rule], window: Window) -> Bool {
  identical(@rules, rules) and @has_cells_of(window)
}

// The same for any window of the capture that lies between these offsets.
pub spec fn Memo.covers(self, rules: [Rule], capture: Capture, start: Int, end: Int) -> Bool {
  identical(@rules, rules) and every offset in start..end {
    capture.cell(offset) == @memory.cell(offset - @memory.span.start)
  }
}

pub spec fn Memo.has_cells_of(self, window: Window) -> Bool {
  judge.same_cells(window, 0, @memory, window.span.start - @memory.span.start, window.span.size())
}

pub inline fn Memo.verdict(edit self, index: Size, frame: Frame) -> Verdict {
  proved require index < @rules.size and @has_cells_of(frame.window)
  claim result == @rules[index].test.meaning(frame)

  test = @rules[index].test
  (_, width) = test.items() else return test.verdict(frame)
  test.items_verdict(frame, (at, count) => {
    if count * width < long_size { return test.has_wrong_item(frame, at, count) }
    if at + count * width > frame.window.span.size() { panic("a field lies inside its record") }

    place = frame.window.span.start - @memory.span.start + at
    (origin, first) = (place % width, place / width)
    proof judge.items_decide(test, frame, @memory, origin, first)
    @refuses(index, origin, first, first + count)
  })
}

fn Memo.refuses(edit self, index: Size, origin: Size, first: Size, end: Size) -> Bool {
  proved require index < @rules.size
  claim result == @rules[index].test.refuses(@memory, origin, first, end)

  edit items = @cleared.get_or_insert((index, origin), Cleared { first, resume: first })
  if not (items.first <= first <= items.resume) { items = Cleared { first, resume: first } }
  test = @rules[index].test

  // What's been cleared can be skipped, though that reading began at an earlier item.
  proof judge.reading_resumes(test, @memory, origin, items.first, first, items.resume, end)
  if end <= items.resume { return false }

  reading = test.read_items(@memory, origin, items.resume, end)
  proof judge.readings_join(test, @memory, origin, items.first, items.resume, reading.resume)
  items.resume = reading.resume
  reading.is_wrong
}
