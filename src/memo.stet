// Remembers how far each long text and list has been read. A field at one offset has nearly all the
// bytes that it had at the last, so reading it afresh at each would take the square of its size.

part of layout

// A shorter field is quicker to read again.
const long_size = 64

// The items from `first` up to `resume` can't help to fail a rule.
data Cleared { first: Size, resume: Size }

// `memory` has every place where a record could lie. A list can be read in as many ways as an item
// has bytes, so `cleared` goes by the index of the rule and by where in `memory` its item 0 begins.
pub type Memo { rules: [Rule], memory: Window, cleared: Map<(Size, Size), Cleared> = Map() }
  claim every (index, origin), items in @cleared {
    index < @rules.size and @rules[index].test.clears(@memory, origin, items.first, items.resume)
  }

pub fn Memo.new(layout: Layout, memory: Window) -> Memo { Memo { rules: layout.rules, memory } }

pub spec fn Memo.serves(self, layout: Layout, window: Window) -> Bool {
  identical(@rules, layout.rules[..]) and every at in 0..window.span.size() {
    window.cell(at) == @memory.cell(window.span.start - @memory.span.start + at)
  }
}

// Whether it's a text or a list that should only be judged through a Memo.
pub fn Test.is_long(self) -> Bool {
  @items() is some((extent, _)) and extent.fixed_size() is some(size) and size >= long_size
}

inline fn Memo.verdict(edit self, index: Size, frame: Frame) -> Verdict {
  claim result == @rules[index].test.meaning(frame)

  test = @rules[index].test
  if test.items() is some((extent, width))
      and frame.locate_extent(extent) is some((at, size))
      and size >= long_size {
    start = frame.window.span.start - @memory.span.start + at
    (first, count) = (start / width, size / width)
    if @refuses(index, start % width, first, first + count) { return :failed }
    return passed_if_there(frame.window, at, count * width)
  }

  test.verdict(frame)
}

fn Memo.refuses(edit self, index: Size, origin: Size, first: Size, end: Size) -> Bool {
  claim result == @rules[index].test.refuses(@memory, origin, first, end)

  edit items = @cleared.get_or_insert((index, origin), Cleared { first, resume: first })
  if not (items.first <= first <= items.resume) { items = Cleared { first, resume: first } }
  if end <= items.resume { return false }

  reading = @rules[index].test.read_items(@memory, origin, items.resume, end)
  items.resume = reading.resume
  reading.is_wrong
}
