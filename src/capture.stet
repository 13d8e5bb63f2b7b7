// A memory capture, and which of its bytes can be trusted. The bytes are private, and the only way
// to them is by calls that refuse a missing one.

// A position in the capture, or before or after it.
pub type Offset = Int where -far <= it <= far

const far = 1 << 57

// The offsets from `start` up to `end`, which is left out.
pub data Span { start: Offset, end: Offset } where start <= end

pub fn Span.size(self) -> Int { @end - @start }

spec fn Span.meets(self, other: Span) -> Bool { @start < other.end and other.start < @end }

pub spec fn covers(spans: [Span], offset: Int) -> Bool {
  any span in spans { span.start <= offset < span.end }
}

// `holes` has all that's missing, in order, with at least a byte between each and the next. The
// first is what lies before the capture and the last is what lies after it, so that a record which
// is cut by an end needs no case of its own.
pub type Capture { bytes: [u8], holes: List<Span> }
  claim are_separate(@holes)
  claim every offset in -far..far { 0 <= offset < @bytes.size or covers(@holes, offset) }

spec fn are_separate(holes: [Span]) -> Bool {
  (every hole in holes { hole.start < hole.end }) and every j in 0..holes.size {
    every i in 0..j { holes[i].end < holes[j].start }
  }
}

// The byte at this offset, or none if it's missing.
pub spec fn Capture.cell(self, offset: Int) -> u8? {
  if covers(@holes, offset) or not (0 <= offset < @bytes.size) { none } else { @bytes[offset] }
}

// Whether this could be what's left of the other capture, whatever that has for the missing bytes.
pub spec fn Capture.is_remnant_of(self, whole: Capture) -> Bool {
  every offset: Int { @cell(offset) is none or @cell(offset) == whole.cell(offset) }
}

// The unreadable spans may overlap, and come in any order.
pub fn Capture.new(bytes: [u8], unreadable: [Span]) -> Capture {
  claim result.bytes == bytes
  claim every offset in -far..far {
    covers(result.holes, offset) == (not (0 <= offset < bytes.size) or covers(unreadable, offset))
  }

  claim every offset: Int {
    result.cell(offset)
      == if 0 <= offset < bytes.size and not covers(unreadable, offset) {
        bytes[offset]
      } else {
        none
      }
  }

  outside = [Span { start: -far, end: 0 }, Span { start: bytes.size, end: far }]
  var holes = List<Span>()
  sorted = (outside + unreadable).sorted_by(span => span.start)
  for index, hole in sorted {
    invariant every offset in -far..far { covers(holes, offset) == covers(sorted[..index], offset) }
    invariant every done in holes {
      every later in sorted[index..] { done.start <= later.start }
    }

    if edit holes.last() is some(last) and hole.start <= last.end {
      last.end = max(last.end, hole.end)
    } else if hole.size() > 0 {
      holes.push(hole)
    }
  }

  Capture { bytes, holes }
}

pub fn Capture.size(self) -> Size { @bytes.size }

// The part of a capture that a record would take up. Its methods count from its start.
pub type Window {
  pub readonly span: Span,
  pub readonly holes: [Span],  // Those that reach into it, with their offsets in the capture.
  capture_bytes: [u8],
}
  claim @span.size() <= Size.largest()
  claim are_separate(@holes)
  claim every hole in @holes { hole.start < @span.end and @span.start < hole.end }

  claim every offset in @span.start..@span.end {
    0 <= offset < @capture_bytes.size or covers(@holes, offset)
  }

// The byte at this place in the window, or none if it's missing.
pub spec fn Window.cell(self, at: Int) -> u8? {
  offset = @span.start + at
  is_there =
    0 <= at < @span.size() and 0 <= offset < @capture_bytes.size and not covers(@holes, offset)
  if is_there { @capture_bytes[offset] } else { none }
}

pub spec fn Window.cells(self, at: Int, size: Int) -> [u8?] {
  range_list(at, at + size).map(place => @cell(place))
}

// Whether all of these bytes are there.
pub spec fn Window.has(self, at: Int, size: Int) -> Bool {
  every place in at..at + size { @cell(place) is not none }
}

// Some bytes that are all there.
pub spec fn Window.bytes(self, at: Int, size: Int) -> [u8] {
  range_list(at, at + size).map(place => @cell(place) else 0)
}

// Whether this could be what's left of the other window, whatever that has for the missing bytes.
pub spec fn Window.is_remnant_of(self, whole: Window) -> Bool {
  every at in 0..@span.size() { @cell(at) is none or @cell(at) == whole.cell(at) }
}

pub proof fn same_bytes(damaged: Window, whole: Window, at: Int, size: Int) {
  require damaged.is_remnant_of(whole)
  claim if damaged.has(at, size) {
    whole.has(at, size) and damaged.bytes(at, size) == whole.bytes(at, size)
  }
}

// Whether the window is this capture's own, at its span.
pub spec fn Capture.shows(self, window: Window) -> Bool {
  window.capture_bytes == @bytes and window.holes == @holes.filter(hole => hole.meets(window.span))
}

pub fn Capture.window(self, start: Offset, size: Size) -> Window {
  require start + size <= far
  claim never panics
  claim terminates
  claim result.span == Span { start, end: start + size }
  claim every at in 0..size { result.cell(at) == @cell(start + at) }
  claim @shows(result)

  span = Span { start, end: start + size }
  Window { span, holes: holes_in(span, @holes), capture_bytes: @bytes }
}

// A smaller window is quicker to read, since it has fewer holes to look through.
pub inline fn Window.part(self, at: Size, size: Size) -> Window {
  require at <= @span.size() - size
  claim result.span == Span { start: @span.start + at, end: @span.start + at + size }
  claim every place in 0..size { result.cell(place) == @cell(at + place) }
  claim every capture: Capture {
    if capture.shows(self) { capture.shows(result) }
  } by {
    if capture.shows(self) { narrowing(capture.holes, @span, result.span) }
  }

  span = Span { start: @span.start + at, end: @span.start + at + size }
  Window { span, holes: holes_in(span, @holes), capture_bytes: @capture_bytes }
}

proof fn narrowing(holes: [Span], outer: Span, inner: Span) {
  require outer.start <= inner.start, inner.end <= outer.end
  claim holes.filter(hole => hole.meets(outer)).filter(hole => hole.meets(inner))
    == holes.filter(hole => hole.meets(inner))

  if holes.size > 0 { narrowing(holes[..holes.size - 1], outer, inner) }
}

inline fn holes_in(span: Span, holes: [Span]) -> [Span] {
  proved require are_separate(holes)
  claim result == holes.filter(hole => hole.meets(span))
  claim are_separate(result)

  first = holes.partition_point(hole => hole.end <= span.start)

  // Most windows have one hole or none, but a long one can have thousands.
  var reach = 0
  while first + reach < holes.size and holes[first + reach].start < span.end {
    reach = 2 * reach + 1
  }

  if reach <= 1 { return holes[first..first + reach] }
  near = holes[first..min(first + reach, holes.size)]
  near[..near.partition_point(hole => hole.start < span.end)]
}

pub fn Window.is_complete(self) -> Bool {
  claim if @span.size() > 0 { result == @has(0, @span.size()) }

  prove if @holes.first() is some(hole) and @span.size() > 0 {
    @cell(max(hole.start - @span.start, 0)) is none
  }

  @holes.is_empty()
}

// A stretch of a window that's all there, and has `bytes`, or else is all missing.
pub data Run { end: Size, bytes: [u8]? }

// Returns the run from this place on, and so where the next hole begins or this one ends.
pub inline fn Window.run_at(self, at: Size) -> Run {
  require at < @span.size()
  claim at < result.end <= @span.size()
  claim every place in at..result.end { (@cell(place) is none) == (result.bytes is none) }
  claim if result.bytes is some(bytes) {
    bytes.size == result.end - at
      and every index in 0..bytes.size { @cell(at + index) == bytes[index] }
  }

  // It's the whole run.
  claim result.end == @span.size() or (@cell(result.end) is none) != (result.bytes is none)

  start = @span.start + at
  next = first_ending_after(start, @holes)
  if next is some(hole) and hole.start <= start {
    return Run { end: min(hole.end, @span.end) - @span.start, bytes: none }
  }

  end = next?.start else @span.end
  Run { end: end - @span.start, bytes: @capture_bytes[start..end] }
}

// Returns none if any of these bytes is missing.
pub inline fn Window.read(self, at: Size, size: Size) -> [u8]? {
  require size > 0, at <= @span.size() - size
  claim (result is not none) == @has(at, size)
  claim if result is some(bytes) {
    bytes == @bytes(at, size) and every index in 0..size { @cell(at + index) == bytes[index] }
  }

  (start, end) = (@span.start + at, @span.start + at + size)
  if not @holes.is_empty()
      and first_ending_after(start, @holes) is some(hole)
      and hole.start < end {
    prove @cell(max(hole.start, start) - @span.start) is none
    return none
  }

  @capture_bytes[start..end]
}

inline fn first_ending_after(offset: Int, holes: [Span]) -> Span? {
  proved require are_separate(holes)
  claim if result is some(hole) { holes.has(hole) and offset < hole.end }
  claim every other in holes {
    other.end <= offset or (result is some(hole) and hole.start <= other.start)
  }

  holes.get(holes.partition_point(hole => hole.end <= offset))
}

pub fn Window.byte(self, at: Size) -> u8? {
  claim result == @cell(at)

  (try @read(at, 1))[0]
}

// Returns the value of the bytes that are there, if they all have the same one, as in memory that's
// erased or zeroed.
pub fn Window.fill(self) -> u8? {
  claim every value: u8 {
    (result == value)
      == ((any at in 0..@span.size() { @cell(at) == value })
        and every at in 0..@span.size() { @cell(at) is none or @cell(at) == value })
  }

  var first: u8? = none, at: Size = 0
  while at < @span.size() {
    invariant every done in 0..at { @cell(done) is none or @cell(done) == first }
    invariant first is none or any done in 0..at { @cell(done) == first }

    run = @run_at(at)
    if run.bytes is some(bytes) {
      if first is none { first = bytes[0] }
      if first != bytes[0] or not is_uniform(bytes) { return none }
    }

    at = run.end
  }

  first
}

// Returns the first place from `start` whose byte is there and isn't `value`, or else the size.
pub fn Window.find_other(self, start: Size, value: u8) -> Size {
  require start <= @span.size()
  claim start <= result <= @span.size()
  claim every place in start..result { @cell(place) is none or @cell(place) == value }
  claim result == @span.size() or (@cell(result) is some(byte) and byte != value)

  var at = start
  while at < @span.size() {
    invariant every done in start..at { @cell(done) is none or @cell(done) == value }

    run = @run_at(at)
    if run.bytes is some(bytes) and bytes.find_where(byte => byte != value) is some(index) {
      return at + index
    }

    at = run.end
  }

  @span.size()
}

// Comparing each byte with the next lets them be taken many at a time.
fn is_uniform(bytes: [u8]) -> Bool {
  require bytes.size > 0
  claim result == every byte in bytes { byte == bytes[0] }

  bytes[1..] == bytes[..bytes.size - 1]
}

// Whether two of the bytes that are there differ.
pub spec fn Window.is_varied(self) -> Bool {
  any i in 0..@span.size() {
    any j in 0..@span.size() { @cell(i) is some(a) and @cell(j) is some(b) and a != b }
  }
}

// A window is blank if the bytes that are there all have one value, or if there are none.
pub fn Window.is_blank(self) -> Bool {
  claim result != @is_varied()

  var at: Size = 0
  while at < @span.size() {
    run = @run_at(at)
    if run.bytes is not none { return @fill() is not none }
    at = run.end
  }

  true
}
