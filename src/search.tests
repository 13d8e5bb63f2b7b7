import codec
import random
import ./capture { Span }
import ./layout_file

const pair = "record pair\nsync: marker a5 5a\nvalue: u16le in 0..999"

fn starts(layouts: Str, bytes: [u8], unreadable: [Span] = [], partial: Bool = true) -> List<Int> {
  found = find_candidates(layout_file.parse(layouts), Capture.new(bytes, unreadable), partial)
  found.map(candidate => Int(candidate.start))
}

test "records are found at any alignment, up to the last byte" {
  expect starts(pair, [0xa5, 0x5a, 1, 0, 9, 0xa5, 0x5a, 2, 0]) == [0, 5]
  expect starts(pair, []) == []
}

test "a record may be cut by either end or by a hole, unless only complete ones are wanted" {
  bytes: List<u8> = [1, 0, 0xa5, 0x5a, 0xff, 0xff, 0xa5, 0x5a, 1, 0, 0xa5, 0x5a, 7]
  (layouts, holes) = ("{pair}\npartial needs 6", [Span { start: 4, end: 6 }])
  expect starts(layouts, bytes, holes) == [-2, 2, 6, 10]
  expect starts(layouts, bytes, holes, partial: false) == [6]
}

test "a long record that's cut short is found, wherever the chunks end" {
  size = each(40, 300, 65_535)
  layouts = layout_file.parse("record long\nsync: marker a5 5a\nrest: bytes {size - 2}")
  capture = Capture.new([1, 0xa5, 0x5a], [])
  expect find_candidates(layouts, capture, true, each(1, 7, 64, usual_chunk_size))
    == [Candidate { start: 1, size: u16(size), layout: 0, score: 16 }]
}

test "each of hundreds of layouts gets its own records" {
  markers = List.filled_by(300, index => concat([[u8(0xee)], u16(index).be_bytes()]))
  text = List.filled_by(300, index => "record r{index}\nm: marker {codec.hex(markers[index])}")
  bytes = markers.flat_map(marker => marker)
  found = find_candidates(layout_file.parse(text.join("\n")), Capture.new(bytes, []), false)
  expect found.map(candidate => (Int(candidate.start), Int(candidate.layout)))
    == List.filled_by(300, index => (3 * index, Int(index)))
}

test "candidates that end together come in the order of their layouts" {
  layouts =
    layout_file.parse("record a\nx: marker 02\nrecord b\nx: marker 01 02\nrecord c\nx: u8 in 2")
  found = find_candidates(layouts, Capture.new([1, 2], []), false)
  expect found.map(candidate => Int(candidate.layout)) == [0, 1, 2]
}

// Every layout at every offset, with no plan, sieve or chunks, and nothing remembered between them.
fn plain_search(layouts: [Layout], capture: Capture, allows_partial: Bool) -> List<Candidate> {
  var found = List<Candidate>()
  for index, layout in layouts {
    // This begins well before the fast search does.
    for start in -20 - Int(layout.sizing.head_size)..capture.size() {
      frame = layout.sizing.measure(capture, start) else continue
      if not allows_partial and not frame.window.is_complete() { continue }
      var memo = Memo.new(layout.rules, frame.window)
      score = layout.score(frame, edit memo) else continue
      found.push(Candidate {
        start,
        size: u16(frame.window.span.size()),
        layout: u16(index),
        score,
      })
    }
  }

  found.sorted_by(candidate => candidate.end())
}

// Candidates that end together only have a set order if no layout has a varying field.
fn expect_same_as_plain(
  layouts: [Layout],
  capture: Capture,
  allows_partial: Bool,
  chunk_size: Size,
) {
  var found = find_candidates(layouts, capture, allows_partial, chunk_size)
  expect found.map(candidate => candidate.end()).is_sorted()
  if not layouts.all(layout => layout.sizing.is_fixed()) {
    found.sort_by(candidate => (candidate.end(), candidate.layout, candidate.start))
  }

  expect found == plain_search(layouts, capture, allows_partial)
}

// These are loose, so that each fits in many places by chance.
const loose = """
  record marked
    sync: marker 41
    level: i16be in -300..300
    prefer level in 0..1
  record named
    pad: bytes 4
    name: text 3
    ratio: f32le in -1e30..-1, 0..1e-30
  record bare
    a: u8
    b: u8
    require a == b + 1
  record tiny
    kind: u8 in 0xc0
  """

fn drawn_memory(seed: u32, size: u8, holes: [(u8, u8)]) -> (List<u8>, List<Span>) {
  var rng = random.new(Int(seed)), bytes = List<u8>()
  for _ in 0..2 * Int(size) { bytes.push([u8(0), 1, 0x41, 0xc0, 0xff][rng.below(5)]) }
  unreadable = holes.first_items(3)
    .map(((at, length)) => { Span { start: Int(at), end: Int(at) + Int(length % 16) } })

  (bytes, unreadable)
}

test "the fast search agrees with the plain one on fixed layouts" (
  seed: u32,
  size: u8,
  holes: List<(u8, u8)>,
  chunk: u8,
  allows_partial: Bool,
) {
  (bytes, unreadable) = drawn_memory(seed, size, holes)
  (layouts, capture) = (layout_file.parse(loose), Capture.new(bytes, unreadable))
  expect_same_as_plain(layouts, capture, allows_partial, Int(chunk) + 1)
  expect_same_as_plain(layouts, capture, allows_partial, usual_chunk_size)
}

const loose_varying = """
  record counted
    sync: marker 41
    count: u8
    body: bytes count
    end: u8 in 0..0x7f
  record twice
    first: i8 in -1..1
    one: bytes first
    second: u8
    two: bytes second % 7 + first
    prefer sum8(one..two) < 9
  """

test "the fast search agrees with the plain one on varying fields, across chunks" (
  seed: u32,
  size: u8,
  holes: List<(u8, u8)>,
  chunk: u8,
  allows_partial: Bool,
) {
  (bytes, unreadable) = drawn_memory(seed, size, holes)
  (layouts, capture) = (layout_file.parse(loose_varying), Capture.new(bytes, unreadable))
  for count in 1..=layouts.size {
    expect_same_as_plain(layouts[..count], capture, allows_partial, Int(chunk) + 1)
  }
}

// Each has a long field that can be cut while the rest earns enough for a partial record.
const loose_long = """
  record texts
    first: text 70
    second: text 66
    partial needs 1
  record lists
    wide: u24be[23] in 0..0x41ffff
    narrow: i16le[35]
    end: u8 in 0..0x41
    prefer narrow in 0..0x4100, 0x4141
    partial needs 1
  record counted
    first: text 65
    count: u8
    items: u16be[count] in 0..0x4141
    end: u8 in 0..0x41
    partial needs 1
  """

// Long runs of one byte, so that long fields often pass.
fn drawn_runs(seed: u32) -> List<u8> {
  var rng = random.new(Int(seed)), bytes = List<u8>()
  while bytes.size < 300 {
    bytes.grow_by(
      1 + rng.below([2, 150][rng.below(2)]),
      [u8(0), 0x41, 0x41, 0x21, 0xc0][rng.below(5)],
    )
  }

  bytes
}

test "the fast search agrees with the plain one on long texts and lists, wherever they're cut" (
  seed: u32,
  holes: List<(u8, u8)>,
  chunk: u8,
) {
  unreadable = holes.first_items(4)
    .map(((at, length)) => Span { start: Int(at), end: Int(at) + Int(length % 90) })
  (layouts, bytes) = (layout_file.parse(loose_long), drawn_runs(seed))
  capture = Capture.new(bytes, unreadable)
  expect_same_as_plain(layouts, capture, true, 2 * Int(chunk) + 1)
}

type Needs = Int where 1 <= it <= 40

test "the fast search agrees with the plain one whatever a partial record needs and has left" (
  seed: u32,
  size: u8,
  holes: List<(u8, u8)>,
  chunk: u8,
  needs: Needs,
) {
  text = """
    record ends
      first: u8
      sync: marker 41
      gap: bytes 9
      level: i16be in -300..300, 0x4141
      name: text 2
      last: u8
      require first <= last score 5
      require sum8(gap) != 7 score 11
      require first != 1 or last != 1 score 3
      partial needs {needs}
    record counted
      count: u8
      gap: bytes 5
      flag: u8 in 0..0x41
      body: text count % 8
      end: u8 in 0..0x7f score 9
      require xor8(gap..body) != 7 score 12
      partial needs {needs}
    """
  (bytes, unreadable) = drawn_memory(seed, size, holes)
  (layouts, capture) = (layout_file.parse(text), Capture.new(bytes, unreadable))
  expect_same_as_plain(layouts, capture, true, Int(chunk) + 1)
}
