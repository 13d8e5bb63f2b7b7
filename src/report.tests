// Compares the whole export with a slow model, on captures that are built and then damaged. The
// model knows its two layouts by heart, and calls nothing of the program's.
import json
import ./capture { Span }
import ./layout_file

const layout_text = """
  record sample
    sync: marker a5
    low:  i8 in -3..3, 90
    high: i8
    sum:  u8
    tail: u8
    require low <= high
    require sum == sum8(sync..high)
    prefer tail in 0 score 2
    partial needs 8

  record event
    code: u16be in 0..255, 0xa500..0xa5ff score 9
    end:  marker 5a score 6
  """

data Expected { layout: Text, start: Int, size: Int, score: Int, is_partial: Bool }

// Each check is the points of a required rule, and whether it holds, if that can be known.
fn judge(
  layout: Str,
  start: Int,
  cells: [u8?],
  checks: [(Int, Bool?)],
  extra: Int,
  needs: Int,
) -> Expected? {
  if checks.any(((_, holds)) => holds == false) { return none }
  points = checks.sum(((worth, holds)) => if holds == true { worth } else { 0 })
  is_partial = cells.has(none)
  if is_partial and (points < needs or Set.of(cells.filter_map(cell => cell)).size < 2) {
    return none
  }

  Expected { layout, start, size: cells.size, score: points + extra, is_partial }
}

fn signed(byte: u8) -> Int {
  if byte < 128 { Int(byte) } else { Int(byte) - 256 }
}

fn in_order(low: u8?, high: u8?) -> Bool? { signed(try low) <= signed(try high) }

fn adds_up(cells: [u8?]) -> Bool? {
  (try cells[0]) +% (try cells[1]) +% (try cells[2]) == (try cells[3])
}

fn is_code(cells: [u8?]) -> Bool? {
  _ = try cells[1]
  (try cells[0]) is 0 | 0xa5
}

fn model_candidates(memory: [u8?]) -> List<Expected> {
  var found = List<Expected>()
  for start in -5..memory.size {
    cells: List<u8?> =
      List.filled_by(5, at => if 0 <= start + at < memory.size { memory[start + at] } else { none })
    sample: List<(Int, Bool?)> = [
      (8, cells[0].map(byte => byte == 0xa5)),
      (5, cells[1].map(byte => signed(byte).abs() <= 3 or byte == 90)),
      (1, in_order(cells[1], cells[2])),
      (8, adds_up(cells)),
    ]

    event: List<(Int, Bool?)> = [(9, is_code(cells)), (6, cells[2].map(byte => byte == 0x5a))]
    extra = if cells[4] == 0 { 2 } else { 0 }
    if judge("sample", start, cells, sample, extra, 8) is some(one) { found.push(one) }
    if judge("event", start, cells[..3], event, 0, 8) is some(one) { found.push(one) }
  }

  found
}

// The candidates are in order of their starts, so each one's best sequel is already known.
fn model_best_total(candidates: [Expected]) -> Int {
  var best_from = List.filled(candidates.size, 0)
  for i, first in reverse candidates {
    for j in i + 1..candidates.size {
      if candidates[j].start >= first.start + first.size {
        best_from[i] = max(best_from[i], best_from[j])
      }
    }

    best_from[i] += first.score
  }

  best_from.max() else 0
}

fn export(bytes: [u8], unreadable: [Span], batch_size: Size = usual_batch_size) -> (Text, Int) {
  (layouts, capture) = (layout_file.parse(layout_text), Capture.new(bytes, unreadable))
  found = recovery.recover(layouts, capture, true)
  var out = List<u8>()
  Report { layouts, capture, recovery: found, format: :jsonl }.write(
    piece => out.extend(piece),
    batch_size,
  )
  (out.utf8_lossy(), found.candidate_count)
}

// With few values, records often appear by chance and overlap the real ones.
table Common | byte: u8 {
  zero       | 0
  one        | 1
  sync       | 0xa5
  end        | 0x5a
  erased     | 0xff
}

type Step =
  | sample(Common, Common, Common)
  | event(Common, Common)
  | run(Common, u8)
  | byte(u8)
  | drop_last
  | drop_first
  | lose(back: u8, size: u8)

fn build(steps: [Step]) -> (List<u8>, List<Span>) {
  var bytes = List<u8>(), unreadable = List<Span>()
  for step in steps {
    match step {
      :sample(low, high, tail) => {
        bytes.extend([0xa5, low.byte, high.byte, 0xa5 +% low.byte +% high.byte, tail.byte])
      }
      :event(first, second) => bytes.extend([first.byte, second.byte, 0x5a])
      :run(common, size) => bytes.grow_by(size % 70, common.byte)
      :byte(byte) => bytes.push(byte)
      :drop_last => _ = bytes.pop()
      :drop_first => if not bytes.is_empty() { _ = bytes.remove(0) }
      :lose(back, size) => {
        start = bytes.size - Int(back % 8)
        unreadable.push(Span { start, end: start + Int(size % 8) })
      }
    }
  }

  (bytes, unreadable)
}

test "the export agrees with the model, and accounts for every byte once" (steps: List<Step>) {
  (bytes, unreadable) = build(steps)
  memory: List<u8?> = List.filled_by(bytes.size, at => {
    if unreadable.any(span => span.start <= at < span.end) { none } else { bytes[at] }
  })

  candidates = model_candidates(memory)
  (text, candidate_count) = export(bytes, unreadable)
  expect candidate_count == candidates.size

  var total = 0, next = 0
  for index, line in text.lines() {
    entry = json.parse(line)
    (kind, start, size) =
      (entry.at("kind").text(), entry.at("offset").int(), entry.at("size").int())
    expect size > 0 and (start == next or (index == 0 and start < 0))
    next = start + size
    if kind == "record" {
      (layout, score) = (entry.at("layout").text(), entry.at("score").int())
      is_partial = entry.at("partial").bool()
      expect candidates.has(Expected { layout, start, size, score, is_partial })
      expect entry.at("reasons").items().list().sum(reason => reason.at("points").int()) == score
      total += score
    } else {
      expect memory[start..next].all(cell => (cell is none) == (kind == "missing"))
    }
  }

  expect next >= bytes.size
  expect total == model_best_total(candidates)
}

test "what a missing byte holds makes no difference" (steps: List<Step>, other: Common) {
  (bytes, unreadable) = build(steps)
  changed = List.filled_by(bytes.size, at => {
    if unreadable.any(span => span.start <= at < span.end) { other.byte } else { bytes[at] }
  })

  expect export(changed, unreadable) == export(bytes, unreadable)
}

test "the batches make no difference" {
  (bytes, _) = build(List.filled(100, Step.event(:zero, :one)))
  expect export(bytes, [], each(1, 300, 600, 25_000)) == export(bytes, [])
}

// A record's entry is long if it has many bytes, or if its layout has many words.
test "the report is held a little at a time, whatever makes its entries long" {
  (fields, size) = each(
    ("x: i8[2000]", 2000),
    ("x: f64le[250]", 2000),
    ("x: bytes 2000", 2000),
    ("x: i8[n + 2000]", 2000),
    ("{"x".repeat(4000)}: u8", 1),
    ("prefer n in 0{", 0".repeat(1500)}", 0),
    ("prefer n in 0\n".repeat(200), 0),
    (List.filled_by(400, index => "f{index}: bytes n").join("\n"), 0),
  )

  layouts = layout_file.parse("record short\nm: marker 01\nrecord r\nm: marker a5\nn: u8\n{fields}")
  record = [u8(0xa5), 0] + List.filled(size, u8(0x80))
  bytes = List.filled(300, u8(1)) + List.filled(300, record).flat_map(one => one)
  capture = Capture.new(bytes, [])
  found = recovery.recover(layouts, capture, false)
  expect found.records.size == 600

  var longest = 0
  Report { layouts, capture, recovery: found, format: each(Format.all) }.write(piece => {
    longest = max(longest, piece.size)
  })

  expect longest < 400_000
}
