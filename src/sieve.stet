// Rules out most offsets by looking at a few single bytes, 64 offsets at a time. An offset that
// gets through still has to pass the rules, so the sieve only has to lose no record.

import masks
import ./capture { Window }
import ./frame { Frame }
import ./head
import ./judge { Test }
import ./layout { Layout }
import ./number { Legal }

// A set of byte values, with a bit for each.
pub type ByteSet { bits: [u8; 32] = [0; 32] }

const bit_of: [u8; 8] = [1, 2, 4, 8, 16, 32, 64, 128]

fn ByteSet.of(has: fn(u8) -> Bool) -> ByteSet {
  claim every byte: u8 { result.has(byte) == has(byte) }

  var set = ByteSet {}
  for value in 0..256 {
    invariant every byte: u8 { set.has(byte) == (byte < value and has(byte)) }

    if has(u8(value)) { set.add(u8(value)) }
  }

  set
}

fn ByteSet.add(edit self, added: u8) {
  claim every byte: u8 { @has(byte) == (byte == added or (old self).has(byte)) }

  @bits[added >> 3] |= bit_of[added & 7]
}

// These two lookups become vector shuffles.
pub inline fn ByteSet.has(self, byte: u8) -> Bool { @bits[byte >> 3] & bit_of[byte & 7] != 0 }

// The values that one byte of a record can have.
pub data Probe { at: u16, allowed: ByteSet }

// A byte that's missing could be any.
pub spec fn Probe.admits(self, window: Window, start: Int) -> Bool {
  byte = window.cell(start + @at) else return true
  @allowed.has(byte)
}

// Whether every record of this layout gets past the probe, be it complete or partial.
pub spec fn Probe.spares(self, layout: Layout) -> Bool {
  @at < layout.sizing.head_size and every frame: Frame {
    if layout.fits(frame) { @admits(frame.window, 0) }
  }
}

// Returns all that a required rule says about single bytes before the first varying field.
pub fn probes_for(layout: Layout, index: Size) -> List<Probe> {
  claim every probe in result { probe.spares(layout) }

  rule = layout.rules[index]
  if rule.is_required { probes_for_test(rule.test, layout.sizing.head_size) } else { [] }
}

fn probes_for_test(test: Test, head_size: Size) -> List<Probe> {
  claim every probe in result {
    probe.at < head_size and every frame: Frame {
      if test.meaning(frame) != :failed { probe.admits(frame.window, 0) }
    }
  }

  // A relationship says nothing about any one byte, and each other test has just one field.
  if test is :relation(_) { return [] }
  [:bytes(field)] = head.needs_of(test, head_size) else return []
  (at, size) = (u16(field.at), field.size)
  match test {
    :marker(_, expected) => List.filled_by(size, index => {
      Probe { at: at + u16(index), allowed: ByteSet.of(byte => byte == expected[index]) }
    })
    :text(_) => {
      allowed = ByteSet.of(byte => byte == 0 or judge.is_printable(byte))
      List.filled_by(size, index => Probe { at: at + u16(index), allowed })
    }
    :range(_, legal) => probes_for_numbers(at, 1, legal)
    :list(_, legal) => probes_for_numbers(at, size / legal.number.size, legal)
    :relation(_) => []
  }
}

fn probes_for_numbers(at: u16, count: Size, legal: Legal) -> List<Probe> {
  claim every probe in result { probe.spares_numbers(at, count, legal) }

  width = legal.number.size
  var probes = List<Probe>()
  for index in 0..width {
    invariant every probe in probes { probe.spares_numbers(at, count, legal) }

    allowed = ByteSet.of(byte => legal.can_have(index, byte))
    for item in 0..count {
      invariant every probe in probes { probe.spares_numbers(at, count, legal) }

      start = at + item * width
      added = Probe { at: u16(start + index), allowed }
      prove start + width <= at + count * width
      prove every window: Window {
        if judge.range_meaning(window, start, legal) != :failed { added.admits(window, 0) }
      }

      prove added.spares_numbers(at, count, legal)
      probes.push(added)
    }
  }

  probes
}

// Whether the probe lets through any row of numbers of which none fails.
spec fn Probe.spares_numbers(self, at: Int, count: Int, legal: Legal) -> Bool {
  width = legal.number.size
  @at < at + count * width and every window: Window {
    are_legal = every item in 0..count {
      judge.range_meaning(window, at + item * width, legal) != :failed
    }

    not are_legal or @admits(window, 0)
  }
}

// By then nearly all that's left are real records, which further probes would only slow down.
pub const max_probes = 8

// Sifts the offsets from `start` in the window with the first few probes whose bytes are there. It
// goes as far as those all are, for at most `most` offsets, and returns how many that was.
// `survivors` gets the ones that aren't ruled out, in order and counted from `start`.
pub fn sift_window(
  probes: [Probe],
  window: Window,
  start: Size,
  most: Size,
  edit survivors: List<Size>,
) -> Size {
  require most > 0
  claim 0 < result <= most
  claim every survivor in survivors { survivor < result }
  claim every offset in 0..result {
    if every probe in probes { probe.admits(window, start + offset) } { survivors.has(offset) }
  }

  var columns = List<Column>(), count = most
  columns.reserve(max_probes)
  for probe in probes {
    invariant every offset in 0..count {
      if every other in probes { other.admits(window, start + offset) } {
        gets_through(columns, offset)
      }
    }

    bytes = window.run_at(start + probe.at).bytes else continue
    count = min(count, bytes.size)
    columns.push(Column { bytes, allowed: probe.allowed })
    if columns.size == max_probes { break }
  }

  sift(columns, count, edit survivors)
  count
}

// The byte that a probe looks at, for each offset in turn.
data Column { bytes: [u8], allowed: ByteSet }

spec fn gets_through(columns: [Column], offset: Int) -> Bool {
  every column in columns {
    column.bytes.get(offset) is some(byte) and column.allowed.has(byte)
  }
}

const block = 64

// Fills `survivors` with the offsets below `count` that the columns don't rule out, in order.
simd fn sift(columns: [Column], count: Size, edit survivors: List<Size>) {
  require every column in columns { count <= column.bytes.size }
  claim every survivor in survivors { survivor < count }
  claim every offset in 0..count { survivors.has(offset) == gets_through(columns, offset) }

  survivors.clear()
  var start: Size = 0
  while start + block <= count {
    invariant every offset in 0..start { survivors.has(offset) == gets_through(columns, offset) }

    var alive = u64.max_value()
    for index, column in columns {
      invariant every lane in 0..block {
        has_bit(alive, lane) == gets_through(columns[..index], start + lane)
      }

      alive &= allowed_mask(column.allowed, column.bytes[start..start + block])
      if alive == 0 { break }
    }

    spec var from = 0
    while alive != 0 {
      invariant 0 <= from <= block
      invariant every lane in 0..block {
        has_bit(alive, lane) == (lane >= from and gets_through(columns, start + lane))
      }

      invariant every survivor in survivors { survivor < start + from }
      invariant every offset in 0..start + from {
        survivors.has(offset) == gets_through(columns, offset)
      }

      spec from = masks.first_set_bit(alive) + 1
      survivors.push(start + masks.first_set_bit(alive))
      alive = masks.clear_first_set_bit(alive)
    }

    start += block
  }

  for offset in start..count {
    invariant every survivor in survivors { survivor < offset }
    invariant every done in 0..offset { survivors.has(done) == gets_through(columns, done) }

    if columns.all(column => column.allowed.has(column.bytes[offset])) { survivors.push(offset) }
  }
}

inline fn allowed_mask(allowed: ByteSet, bytes: [u8]) -> u64 {
  require bytes.size == block
  claim every lane in 0..block { has_bit(result, lane) == allowed.has(bytes[lane]) }

  masks.bitmask_x64(lane => allowed.has(bytes[lane]))
}
