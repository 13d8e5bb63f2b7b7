// Rules out most offsets by looking at a few single bytes, 64 offsets at a time. An offset that
// gets through still has to pass the rules, so the sieve only has to lose no record.

import masks
import ./capture { Window }
import ./frame { Frame }
import ./layout { Layout, Test }
import ./number { Legal }

// A set of byte values, with a bit for each.
pub type ByteSet { bits: [u8; 32] = [0; 32] }

const bit_of: [u8; 8] = [1, 2, 4, 8, 16, 32, 64, 128]

fn ByteSet.of(has: fn(u8) -> Bool) -> ByteSet {
  claim every byte: u8 { result.has(byte) == has(byte) }

  var set = ByteSet {}
  for value in 0..256 {
    invariant every byte: u8 { set.has(byte) == (byte < value and has(byte)) }

    if has(u8(value)) { set.add(u8(value)) }
  }

  set
}

fn ByteSet.add(edit self, added: u8) {
  claim every byte: u8 { @has(byte) == (byte == added or (old self).has(byte)) }

  @bits[added >> 3] |= bit_of[added & 7]
}

// These two lookups become vector shuffles.
pub inline fn ByteSet.has(self, byte: u8) -> Bool { @bits[byte >> 3] & bit_of[byte & 7] != 0 }

// The values that one byte of a record can have.
pub data Probe { at: u16, allowed: ByteSet }

spec fn Probe.admits(self, window: Window) -> Bool {
  window.cell(@at) is some(byte) and @allowed.has(byte)
}

// Whether every record of this layout whose head is complete gets past the probe.
pub spec fn Probe.spares(self, layout: Layout) -> Bool {
  every frame: Frame {
    if frame.window.has(0, layout.sizing.head_size) and layout.fits(frame) { @admits(frame.window) }
  }
}

// Returns all that the required rules say about single bytes before the first varying field.
pub fn probes_for(layout: Layout) -> List<Probe> {
  claim every probe in result { probe.spares(layout) }

  layout.rules
    .filter(rule => rule.is_required)
    .flat_map(rule => probes_for_test(rule.test, layout.sizing.head_size))
}

fn probes_for_test(test: Test, head_size: Size) -> List<Probe> {
  claim every probe in result {
    every frame: Frame {
      if frame.window.has(0, head_size) and test.meaning(frame) != :failed {
        probe.admits(frame.window)
      }
    }
  }

  (at, size) = bytes_in_head(test) else return []
  if Int(at) + size > head_size { panic("the first section ends with the head") }
  match test {
    :marker(_, expected) => List.filled_by(size, index => {
      Probe { at: at + u16(index), allowed: ByteSet.of(byte => byte == expected[index]) }
    })
    :text(_) => {
      allowed = ByteSet.of(byte => byte == 0 or layout.is_printable(byte))
      List.filled_by(size, index => Probe { at: at + u16(index), allowed })
    }
    :range(_, legal) => probes_for_numbers(at, 1, legal)
    :list(_, legal) => probes_for_numbers(at, size / legal.number.size, legal)
    :relation(_) => []
  }
}

// Returns the offset and the size of the one field that's tested, if it's in the head.
fn bytes_in_head(test: Test) -> (u16, Size)? {
  (place, size) = match test {
    :marker(start, expected) => (start, expected.size)
    :range(start, legal) => (start, Int(legal.number.size))
    :text(extent) | :list(extent, _) => (extent.start, try extent.fixed_size())
    :relation(_) => return none
  }

  if place.section == 0 { (place.at, size) } else { none }
}

fn probes_for_numbers(at: u16, count: Size, legal: Legal) -> List<Probe> {
  claim every probe in result { probe.spares_numbers(at, count, legal) }

  width = legal.number.size
  var probes = List<Probe>()
  for index in 0..width {
    invariant every probe in probes { probe.spares_numbers(at, count, legal) }

    allowed = ByteSet.of(byte => legal.can_have(index, byte))
    for item in 0..count {
      invariant every probe in probes { probe.spares_numbers(at, count, legal) }

      start = at + item * width
      added = Probe { at: u16(start + index), allowed }
      prove start + width <= at + count * width
      prove every window: Window {
        if window.has(start, width) and layout.range_meaning(window, start, legal) != :failed {
          added.admits(window)
        }
      }

      prove added.spares_numbers(at, count, legal)
      probes.push(added)
    }
  }

  probes
}

// Whether the probe lets through any row of numbers that are all there and all legal.
spec fn Probe.spares_numbers(self, at: Int, count: Int, legal: Legal) -> Bool {
  width = legal.number.size
  every window: Window {
    are_legal = every item in 0..count {
      layout.range_meaning(window, at + item * width, legal) != :failed
    }

    not (window.has(at, count * width) and are_legal) or @admits(window)
  }
}

pub spec fn gets_through(probes: [Probe], bytes: [u8], offset: Int) -> Bool {
  every probe in probes {
    bytes.get(offset + probe.at) is some(byte) and probe.allowed.has(byte)
  }
}

const block = 64

// Fills `survivors` with the offsets below `count` that the probes don't rule out, in order.
pub simd fn sift(probes: [Probe], bytes: [u8], count: Size, edit survivors: List<Size>) {
  require every probe in probes { count + probe.at <= bytes.size }
  claim every survivor in survivors { survivor < count }
  claim every offset in 0..count { survivors.has(offset) == gets_through(probes, bytes, offset) }

  survivors.clear()
  var start: Size = 0
  while start + block <= count {
    invariant every offset in 0..start {
      survivors.has(offset) == gets_through(probes, bytes, offset)
    }

    var alive = u64.max_value()
    for index, probe in probes {
      invariant every lane in 0..block {
        has_bit(alive, lane) == gets_through(probes[..index], bytes, start + lane)
      }

      alive &= allowed_mask(probe.allowed, bytes[start + probe.at..start + probe.at + block])
      if alive == 0 { break }
    }

    spec var from = 0
    while alive != 0 {
      invariant 0 <= from <= block
      invariant every lane in 0..block {
        has_bit(alive, lane) == (lane >= from and gets_through(probes, bytes, start + lane))
      }

      invariant every survivor in survivors { survivor < start + from }
      invariant every offset in 0..start + from {
        survivors.has(offset) == gets_through(probes, bytes, offset)
      }

      spec from = masks.first_set_bit(alive) + 1
      survivors.push(start + masks.first_set_bit(alive))
      alive = masks.clear_first_set_bit(alive)
    }

    start += block
  }

  for offset in start..count {
    invariant every survivor in survivors { survivor < offset }
    invariant every done in 0..offset { survivors.has(done) == gets_through(probes, bytes, done) }

    if probes.all(probe => probe.allowed.has(bytes[offset + probe.at])) { survivors.push(offset) }
  }
}

inline fn allowed_mask(allowed: ByteSet, bytes: [u8]) -> u64 {
  require bytes.size == block
  claim every lane in 0..block { has_bit(result, lane) == allowed.has(bytes[lane]) }

  masks.bitmask_x64(lane => allowed.has(bytes[lane]))
}
