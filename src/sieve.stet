// Rules out most offsets by looking at a few single bytes, 64 offsets at a time. An offset that
// gets through still has to pass the rules, so the sieve only has to lose no record.

import masks
import ./layout { Layout, Test }

// A set of byte values, with a bit for each.
pub type ByteSet { bits: [u8; 32] = [0; 32] }

const bit_of: [u8; 8] = [1, 2, 4, 8, 16, 32, 64, 128]

fn ByteSet.of(has: fn(u8) -> Bool) -> ByteSet {
  var set = ByteSet {}
  for value in 0..256 {
    if has(u8(value)) { set.bits[value / 8] |= bit_of[value % 8] }
  }

  set
}

// These two lookups become vector shuffles.
pub inline fn ByteSet.has(self, byte: u8) -> Bool { @bits[byte >> 3] & bit_of[byte & 7] != 0 }

// The values that one byte of a record can have.
pub data Probe { at: u16, allowed: ByteSet }

// Returns all that the required rules say about single bytes.
pub fn probes_for(layout: Layout) -> List<Probe> {
  layout.rules.filter(rule => rule.is_required).flat_map(rule => probes_for_test(rule.test))
}

fn probes_for_test(test: Test) -> List<Probe> {
  match test {
    :marker(at, expected) => List.filled_by(expected.size, index => {
      Probe { at: at + u16(index), allowed: ByteSet.of(byte => byte == expected[index]) }
    })
    :text(at, size) => {
      allowed = ByteSet.of(byte => byte == 0 or layout.is_printable(byte))
      List.filled_by(size, index => Probe { at: at + u16(index), allowed })
    }
    :range(at, legal) => List.filled_by(legal.number.size, index => {
      Probe { at: at + u16(index), allowed: ByteSet.of(byte => legal.can_have(index, byte)) }
    })
    :relation(_) => []
  }
}

const block = 64

// Fills `survivors` with the offsets below `count` that the probes don't rule out, in order.
pub simd fn sift(probes: [Probe], bytes: [u8], count: Size, edit survivors: List<Size>) {
  require every probe in probes { count + probe.at <= bytes.size }

  survivors.clear()
  var start: Size = 0
  while start + block <= count {
    var alive = u64.max_value()
    for probe in probes {
      alive &= allowed_mask(probe.allowed, bytes[start + probe.at..start + probe.at + block])
      if alive == 0 { break }
    }

    while alive != 0 {
      survivors.push(start + masks.first_set_bit(alive))
      alive = masks.clear_first_set_bit(alive)
    }

    start += block
  }

  for offset in start..count {
    if probes.all(probe => probe.allowed.has(bytes[offset + probe.at])) { survivors.push(offset) }
  }
}

inline fn allowed_mask(allowed: ByteSet, bytes: [u8]) -> u64 {
  require bytes.size == block

  masks.bitmask_x64(lane => allowed.has(bytes[lane]))
}
