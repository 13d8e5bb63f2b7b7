// The least and the most that a whole term can be, from which the parser tells that its arithmetic
// won't overflow.

import ./relation { Operator }

// The most that a whole number's magnitude may be is 2 to this power, which fits in an i128.
pub const max_bits = 126

const largest = i128(1) << max_bits

pub data Bounds { low: i128, high: i128 } where -largest <= low <= high <= largest

// What this many bits can hold.
pub fn Bounds.of_bits(bits: Int, is_signed: Bool) -> Bounds {
  count = i128(1) << bits
  low = if is_signed { -count / 2 } else { 0 }
  Bounds { low, high: low + count - 1 }
}

fn Bounds.magnitude(self) -> i128 { max(-@low, @high) }

pub fn Bounds.negated(self) -> Bounds { Bounds { low: -@high, high: -@low } }

pub fn Bounds.absolute(self) -> Bounds { Bounds { low: 0, high: @magnitude() } }

// Returns none if the result could be too large.
pub fn of_operation(operator: Operator, a: Bounds, b: Bounds) -> Bounds? {
  (low, high): (i128, i128) = match operator {
    :add => (try a.low.checked_add(b.low), try a.high.checked_add(b.high))
    :subtract => (try a.low.checked_sub(b.high), try a.high.checked_sub(b.low))
    :multiply => {
      (w, x) = (try a.low.checked_mul(b.low), try a.low.checked_mul(b.high))
      (y, z) = (try a.high.checked_mul(b.low), try a.high.checked_mul(b.high))
      (min(min(w, x), min(y, z)), max(max(w, x), max(y, z)))
    }
    :divide if b.low > 0 => (min(a.low.floor_div(b.low), 0), max(a.high.floor_div(b.low), 0))
    :divide => (-a.magnitude(), a.magnitude())
    :remainder => (min(b.low, 0), max(b.high, 0))
    :shift_right => {
      count = Int(b.low.clamp(0, 127))
      (min(a.low >> count, 0), max(a.high >> count, 0))
    }
    :bit_and if a.low >= 0 and b.low >= 0 => (0, min(a.high, b.high))
    :bit_and if a.low >= 0 => (0, a.high)
    :bit_and if b.low >= 0 => (0, b.high)
    :bit_and | :bit_or | :bit_xor => {
      // The result has no more bits than the wider side.
      var mask = i128(0)
      while mask < max(a.high, b.high) or ~mask > min(a.low, b.low) { mask = 2 * mask + 1 }
      (if min(a.low, b.low) < 0 { ~mask } else { 0 }, mask)
    }
  }

  if -largest <= low and high <= largest { Bounds { low, high } } else { none }
}
