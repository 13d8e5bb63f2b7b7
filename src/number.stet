// The ways that a number is stored in memory, and sets of legal values.

part proofs/number

pub type Number = whole(i128) | real(F64)

pub type Encoding = unsigned | signed | float
pub type Width = Int where 1 <= it <= 8

pub data NumberType { encoding: Encoding, size: Width, is_big_endian: Bool }
  where encoding != :float or size == 4 or size == 8

// Reads a name such as u8, i24le or f32be. A number of more than one byte has to give its order.
pub fn NumberType.from_name(name: Str) -> NumberType? {
  encoding: Encoding = match try name.get(0) {
    'u' => :unsigned
    'i' => :signed
    'f' => :float
    else => return none
  }

  is_big_endian = name.ends_with("be")
  has_order = is_big_endian or name.ends_with("le")
  bits = try name.bytes[1..name.size - if has_order { 2 } else { 0 }].parse_digits(10)
  size = try Width.of(bits / 8)
  if bits % 8 != 0 or has_order != (size > 1) { return none }
  if encoding is :float and size != 4 and size != 8 { return none }
  NumberType { encoding, size, is_big_endian }
}

pub fn NumberType.bits(self) -> Int { 8 * @size }

fn NumberType.sign_bit(self) -> u64 { u64(1) << (@bits() - 1) }

// How many bit patterns there are.
fn NumberType.pattern_count(self) -> i128 { i128(1) << @bits() }

// The bytes as one unsigned number.
pub spec fn NumberType.pattern(self, bytes: [u8]) -> Int {
  if @is_big_endian { big_endian(bytes) } else { little_endian(bytes) }
}

pub inline fn NumberType.load(self, bytes: [u8]) -> u64 {
  require bytes.size == @size
  claim result == @pattern(bytes)

  var pattern = u64(0)
  if @is_big_endian {
    for byte in bytes { pattern = (pattern << 8) | u64(byte) }
  } else {
    for byte in reverse bytes { pattern = (pattern << 8) | u64(byte) }
  }

  pattern
}

// An f32 is taken as the decimal that's printed for it, so a stored 0.1 equals a written 0.1.
pub inline fn NumberType.decode(self, bytes: [u8]) -> Number {
  // A signed number is in two's complement.
  spec stored = @pattern(bytes)
  spec is_negative = @encoding is :signed and stored >= 1 << (8 * @size - 1)
  claim if @encoding is not :float {
    result is :whole(value)
      and value == if is_negative { stored - (1 << (8 * @size)) } else { stored }
  }

  pattern = @load(bytes)
  match @encoding {
    :signed if pattern >= @sign_bit() => :whole(i128(pattern) - @pattern_count())
    :signed | :unsigned => :whole(i128(pattern))
    :float if @size == 4 => :real(F32.from_bits(u32(pattern)).shortest_f64())
    :float => :real(F64.from_bits(pattern))
  }
}

// Reads a decimal or 0x number with no sign.
pub fn parse_whole(text: Str) -> i128? {
  i128(
    try if text.strip_prefix("0x") is some(hex) { hex.parse_digits_u64(16) } else { text.to_u64() }
  )
}

// The bit patterns from `low` to `high`, both included.
pub data Interval { low: u64, high: u64 } where low <= high

// The legal values of a field. They're kept as bit patterns, so that signed numbers and floats are
// tested and counted as unsigned numbers are.
pub type Legal { pub readonly number: NumberType, pub readonly intervals: List<Interval> }
  claim are_separate(@intervals)

spec fn are_separate(intervals: [Interval]) -> Bool {
  every j in 0..intervals.size {
    every i in 0..j { intervals[i].high < intervals[j].low }
  }
}

spec fn covers(intervals: [Interval], pattern: Int) -> Bool {
  any interval in intervals { interval.low <= pattern <= interval.high }
}

// The intervals may overlap, and come in any order.
pub fn Legal.new(number: NumberType, allowed: [Interval]) -> Legal {
  claim result.number == number
  claim every pattern: u64 { result.has(pattern) == covers(allowed, pattern) }

  var intervals = List<Interval>()
  sorted = allowed.sorted_by(interval => interval.low)
  for index, interval in sorted {
    invariant every pattern: u64 {
      covers(intervals, pattern) == covers(sorted[..index], pattern)
    }

    invariant every done in intervals {
      every later in sorted[index..] { done.low <= later.low }
    }

    if edit intervals.last() is some(last) and interval.low <= last.high {
      last.high = max(last.high, interval.high)
    } else {
      intervals.push(interval)
    }
  }

  Legal { number, intervals }
}

pub type BadRange = not_a_value(Text) | backwards

// Returns the bit patterns of the values from `low` to `high`, as they're written in a layout.
pub fn NumberType.intervals(self, low: Str, high: Str) -> List<Interval> {
  from = @rank(low) else fail BadRange.not_a_value(low)
  to = @rank(high) else fail BadRange.not_a_value(high)
  if from > to { fail BadRange.backwards }

  var ends = List<(i128, i128)>()
  if to >= 0 { ends.push((max(from, 0), to)) }
  if @encoding is :float {
    // A float has a sign and a magnitude, and so a second zero.
    sign = i128(@sign_bit())
    if from <= 0 { ends.push((sign - min(to, 0), sign - from)) }
  } else if from < 0 {
    ends.push((@pattern_count() + from, @pattern_count() + min(to, -1)))
  }

  ends.map(((first, last)) => Interval { low: u64(first), high: u64(last) })
}

// Returns how many of the type's values this one is above zero, or none if it isn't one of them.
fn NumberType.rank(self, text: Str) -> i128? {
  digits = text.trim_prefix("-")
  magnitude = match @encoding {
    :float if @size == 4 => i128((try digits.to_f32()).bits())
    :float => i128((try digits.to_float()).bits())
    :signed | :unsigned => try parse_whole(digits)
  }

  rank = if text.starts_with("-") { -magnitude } else { magnitude }
  lowest = if @encoding is :unsigned { i128(0) } else { -i128(@sign_bit()) }
  if lowest <= rank < lowest + @pattern_count() { rank } else { none }
}

pub spec fn Legal.has(self, pattern: Int) -> Bool { covers(@intervals, pattern) }

// Whether these could be what's left of a legal value's bytes, with none for each that's missing.
pub spec fn Legal.could_leave(self, cells: [u8?]) -> Bool {
  digits = if @number.is_big_endian { cells.reversed() } else { cells }
  any pattern: u64 { @has(pattern) and has_digits(pattern, digits) }
}

// Whether the number has these bytes, from its lowest up. A none stands for any byte.
spec fn has_digits(number: Int, digits: [u8?]) -> Bool {
  if digits.is_empty() { return true }
  is_same = if digits[0] is some(byte) { byte == number % 256 } else { true }
  is_same and has_digits(number / 256, digits[1..])
}

pub inline fn Legal.accepts(self, bytes: [u8]) -> Bool {
  claim result == @has(@number.pattern(bytes))

  pattern = @number.load(bytes)
  nearest = @intervals.partition_point(interval => interval.high < pattern)
  nearest < @intervals.size and @intervals[nearest].low <= pattern
}

pub fn Legal.accepts_remnant(self, cells: [u8?]) -> Bool {
  require cells.size == @number.size
  claim result == @could_leave(cells)

  digits = if @number.is_big_endian { cells.reversed() } else { copy cells }
  for interval in @intervals {
    if next_with_digits(i128(interval.low), digits) <= i128(interval.high) { return true }
  }

  false
}

// Returns the least number from `from` up that has these digits.
fn next_with_digits(from: i128, digits: [u8?]) -> i128 {
  require from >= 0
  claim result >= from and has_digits(result, digits)
  claim every number in Int(from)..Int(result) { not has_digits(number, digits) }

  if digits.is_empty() { return from }
  (upper, lowest) = (from / 256, from % 256)
  byte = digits[0] else return max(256 * next_with_digits(upper, digits[1..]), from)
  carried = if i128(byte) < lowest { upper + 1 } else { upper }
  256 * next_with_digits(carried, digits[1..]) + i128(byte)
}

// Whether any legal value has this byte, at this index of its field.
pub fn Legal.can_have(self, index: Size, byte: u8) -> Bool {
  require index < @number.size
  claim every bytes: List<u8> {
    if bytes.size == @number.size and bytes[index] == byte and @has(@number.pattern(bytes)) {
      result
    }
  }

  // That goes for what's left of a number too.
  claim every cells: List<u8?> {
    if cells.size == @number.size and cells[index] == byte and @could_leave(cells) { result }
  } by {
    if cells.size == @number.size and cells[index] == byte { left_byte(self, cells, index, byte) }
  }

  shift = 8 * if @number.is_big_endian { @number.size - 1 - index } else { index }
  prove every bytes: List<u8> {
    if bytes.size == @number.size { (@number.pattern(bytes) >> shift) % 256 == bytes[index] }
  } by {
    byte_of_pattern(@number, bytes, index, shift)
  }

  @intervals.any(interval => interval.can_have(shift, byte))
}

fn Interval.can_have(self, shift: Int, byte: u8) -> Bool {
  require 0 <= shift < 64
  claim every pattern: u64 {
    if @low <= pattern <= @high and (pattern >> shift) % 256 == byte { result }
  }

  // The byte counts up from its value at the low end, and goes around from 255 to 0.
  (low, high) = (@low >> shift, @high >> shift)
  u64(byte -% u8.wrap(low)) <= high - low
}

// Returns the greatest n for which at most one pattern in 2^n is legal.
pub fn Legal.bits_of_evidence(self) -> Int {
  var count = i128(0), bits = 0
  for interval in @intervals { count += i128(interval.high - interval.low) + 1 }
  while bits < @number.bits() and count << (bits + 1) <= @number.pattern_count() { bits += 1 }
  bits
}
