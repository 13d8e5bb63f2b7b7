// Why each of a field's bytes can be read back from its bit pattern by a shift.

part of number

proof fn byte_of_pattern(number: NumberType, bytes: [u8], index: Int, shift: Int) {
  require bytes.size == number.size, 0 <= index < number.size
  require shift == 8 * if number.is_big_endian { number.size - 1 - index } else { index }
  claim (number.pattern(bytes) >> shift) % 256 == bytes[index]

  if number.is_big_endian {
    big_endian_byte(bytes, index)
  } else {
    little_endian_byte(bytes, index)
  }
}

proof fn big_endian_byte(bytes: [u8], index: Int) {
  require 0 <= index < bytes.size <= 8
  claim (big_endian(bytes) >> (8 * (bytes.size - 1 - index))) % 256 == bytes[index]
  decreases bytes.size

  if index < bytes.size - 1 {
    big_endian_byte(bytes[..bytes.size - 1], index)
    shift_past_byte(
      big_endian(bytes[..bytes.size - 1]),
      bytes[bytes.size - 1],
      bytes.size - 1 - index,
    )
  }
}

proof fn little_endian_byte(bytes: [u8], index: Int) {
  require 0 <= index < bytes.size <= 8
  claim (little_endian(bytes) >> (8 * index)) % 256 == bytes[index]
  decreases bytes.size

  if index > 0 {
    little_endian_byte(bytes[1..], index - 1)
    shift_past_byte(little_endian(bytes[1..]), bytes[0], index)
  }
}

proof fn shift_past_byte(upper: Int, lowest: u8, count: Int) {
  require upper >= 0, 1 <= count < 8
  claim (256 * upper + lowest) >> (8 * count) == upper >> (8 * (count - 1)) by { cases count }
}
