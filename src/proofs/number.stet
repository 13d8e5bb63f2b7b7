// Why each of a field's bytes can be read back from its bit pattern by a shift.

part of number

proof fn byte_of_pattern(number: NumberType, bytes: [u8], index: Int, shift: Int) {
  require bytes.size == number.size, 0 <= index < number.size
  require shift == 8 * if number.is_big_endian { number.size - 1 - index } else { index }
  claim (number.pattern(bytes) >> shift) % 256 == bytes[index]
}
