// Why each of a field's bytes can be read back from its bit pattern, so that a few can rule it out.

part of number

proof fn byte_of_pattern(number: NumberType, bytes: [u8], index: Int, shift: Int) {
  require bytes.size == number.size, 0 <= index < number.size
  require shift == 8 * if number.is_big_endian { number.size - 1 - index } else { index }
  claim (number.pattern(bytes) >> shift) % 256 == bytes[index]
}

proof fn left_byte(legal: Legal, cells: [u8?], index: Int, byte: u8) {
  require cells.size == legal.number.size, 0 <= index < cells.size, cells[index] == byte

  spec place = if legal.number.is_big_endian { cells.size - 1 - index } else { index }
  claim if legal.could_leave(cells) {
    any pattern: u64 {
      legal.has(pattern) and (pattern >> (8 * place)) % 256 == byte
    }
  }

  digits = if legal.number.is_big_endian { cells.reversed() } else { cells }
  prove every pattern: u64 {
    if has_digits(pattern, digits) { (pattern >> (8 * place)) % 256 == byte }
  }
}

// A legal value could leave any of its own bytes.
pub proof fn value_leaves_its_bytes(legal: Legal, bytes: [u8], cells: [u8?]) {
  require bytes.size == legal.number.size, cells.size == bytes.size
  require every at in 0..cells.size { cells[at] is none or cells[at] == bytes[at] }
  claim if legal.has(legal.number.pattern(bytes)) { legal.could_leave(cells) }

  if legal.number.is_big_endian {
    big_endian_digits(bytes, cells.reversed())
  } else {
    little_endian_digits(bytes, cells)
  }
}

proof fn little_endian_digits(bytes: [u8], digits: [u8?]) {
  require digits.size == bytes.size
  require every at in 0..digits.size { digits[at] is none or digits[at] == bytes[at] }
  claim has_digits(little_endian(bytes), digits)

  if bytes.size > 0 { little_endian_digits(bytes[1..], digits[1..]) }
}

proof fn big_endian_digits(bytes: [u8], digits: [u8?]) {
  require digits.size == bytes.size
  require every at in 0..digits.size {
    digits[at] is none or digits[at] == bytes[bytes.size - 1 - at]
  }

  claim has_digits(big_endian(bytes), digits)

  if bytes.size > 0 { big_endian_digits(bytes[..bytes.size - 1], digits[1..]) }
}

pub proof fn fewer_bytes_rule_out_less(legal: Legal, more: [u8?], fewer: [u8?]) {
  require fewer.size == more.size
  require every at in 0..fewer.size { fewer[at] is none or fewer[at] == more[at] }
  claim if legal.could_leave(more) { legal.could_leave(fewer) }

  (a, b) = if legal.number.is_big_endian {
    (more.reversed(), fewer.reversed())
  } else {
    (more, fewer)
  }

  prove every pattern: u64 {
    if has_digits(pattern, a) { has_digits(pattern, b) }
  } by {
    fewer_digits(pattern, a, b)
  }
}

proof fn fewer_digits(number: Int, more: [u8?], fewer: [u8?]) {
  require fewer.size == more.size
  require every at in 0..fewer.size { fewer[at] is none or fewer[at] == more[at] }
  claim if has_digits(number, more) { has_digits(number, fewer) }

  if fewer.size > 0 { fewer_digits(number / 256, more[1..], fewer[1..]) }
}
