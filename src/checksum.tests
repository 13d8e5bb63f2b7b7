fn check_value(checksum: Checksum) -> u32 { checksum.compute("123456789") }

// The CRCs' values are the published ones.
test check_value {
  :sum8         => 0xdd
  :sum16        => 0x01dd
  :xor8         => 0x31
  :crc8         => 0xf4
  :crc8_maxim   => 0xa1
  :crc16_ccitt  => 0x29b1
  :crc16_modbus => 0x4b37
  :crc16_xmodem => 0x31c3
  :crc32        => 0xcbf4_3926
  :crc32c       => 0xe306_9283
}

test "a checksum fits in its bits" (checksum: Checksum, bytes: List<u8>) {
  expect Int(checksum.compute(bytes)) < 1 << checksum.bits
}
