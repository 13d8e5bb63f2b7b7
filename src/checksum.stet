// The checksums that a relationship can name. Each CRC's comment has its name in the usual catalog.

import crc

pub table Checksum | bits: Int {
  sum8             | 8
  sum16            | 16  // of bytes, not of words
  xor8             | 8
  crc8             | 8   // CRC-8/SMBUS
  crc8_maxim       | 8   // CRC-8/MAXIM-DOW
  crc16_ccitt      | 16  // CRC-16/IBM-3740, also known as CCITT-FALSE
  crc16_modbus     | 16  // CRC-16/MODBUS
  crc16_xmodem     | 16  // CRC-16/XMODEM
  crc32            | 32  // CRC-32/ISO-HDLC
  crc32c           | 32  // CRC-32/ISCSI
}

const smbus = crc.HighCrc.of(0x07, 8)
const maxim = crc.Crc.of(0x8c)
const ccitt = crc.HighCrc.of(0x1021, 16)
const modbus = crc.Crc.of(0xa001)

pub inline fn Checksum.compute(self, bytes: [u8]) -> u32 {
  match self {
    :sum8 => u32(u8.wrap(bytes.sum(byte => Int(byte))))
    :sum16 => u32(u16.wrap(bytes.sum(byte => Int(byte))))
    :xor8 => {
      var parity = u8(0)
      for byte in bytes { parity ^= byte }
      u32(parity)
    }
    :crc8 => smbus.update_raw(0, bytes)
    :crc8_maxim => maxim.update_raw(0, bytes)
    :crc16_ccitt => ccitt.update_raw(0xffff, bytes)
    :crc16_modbus => modbus.update_raw(0xffff, bytes)
    :crc16_xmodem => ccitt.update_raw(0, bytes)
    :crc32 => crc.crc32(0, bytes)
    :crc32c => crc.crc32c(0, bytes)
  }
}
