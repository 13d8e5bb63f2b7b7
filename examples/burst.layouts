# A record that gives its own length.

record burst
  sync:    marker a5 5a
  count:   u8 in 1..200
  samples: i16le[count] in -400..850
  crc:     u16le
  require crc == crc16_ccitt(sync..samples)
