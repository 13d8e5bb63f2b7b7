# The two kinds of record that a weather station keeps in its flash.

record reading
  sync:    marker a5 5a
  time:    u32le in 1700000000..1900000000
  sensor:  u8 in 1..4, 9
  low:     i16le in -400..850    # tenths of a degree
  high:    i16le in -400..850
  battery: u16le                 # millivolts
  crc:     u16le
  require low <= high
  require crc == crc16_ccitt(sync..battery)
  prefer battery in 3000..4200

record restart
  sync:     marker "BOOT"
  site:     text 6
  altitude: f32le in -430..8850
