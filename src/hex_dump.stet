// A record's bytes, as both reports show them.

import codec
import ./capture { Window }

// Adds the bytes in hex, with ?? for each that's missing.
pub fn add(edit out: Text, window: Window) {
  size = window.span.size()
  if window.read(0, size) is some(bytes) { return codec.add_hex(edit out, bytes) }
  for at in 0..size {
    if window.read(at, 1) is some(byte) { codec.add_hex(edit out, byte) } else { out.add("??") }
  }
}
