// Finds the pages of a flash memory that have been erased.

import codec
import ./capture { Capture, Span }

type PageSize = Size where it >= 1

// Pages have `size` bytes each, counted from offset 0, and an erased one holds nothing but `byte`.
pub data Pages { byte: u8, size: PageSize }

// Reads BYTE:SIZE. A number that's too large for a Size is larger than any capture, and so finds
// nothing, just as the largest Size does.
pub fn Pages.parse(text: Str) -> Pages? {
  (byte_text, some(size_text)) = text.cut(':') else return none
  some([byte]) = codec.from_hex(byte_text) else return none
  size = try if size_text.strip_prefix("0x") is some(hex) {
    hex.parse_size_clamped(16)
  } else {
    size_text.parse_size_clamped()
  }

  Pages { byte, size: try PageSize.of(size) }
}

// Returns the capture that lacks both the declared bytes and any erased pages.
pub fn surviving(bytes: [u8], declared: [Span], pages: Pages?) -> Capture {
  readable = Capture.new(bytes, declared)
  wanted = pages else return readable
  Capture.new(bytes, declared + wanted.find_erased(readable))
}

// Returns the erased pages in order, with a single span for those that touch.
fn Pages.find_erased(self, capture: Capture) -> List<Span> {
  var spans = List<Span>(), start: Size = 0
  while start + @size <= capture.size() {
    other = capture.find_other(start, @byte)
    end = other - other % @size
    if start < end { spans.push(Span { start, end }) }
    start = end + @size
  }

  spans
}
