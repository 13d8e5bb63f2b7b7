// Finds the pages of a flash memory that have been erased.

import codec
import ./capture { Capture, Span, covers }

type PageSize = Size where it >= 1

// Pages have `size` bytes each, counted from offset 0, and an erased one holds nothing but `byte`.
pub data Pages { byte: u8, size: PageSize }

// Reads BYTE:SIZE. A number that's too large for a Size is larger than any capture, and so finds
// nothing, just as the largest Size does.
pub fn Pages.parse(text: Str) -> Pages? {
  (byte_text, some(size_text)) = text.cut(':') else return none
  some([byte]) = codec.from_hex(byte_text) else return none
  size = try if size_text.strip_prefix("0x") is some(hex) {
    hex.parse_size_clamped(16)
  } else {
    size_text.parse_size_clamped()
  }

  Pages { byte, size: try PageSize.of(size) }
}

// Whether the page that this offset is in is a whole one, and has no surviving byte but `byte`.
spec fn Pages.erases(self, capture: Capture, offset: Int) -> Bool {
  first = offset - offset % @size
  0 <= offset
    and first + @size <= capture.size()
    and every at in first..first + @size { capture.cell(at) is none or capture.cell(at) == @byte }
}

// Returns the capture that lacks both the declared bytes and any erased pages.
pub fn surviving(bytes: [u8], declared: [Span], pages: Pages?) -> Capture {
  claim never panics
  claim terminates
  claim result.size() == bytes.size
  claim every offset: Int {
    before = Capture.new(bytes, declared)
    is_erased = pages is some(wanted) and wanted.erases(before, offset)
    result.cell(offset) == if is_erased { none } else { before.cell(offset) }
  }

  // No byte is lost unless it was declared missing, or is the one that erasing leaves.
  claim every offset in 0..bytes.size {
    result.cell(offset) == bytes[offset] or covers(declared, offset) or bytes[offset] == pages?.byte
  }

  readable = Capture.new(bytes, declared)
  wanted = pages else return readable
  Capture.new(bytes, declared + wanted.find_erased(readable))
}

// What the file has in place of the declared bytes makes no difference.
pub proof fn no_missing_byte_decides(a: [u8], b: [u8], declared: [Span], pages: Pages?) {
  require a.size == b.size, every at in 0..a.size { covers(declared, at) or a[at] == b[at] }
  claim every offset: Int {
    surviving(a, declared, pages).cell(offset) == surviving(b, declared, pages).cell(offset)
  }
}

// Returns the erased pages in order, with a single span for those that touch.
fn Pages.find_erased(self, capture: Capture) -> List<Span> {
  claim every offset: Int { covers(result, offset) == @erases(capture, offset) }

  whole = capture.window(0, capture.size())
  var spans = List<Span>(), start: Size = 0
  while start + @size <= capture.size() {
    invariant start % @size == 0
    invariant every offset: Int {
      covers(spans, offset) == (offset < start and @erases(capture, offset))
    }

    other = whole.find_other(start, @byte)
    end = other - other % @size
    if start < end { spans.push(Span { start, end }) }
    start = end + @size
  }

  spans
}
