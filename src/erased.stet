// Finds the pages of a flash memory that have been erased.

import ./capture { Capture, Span }

pub type PageSize = Size where it >= 1

// Pages have `size` bytes each, counted from offset 0, and an erased one holds nothing but `byte`.
pub data Pages { byte: u8, size: PageSize }

// Returns the erased pages in order, with a single span for those that touch.
pub fn Pages.find_erased(self, capture: Capture) -> List<Span> {
  var spans = List<Span>(), start: Size = 0
  while start + @size <= capture.size() {
    other = capture.find_other(start, @byte)
    end = other - other % @size
    if start < end { spans.push(Span { start, end }) }
    start = end + @size
  }

  spans
}
