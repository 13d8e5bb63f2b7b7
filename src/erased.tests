fn spans(bounds: [(Int, Int)]) -> List<Span> { bounds.map(((start, end)) => Span { start, end }) }

// Finds the pages that hold only dots.
fn find(text: Str, size: PageSize, declared: [(Int, Int)] = []) -> List<Span> {
  Pages { byte: '.', size }.find_erased(Capture.new(text, spans(declared)))
}

test "pages count from offset 0, and those that touch are one span" {
  expect find("a......b..", 2) == spans([(2, 6), (8, 10)])
  expect find("a......b..", 1) == spans([(1, 7), (8, 10)])
  expect find("a......b..", 4) == []
}

test "a shorter piece at the end is never erased" {
  expect find(".....", 3) == spans([(0, 3)])
  expect find(".....", 5) == spans([(0, 5)])
  expect find(".....", each(6, Size.largest())) == []
  expect find("", 1) == []
}

test "a page is judged by the bytes that survive" {
  expect find(each("ab......", "ab...x.."), 4, [(5, 6)]) == spans([(4, 8)])
  expect find("ab.....x", 4, [(5, 6)]) == []
}

type Stored = blank | written
type Place = Int where 0 <= it <= 40
type SmallSize = Int where 1 <= it <= 9

test "it finds what a look at each page does" (
  runs: List<(Stored, SmallSize)>,
  declared: List<(Place, SmallSize)>,
  size: SmallSize,
) {
  text =
    runs.map(((stored, count)) => (if stored is :blank { "." } else { "x" }).repeat(count)).join("")
  holes: List<(Int, Int)> = declared.map(((start, count)) => (start, start + count))
  found = find(text, size, holes)
  for offset in -1..text.size + size {
    first = offset.floor_div(size) * size
    var is_erased = 0 <= first and first + size <= text.size
    for at in first..first + size {
      if text.get(at) != '.' and not holes.any(((start, end)) => start <= at < end) {
        is_erased = false
      }
    }

    expect found.any(span => span.start <= offset < span.end) == is_erased
  }
}

test "a byte is two hex digits, and a size is in decimal or hex" {
  expect Pages.parse(each("fe:512", "FE:0x200", "fE:0512")) == Pages { byte: 0xfe, size: 512 }
  expect Pages.parse("00:1") == Pages { byte: 0, size: 1 }
  expect Pages.parse("10:0xaB") == Pages { byte: 16, size: 171 }
}

test "nothing else is a byte or a size" {
  expect Pages.parse(each("", ":", "512", "ff", "ff+4", "ff:4:4")) is none
  expect Pages.parse(each("", "f", "fff", "ffff", "0xff", "fg", "+f", " ff", "é") + ":4") is none
  expect Pages.parse("ff:" + each("", "0", "0x0", "0x", "0X4", "-4", "+4", "4.0", "4 ", "1_0", "a"))
    is none
}
