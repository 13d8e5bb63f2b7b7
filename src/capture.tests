type Place = Int where -4 <= it <= 20

test "a byte is given exactly when it's in the file and wasn't declared missing" (
  declared: List<(Place, Place)>,
  start: Place,
  size: u8,
) {
  bytes = List.filled_by(16, at => u8(100 + at))
  unreadable = declared.map(((a, b)) => Span { start: min(a, b), end: max(a, b) })
  is_there = List.filled_by(300, index => {
    at = start + index
    0 <= at < 16 and not unreadable.any(span => span.start <= at < span.end)
  })

  capture = Capture.new(bytes, unreadable)
  length = Int(size) % 12 + 1
  window = capture.window(start, length)
  expect window.is_complete() == is_there[..length].all(there => there)
  for at in 0..length {
    expect window.byte(at) == if is_there[at] { u8(100 + start + at) } else { none }
    expect (window.read(at, length - at) is not none) == is_there[at..length].all(there => there)
  }

  run = capture.window(start, 300).run_at(0)
  expect run.end == (is_there.find(not is_there[0]) else 300)
  expect run.bytes == if is_there[0] { some(bytes[start..start + run.end]) } else { none }
}

test "an empty capture has nothing to give" {
  capture = Capture.new([], [])
  expect capture.window(-1, 1).run_at(0).bytes is none and capture.window(0, 1).byte(0) is none
}

test "a missing byte doesn't stop a window from being blank" {
  bytes: List<u8> = [0xff, 0x12, 0xff]
  expect Capture.new(bytes, [Span { start: 1, end: 2 }]).window(-1, 5).fill() == 0xff
  expect Capture.new(bytes, []).window(-1, 5).fill() is none
}
