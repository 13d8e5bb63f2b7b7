import ./capture { Capture, Span }

// A byte, varying fields of two bytes and none, a missing byte, another empty field and a byte.
fn read_between(start: (u32, u16), end: (u32, u16)) -> Text {
  capture = Capture.new("abc?d", [Span { start: 3, end: 4 }])
  frame = Frame { window: capture.window(0, 5), ends: [3, 3, 4] }
  extent = Extent {
    start: Place { section: start.0, at: start.1 },
    end: Place { section: end.0, at: end.1 },
  }

  frame.read(extent)?.utf8_lossy() else "none"
}

test read_between {
  (0, 0), (0, 1) => "a"
  (0, 1), (1, 0) => "bc"
  (0, 0), (2, 0) => "abc"
  (1, 0), (2, 0) => ""
  (2, 0), (2, 1) => "none"
  (2, 1), (3, 0) => ""
  (3, 0), (3, 1) => "d"
  (3, 1), (4, 0) => "none"
  (4, 0), (4, 1) => "none"
}
