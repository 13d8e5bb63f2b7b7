import ./capture { Span }
import ./layout_file

test "a memo never changes a verdict, in whatever order the offsets come" (
  runs: List<(u8, u8)>,
  holes: List<(u8, u8)>,
  steps: List<i8>,
) {
  var bytes = List<u8>()
  for (kind, size) in runs { bytes.grow_by(size % 100, [u8(0), 'a', 'a', 0xc0][kind % 4]) }
  unreadable = holes.map(((at, size)) => Span { start: at, end: Int(at) + Int(size % 20) })
  capture = Capture.new(bytes, unreadable)
  layout = layout_file.parse("record r\nt: text 64\nl: u24le[22] in 0, 0x6100..0x616161")[0]

  var memo = Memo.new(layout.rules, capture.window(-200, bytes.size + 400)), start = -64
  for step in steps {
    start = (start + Int(step) / 4 + 8).clamp(-200, bytes.size)
    frame = Frame { window: capture.window(start, 130) }
    for index, rule in layout.rules {
      expect memo.verdict(index, frame) == rule.test.verdict(frame)
    }
  }
}
