test "each place has the highest value of the ranges that it's in" (
  size: u8,
  drawn: List<(u8, u8, u32)>,
) {
  var peaks = Peaks.new(size), expected = List.filled(size, u32(0))
  for (a, b, value) in drawn {
    (x, y) = (Int(a) % (Int(size) + 1), Int(b) % (Int(size) + 1))
    peaks.raise(min(x, y), max(x, y), value)
    for place in min(x, y)..max(x, y) { expected[place] = max(expected[place], value) }
  }

  expect peaks.settle() == expected
}
