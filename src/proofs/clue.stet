// Why no partial record is lost at a hopeless offset.

part of clue

pub spec fn describe(clues: [Clue], rules: [Rule], sizing: Sizing) -> Bool {
  clues.size == rules.size
    and every index in 0..rules.size { clues[index].describes(rules[index], sizing) }
}

// The window has the frame's head at `start`.
pub proof fn offers_are_the_most(
  clues: [Clue],
  rules: [Rule],
  sizing: Sizing,
  frame: Frame,
  window: Window,
  start: Int,
) {
  require describe(clues, rules, sizing), sizing.allows(frame)
  require every at in start..start + sizing.head_size {
    window.cell(at) == frame.window.cell(at - start)
  }

  claim rules.sum(rule => rule.evidence(frame)) <= offers(clues, window, start)
  decreases rules.size

  if rules.is_empty() { return }
  last = rules.size - 1
  offers_are_the_most(clues[..last], rules[..last], sizing, frame, window, start)
  prove clues[last].offer(frame.window, 0) <= clues[last].offer(window, start)
}
