// Tries every layout at every offset of a capture.

import ./capture { Capture }
import ./layout { Layout }
import ./schedule { Candidate }

// Returns the candidates in order of their ends, and then of their layouts.
pub fn find_candidates(
  layouts: [Layout],
  capture: Capture,
  allows_partial: Bool,
) -> List<Candidate> {
  var found = List<Candidate>()
  for index, layout in layouts {
    for start in 1 - Int(layout.size)..capture.size() {
      window = capture.window(start, layout.size)
      if not allows_partial and not window.is_complete() { continue }
      score = layout.score(window) else continue
      found.push(Candidate { start, size: layout.size, layout: u16(index), score })
    }
  }

  found.sort_by_int(candidate => candidate.end())
  found
}
