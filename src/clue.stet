// Rules out offsets by where the holes are, without reading a byte. A rule only passes if its bytes
// are there, so a stretch of offsets can be passed over if the rules that are left couldn't earn
// what a partial record needs.

part proofs/clue

import ./capture { Window }
import ./frame { Frame }
import ./head { Part }
import ./rule { Rule }
import ./sizing { Sizing }

// A rule earns at most `points` toward a partial record, and none unless all its parts are there.
pub type Clue { parts: List<Part>, points: Size }

pub spec fn Clue.describes(self, rule: Rule, sizing: Sizing) -> Bool {
  are_within(@parts, sizing.head_size) and every frame: Frame {
    if sizing.allows(frame) { rule.evidence(frame) <= @offer(frame.window, 0) }
  }
}

// The most that the rule can earn in a record that begins at `start`.
spec fn Clue.offer(self, window: Window, start: Int) -> Int {
  if are_there(@parts, window, start) { @points } else { 0 }
}

spec fn are_there(parts: [Part], window: Window, start: Int) -> Bool {
  every part in parts { window.has(start + part.at, part.size) }
}

spec fn are_within(parts: [Part], size: Int) -> Bool {
  every part in parts { part.at + part.size <= size }
}

// Returns a clue for each rule, in the same order.
pub fn of_rules(rules: [Rule], sizing: Sizing) -> List<Clue> {
  claim describe(result, rules, sizing)

  first_size = part_of_first_size(sizing)
  rules.map(rule => Clue.new(rule, sizing, first_size))
}

fn Clue.new(rule: Rule, sizing: Sizing, first_size: Part?) -> Clue {
  proved require if first_size is some(part) { gives_first_size(part, sizing) }
  claim result.describes(rule, sizing)

  if not rule.is_required { return Clue { parts: [], points: 0 } }

  // With an `or`, it may pass without any one of its fields.
  if rule.test.has_alternatives() { return Clue { parts: [], points: rule.most_points() } }

  parts = head.needs_of(rule.test, sizing.head_size).filter_map(need => match need {
    :bytes(part) => some(part)
    :first_size => first_size
  })

  Clue { parts, points: rule.most_points() }
}

// Returns one field that the first varying size names. One is enough, since a clue that leaves out
// a part only passes over fewer offsets, and never loses a record. A size rarely names more, but it
// could name hundreds, which each rule after the head would then look for.
fn part_of_first_size(sizing: Sizing) -> Part? {
  claim if result is some(part) { gives_first_size(part, sizing) }

  needs = head.needs_of_term((try sizing.varying.first()).count, sizing.head_size)
  if needs.first() is some(:bytes(part)) { part } else { none }
}

// Whether the first varying size can't be known without this part of the head.
spec fn gives_first_size(part: Part, sizing: Sizing) -> Bool {
  part.at + part.size <= sizing.head_size and every frame: Frame {
    if sizing.allows(frame) and not frame.ends.is_empty() { frame.window.has(part.at, part.size) }
  }
}

pub spec fn offers(clues: [Clue], window: Window, start: Int) -> Int {
  clues.sum(clue => clue.offer(window, start))
}

// So many points are enough for the sieve to work with, and a layout can have thousands of rules.
const plenty = 64

// A number of offsets in a row, and whether a partial record could earn enough at any of them.
pub data Outlook { count: Size, is_hopeless: Bool }

// Looks at the offsets from `start` in the window, as far as the same rules are cut, and for at
// most `most` offsets.
pub fn outlook(clues: [Clue], needs: u32, window: Window, start: Size, most: Size) -> Outlook {
  require most > 0
  claim 0 < result.count <= most
  claim if result.is_hopeless {
    every step in 0..result.count { offers(clues, window, start + step) < needs }
  }

  var count = most, points = 0
  for index, clue in clues {
    invariant every step in 0..count { offers(clues[..index], window, start + step) <= points }

    var is_cut = false
    spec before = count
    for part in clue.parts {
      invariant 0 < count <= before and not is_cut

      slide = slide_part(part, window, start)
      (count, is_cut) = (min(count, slide.steps), slide.is_cut)
      if is_cut { break }
    }

    if not is_cut { points += clue.points }
    if points >= min(Int(needs), plenty) { return Outlook { count, is_hopeless: false } }
  }

  Outlook { count, is_hopeless: points < needs }
}

// Whether a part lacks a byte, and for how many steps forward that's sure to stay the same.
data Slide { is_cut: Bool, steps: Size }

// Looks at the part in a record that begins at `start`.
inline fn slide_part(part: Part, window: Window, start: Size) -> Slide {
  require start + part.at <= window.span.size() - part.size
  claim result.steps > 0
  claim if result.is_cut {
    every step in 0..result.steps { not window.has(start + part.at + step, part.size) }
  }

  at = start + part.at
  run = window.run_at(at)
  if run.bytes is none { return Slide { is_cut: true, steps: run.end - at } }

  if at + part.size <= run.end {
    return Slide { is_cut: false, steps: run.end - at - part.size + 1 }
  }

  // It runs into a hole, and stays cut until it has left that behind.
  hole_end = window.run_at(run.end).end
  Slide { is_cut: true, steps: hole_end - at }
}
