// Rules out offsets by where the holes are, without reading a byte. A rule only passes if its bytes
// are there, so a stretch of offsets can be passed over if the rules that are left couldn't earn
// what a partial record needs.

part proofs/clue

import ./capture { Window }
import ./frame { Frame, Place }
import ./layout { Rule, Test }
import ./relation { Term }
import ./sizing { Sizing }

// Some bytes of a record's head.
data Part { at: Size, size: Size } where size > 0

// A rule earns at most `points` toward a partial record, and none unless all its parts are there.
pub type Clue { parts: List<Part>, points: Size }

pub spec fn Clue.describes(self, rule: Rule, sizing: Sizing) -> Bool {
  are_within(@parts, sizing.head_size) and every frame: Frame {
    if sizing.allows(frame) { rule.evidence(frame) <= @offer(frame.window, 0) }
  }
}

// The most that the rule can earn in a record that begins at `start`.
spec fn Clue.offer(self, window: Window, start: Int) -> Int {
  if are_there(@parts, window, start) { @points } else { 0 }
}

spec fn are_there(parts: [Part], window: Window, start: Int) -> Bool {
  every part in parts { window.has(start + part.at, part.size) }
}

spec fn are_within(parts: [Part], size: Int) -> Bool {
  every part in parts { part.at + part.size <= size }
}

pub fn Clue.new(rule: Rule, sizing: Sizing) -> Clue {
  claim result.describes(rule, sizing)

  if not rule.is_required { return Clue { parts: [], points: 0 } }

  // No field after the head can be found without the first size.
  head = Head { size: sizing.head_size, first_size: [] }
  first_size = sizing.varying.first_items(1).flat_map(field => head.parts_of_term(field.count))
  parts = Head { ..head, first_size: first_size.first_items(1) }.parts_of_test(rule.test)
  Clue { parts, points: rule.most_points() }
}

// `first_size` is a field that the first varying size names, if there is one.
data Head { size: Size, first_size: [Part] }

spec fn Head.suits(self, frame: Frame) -> Bool {
  (every end in frame.ends { end >= @size })
    and (frame.ends.is_empty() or are_there(@first_size, frame.window, 0))
}

fn Head.parts_of_test(self, test: Test) -> List<Part> {
  claim if are_within(@first_size, @size) { are_within(result, @size) }
  claim every frame: Frame {
    if @suits(frame) and test.meaning(frame) == :passed { are_there(result, frame.window, 0) }
  } by {
    layout.passing_items_are_there(test, frame)
  }

  match test {
    :marker(place, expected) => @parts_at(place, expected.size)
    :range(place, legal) => @parts_at(place, legal.number.size)
    :text(_) | :list(_, _) => {
      (extent, width) = test.items() else panic("a text or a list has items")
      size = extent.fixed_size() else return @first_size
      @parts_at(extent.start, size / width * width)
    }
    :relation(condition) => {
      // With an `or`, it may pass without any one of its fields.
      [comparisons] = condition.alternatives else return []
      comparisons.flat_map(one => @parts_of_term(one.left) + @parts_of_term(one.right))
    }
  }
}

fn Head.parts_of_term(self, term: Term) -> List<Part> {
  claim if are_within(@first_size, @size) { are_within(result, @size) }
  claim every frame: Frame {
    if @suits(frame) and term.meaning(frame) is :known(_) { are_there(result, frame.window, 0) }
  }

  match term {
    :constant(_) => []
    :field(place, number) => @parts_at(place, number.size)
    :checksum(_, extent) if extent.fixed_size() is some(size) => @parts_at(extent.start, size)
    :checksum(_, extent) if extent.start.section > 0 => copy @first_size
    :checksum(_, extent) => @parts_at(extent.start, @size - extent.start.at) + @first_size
    :absolute(inner) => @parts_of_term(inner)
    :operation(_, left, right) => @parts_of_term(left) + @parts_of_term(right)
  }
}

fn Head.parts_at(self, place: Place, size: Size) -> List<Part> {
  if place.section > 0 { return @first_size }
  if Int(place.at) + size > @size { panic("the first section ends with the head") }
  if size > 0 { [Part { at: place.at, size }] } else { [] }
}

pub spec fn offers(clues: [Clue], window: Window, start: Int) -> Int {
  clues.sum(clue => clue.offer(window, start))
}

// So many points are enough for the sieve to work with, and a layout can have thousands of rules.
const plenty = 64

// A number of offsets in a row, and whether a partial record could earn enough at any of them.
pub data Outlook { count: Size, is_hopeless: Bool }

// Looks at the offsets from `start` in the window, as far as the same rules are cut, and for at
// most `most` offsets.
pub fn outlook(clues: [Clue], needs: u32, window: Window, start: Size, most: Size) -> Outlook {
  require most > 0
  claim 0 < result.count <= most
  claim if result.is_hopeless {
    every step in 0..result.count { offers(clues, window, start + step) < needs }
  }

  var count = most, points = 0
  for index, clue in clues {
    invariant every step in 0..count { offers(clues[..index], window, start + step) <= points }

    var is_cut = false
    spec before = count
    for part in clue.parts {
      invariant 0 < count <= before and not is_cut

      slide = window.slide(start + part.at, part.size)
      (count, is_cut) = (min(count, slide.steps), slide.is_cut)
      if is_cut { break }
    }

    if not is_cut { points += clue.points }
    if points >= min(Int(needs), plenty) { return Outlook { count, is_hopeless: false } }
  }

  Outlook { count, is_hopeless: points < needs }
}
