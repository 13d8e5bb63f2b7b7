// Rules out offsets by where the holes are, without reading a byte. A rule only passes if its bytes
// are there, so a stretch of offsets can be passed over if the rules that are left couldn't earn
// what a partial record needs.

import ./capture { Window }
import ./frame { Extent, Place }
import ./layout { Layout, Rule, Test }
import ./relation { Term }
import ./sizing { Sizing, max_record_size }

// Some bytes of a record's head.
data Part { at: Size, size: Size } where size > 0

// A rule earns at most `points` toward a partial record, and none unless all its parts are there.
pub type Clue { parts: List<Part>, points: Size }

pub fn Clue.new(rule: Rule, sizing: Sizing) -> Clue {
  if not rule.is_required { return Clue { parts: [], points: 0 } }

  // No field after the head can be found without the first size.
  head = Head { size: sizing.head_size, first_size: [] }
  first_size = sizing.varying.first_items(1).flat_map(field => head.parts_of_term(field.count))
  parts = Head { ..head, first_size: first_size.first_items(1) }.parts_of_test(rule.test)
  Clue { parts, points: most_points(rule) }
}

fn most_points(rule: Rule) -> Size {
  if not rule.is_per_item { return rule.points }
  (extent, _) = rule.test.items() else panic("only a text or a list has items")
  Int(rule.points) * (extent.fixed_size() else max_record_size)
}

data Head { size: Size, first_size: [Part] }

fn Head.parts_of_test(self, test: Test) -> List<Part> {
  match test {
    :marker(place, expected) => @parts_at(place, expected.size)
    :range(place, legal) => @parts_at(place, legal.number.size)
    :text(extent) | :list(extent, _) => @parts_of_extent(extent)
    :relation(condition) => {
      // With an `or`, it may pass without any one of its fields.
      [comparisons] = condition.alternatives else return []
      comparisons.flat_map(one => @parts_of_term(one.left) + @parts_of_term(one.right))
    }
  }
}

fn Head.parts_of_term(self, term: Term) -> List<Part> {
  match term {
    :constant(_) => []
    :field(place, number) => @parts_at(place, number.size)
    :checksum(_, extent) => @parts_of_extent(extent)
    :absolute(inner) => @parts_of_term(inner)
    :operation(_, left, right) => @parts_of_term(left) + @parts_of_term(right)
  }
}

fn Head.parts_of_extent(self, extent: Extent) -> List<Part> {
  if extent.fixed_size() is some(size) { return @parts_at(extent.start, size) }
  if extent.start.section > 0 { return @first_size }
  @parts_at(extent.start, @size - extent.start.at) + @first_size
}

fn Head.parts_at(self, place: Place, size: Size) -> List<Part> {
  if place.section > 0 { return @first_size }
  if size > 0 { [Part { at: place.at, size }] } else { [] }
}

// So many points are enough for the sieve to work with, and a layout can have thousands of rules.
const plenty = 64

// A number of offsets in a row, and whether a partial record could earn enough at any of them.
pub data Outlook { count: Size, is_hopeless: Bool }

// Looks at the offsets from `start` in the window, as far as the same rules are cut, and for at
// most `most` offsets.
pub fn outlook(clues: [Clue], needs: u32, window: Window, start: Size, most: Size) -> Outlook {
  require most > 0
  claim 0 < result.count <= most

  var count = most, points = 0
  for clue in clues {
    var is_cut = false
    for part in clue.parts {
      slide = window.slide(start + part.at, part.size)
      (count, is_cut) = (min(count, slide.steps), slide.is_cut)
      if is_cut { break }
    }

    if not is_cut { points += clue.points }
    if points >= min(Int(needs), plenty) { return Outlook { count, is_hopeless: false } }
  }

  Outlook { count, is_hopeless: true }
}
