// A rule is a test, and the points that a record earns by passing it.

import ./frame { Frame }
import ./judge { Test }
import ./sizing { max_record_size }

// What a rule earns in a record that passes it. The items that earn are those of a list, or the
// bytes of a text before its padding, whether or not its size varies. Any other test is one item.
pub type Points = in_all(u32) | per_item(u32)

// `wording` is how the rule is shown to the owner. A rule that isn't required only adds its points.
pub data Rule { wording: Text, test: Test, is_required: Bool, points: Points }

// What the rule earns toward the points that a partial record needs.
pub spec fn Rule.evidence(self, frame: Frame) -> Int {
  if @is_required { @earned(frame) } else { 0 }
}

pub spec fn Rule.earned(self, frame: Frame) -> Int {
  if @test.meaning(frame) == :passed { @worth(frame) } else { 0 }
}

pub spec fn Rule.worth(self, frame: Frame) -> Int {
  match @points {
    :in_all(points) => points
    :per_item(points) => points * earning_items(@test, frame)
  }
}

spec fn earning_items(test: Test, frame: Frame) -> Int {
  match test {
    :text(extent) if frame.span_of(extent) is some((at, size)) and size > 0 =>
      max(frame.window.bytes(at, size).find(0) else size, 1)
    :list(extent, legal) if frame.span_of(extent) is some((_, size)) => size / legal.number.size
    :text(_) | :list(_, _) => 0
    :marker(_, _) | :range(_, _) | :relation(_) => 1
  }
}

// What the rule earns in a record that passes it.
pub inline fn Rule.points_in(self, frame: Frame) -> Int {
  claim result == @worth(frame) and result >= 0

  // Padding adds nothing to a text, beyond the points for one byte.
  claim if @points is :per_item(points)
      and @test is :text(extent)
      and frame.span_of(extent) is some((at, size))
      and @test.meaning(frame) == :passed {
    every index in 0..size {
      if frame.window.cell(at + index) == 0 { result <= points * max(index, 1) }
    }
  }

  match @points {
    :in_all(points) => points
    :per_item(points) => Int(points) * count_items(@test, frame)
  }
}

inline fn count_items(test: Test, frame: Frame) -> Size {
  claim result == earning_items(test, frame)

  match test {
    :text(extent) => {
      bytes = frame.read(extent) else panic("a text that lacks a byte doesn't pass")
      if bytes.is_empty() { 0 } else { max(bytes.find_or_end(0), 1) }
    }
    :list(extent, legal) => {
      (_, size) = frame.locate_extent(extent) else panic("a list of unknown size doesn't pass")
      size / legal.number.size
    }
    :marker(_, _) | :range(_, _) | :relation(_) => 1
  }
}

// No record gets more than this from the rule.
pub fn Rule.most_points(self) -> Size {
  claim every frame: Frame {
    if frame.window.span.size() <= max_record_size { @evidence(frame) <= result }
  }

  match @points {
    :in_all(points) => points
    :per_item(points) => Int(points) * most_items(@test)
  }
}

// No record that passes the rule gets less than this from it.
pub fn Rule.least_points(self) -> Size {
  match @points {
    :in_all(points) => points
    :per_item(points) => Int(points) * fewest_items(@test)
  }
}

// A varying field could be as long as a record can be.
fn most_items(test: Test) -> Size {
  (extent, width) = test.items() else return 1
  (extent.fixed_size() else max_record_size) / width
}

// A varying field may be empty, and a text that's all padding earns for one byte.
fn fewest_items(test: Test) -> Size {
  if test.is_varying() { 0 } else if test is :text(_) { 1 } else { most_items(test) }
}
