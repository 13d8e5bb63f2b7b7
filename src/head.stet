// What a test needs from a record's head, which is the fields before the first varying one. Those
// are at the same place in every record, so they can be looked at before any size is worked out.

import ./frame { Extent, Frame, Place }
import ./judge { Test }
import ./number { Width }
import ./relation { Term }

// Some bytes of the head.
pub data Part { at: Size, size: Size } where size > 0

// Nothing after the head can be found without the size of the first varying field.
pub type Need = bytes(Part) | first_size

pub spec fn are_within(needs: [Need], head_size: Int) -> Bool {
  every need in needs {
    if need is :bytes(part) { part.at + part.size <= head_size }
  }
}

pub spec fn are_met(needs: [Need], frame: Frame) -> Bool {
  every need in needs {
    match need {
      :bytes(part) => frame.window.has(part.at, part.size)
      :first_size => not frame.ends.is_empty()
    }
  }
}

spec fn has_head(frame: Frame, head_size: Int) -> Bool {
  every end in frame.ends { end >= head_size }
}

// Returns the needs of each field and checksum that the test names. It can't pass without them all,
// unless it has an `or`.
pub fn needs_of(test: Test, head_size: Size) -> List<Need> {
  claim are_within(result, head_size)
  claim every frame: Frame {
    if has_head(frame, head_size)
        and test.meaning(frame) == :passed
        and not test.has_alternatives() {
      are_met(result, frame)
    }
  } by {
    judge.passing_items_are_there(test, frame)
  }

  var head = Head { size: head_size }
  match test {
    :marker(place, expected) => head.add_field(place, expected.size)
    :range(place, legal) => head.add_field(place, legal.number.size)
    :text(extent) => head.add_items(extent, 1)
    :list(extent, legal) => head.add_items(extent, legal.number.size)
    :relation(condition) => for comparisons in condition.alternatives {
      for comparison in comparisons {
        head.add_term(comparison.left)
        head.add_term(comparison.right)
      }
    }
  }

  head.needs
}

pub fn needs_of_term(term: Term, head_size: Size) -> List<Need> {
  claim are_within(result, head_size)
  claim every frame: Frame {
    if has_head(frame, head_size) and term.meaning(frame) is :known(_) { are_met(result, frame) }
  }

  var head = Head { size: head_size }
  head.add_term(term)
  head.needs
}

// The needs that have been found so far.
type Head { size: Size, needs: List<Need> = [] }
  claim are_within(@needs, @size)

fn Head.add_term(edit self, term: Term) {
  claim every frame: Frame {
    if has_head(frame, @size) and term.meaning(frame) is :known(_) and are_met(old @needs, frame) {
      are_met(@needs, frame)
    }
  }

  match term {
    :constant(_) => {}
    :field(place, number) => @add_field(place, number.size)
    :checksum(_, extent) if extent.fixed_size() is some(size) => @add_field(extent.start, size)
    :checksum(_, extent) => {
      if extent.start.section == 0 { @add_field(extent.start, @size - extent.start.at) }
      @needs.push(:first_size)
    }
    :absolute(inner) => @add_term(inner)
    :operation(_, left, right) => {
      @add_term(left)
      @add_term(right)
    }
  }
}

fn Head.add_items(edit self, extent: Extent, width: Width) {
  size = extent.fixed_size() else return @needs.push(:first_size)
  @add_field(extent.start, size / width * width)
}

fn Head.add_field(edit self, place: Place, size: Size) {
  if place.section > 0 { return @needs.push(:first_size) }
  if Int(place.at) + size > @size { panic("the first section ends with the head") }
  if size > 0 { @needs.push(:bytes(Part { at: place.at, size })) }
}
