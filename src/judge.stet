// The tests that a rule can make, and whether one record's bytes pass them. Points play no part.

part items, proofs/items

import ./capture { Window }
import ./frame { Extent, Frame, Place }
import ./number { Legal, Width }
import ./relation { Relation }
import ./verdict { Verdict }

pub type Test =
  | marker(Place, expected: List<u8>)
  | range(Place, Legal)
  | list(Extent, Legal)  // Each item has to be legal.
  | text(Extent)         // Printable ASCII, which may be padded with zeros.
  | relation(Relation)

// Returns where the text or list that's tested lies, and the size of each item.
pub fn Test.items(self) -> (Extent, Width)? {
  match self {
    :text(extent) => (extent, 1)
    :list(extent, legal) => (extent, legal.number.size)
    :marker(_, _) | :range(_, _) | :relation(_) => none
  }
}

// Whether it tests a varying text or list.
pub fn Test.is_varying(self) -> Bool {
  @items() is some((extent, _)) and extent.fixed_size() is none
}

// Whether it's a relationship with an `or`.
pub fn Test.has_alternatives(self) -> Bool {
  self is :relation(condition) and condition.alternatives.size > 1
}

// What each kind of test means.
pub spec fn Test.meaning(self, frame: Frame) -> Verdict {
  window = frame.window
  match self {
    :marker(place, expected) => {
      at = frame.offset_of(place) else return :untested
      is_wrong = any index in 0..expected.size {
        window.cell(at + index) is some(byte) and byte != expected[index]
      }

      verdict_of(is_wrong, window.has(at, expected.size))
    }
    :text(extent) => {
      (at, size) = frame.span_of(extent) else return :untested
      is_wrong = any index in 0..size { spoils_text(window, at, index) }
      verdict_of(is_wrong, window.has(at, size))
    }
    :range(place, legal) => {
      at = frame.offset_of(place) else return :untested
      range_meaning(window, at, legal)
    }
    :list(extent, legal) => {
      (at, size) = frame.span_of(extent) else return :untested
      list_meaning(window, at, size, legal)
    }
    :relation(condition) => condition.meaning(frame)
  }
}

pub spec fn range_meaning(window: Window, at: Int, legal: Legal) -> Verdict {
  size = legal.number.size
  if not window.has(at, size) {
    return verdict_of(not legal.could_leave(window.cells(at, size)), false)
  }

  verdict_of(not legal.has(legal.number.pattern(window.bytes(at, size))), true)
}

spec fn list_meaning(window: Window, at: Int, size: Int, legal: Legal) -> Verdict {
  width = legal.number.size
  verdict_of(
    any item in 0..size / width { range_meaning(window, at + item * width, legal) == :failed },
    every item in 0..size / width { range_meaning(window, at + item * width, legal) != :untested },
  )
}

spec fn verdict_of(is_wrong: Bool, is_all_there: Bool) -> Verdict {
  if is_wrong { :failed } else if is_all_there { :passed } else { :untested }
}

// Whether this byte of a text isn't padding, and either can't be printed or comes after padding.
spec fn spoils_text(window: Window, at: Int, index: Int) -> Bool {
  window.cell(at + index) is some(byte)
    and byte != 0
    and (byte < 0x20 or byte > 0x7e or any earlier in 0..index { window.cell(at + earlier) == 0 })
}

// No byte is invented: a test only passes or fails if it would whatever the missing bytes held.
pub proof fn no_test_guesses(test: Test, damaged: Frame, whole: Frame) {
  require damaged.is_remnant_of(whole)
  claim test.meaning(damaged) == :untested or test.meaning(damaged) == test.meaning(whole)

  if test is :relation(condition) { relation.no_relation_guesses(condition, damaged, whole) }
  if test is :range(_, legal) | :list(_, legal) {
    prove every at: Int {
      verdict = range_meaning(damaged.window, at, legal)
      verdict == :untested or verdict == range_meaning(whole.window, at, legal)
    } by {
      no_range_guesses(damaged.window, whole.window, at, legal)
    }
  }
}

proof fn no_range_guesses(damaged: Window, whole: Window, at: Int, legal: Legal) {
  require damaged.is_remnant_of(whole)
  claim range_meaning(damaged, at, legal) == :untested
    or range_meaning(damaged, at, legal) == range_meaning(whole, at, legal)

  size = legal.number.size
  if whole.has(at, size) {
    number.value_leaves_its_bytes(legal, whole.bytes(at, size), damaged.cells(at, size))
  } else if not damaged.has(at, size) {
    number.fewer_bytes_rule_out_less(legal, whole.cells(at, size), damaged.cells(at, size))
  }
}

pub fn Test.verdict(self, frame: Frame) -> Verdict {
  claim result == @meaning(frame)
  claim if frame.window.is_complete() { result != :untested }

  // A range lets no record through unless some legal value has all the bytes that are left.
  claim if self is :range(place, legal)
      and frame.offset_of(place) is some(at)
      and result != :failed {
    legal.could_leave(frame.window.cells(at, legal.number.size))
  } by {
    if self is :range(place, legal)
        and frame.offset_of(place) is some(at)
        and frame.window.has(at, legal.number.size) {
      size = legal.number.size
      number.value_leaves_its_bytes(
        legal,
        frame.window.bytes(at, size),
        frame.window.cells(at, size),
      )
    }
  }

  match self {
    :marker(place, expected) => {
      at = frame.locate(place) else return :untested
      marker_verdict(frame.window, at, expected)
    }
    :range(place, legal) => {
      at = frame.locate(place) else return :untested
      range_verdict(frame.window, at, legal)
    }
    :text(_) | :list(_, _) =>
      @items_verdict(frame, (at, count) => @has_wrong_item(frame, at, count))
    :relation(condition) => condition.verdict(frame)
  }
}

inline fn range_verdict(window: Window, at: Size, legal: Legal) -> Verdict {
  claim result == range_meaning(window, at, legal)

  bytes = window.read(at, legal.number.size) else return cut_verdict(window, at, legal)
  if legal.accepts(bytes) { :passed } else { :failed }
}

// The verdict on a number that lacks some of its bytes.
fn cut_verdict(window: Window, at: Size, legal: Legal) -> Verdict {
  claim result == verdict_of(not legal.could_leave(window.cells(at, legal.number.size)), false)

  cells = List.filled_by(legal.number.size, index => window.byte(at + index))
  if legal.accepts_remnant(cells) { :untested } else { :failed }
}

fn marker_verdict(window: Window, at: Size, expected: [u8]) -> Verdict {
  var verdict = Verdict.passed
  for index, wanted in expected {
    match window.byte(at + index) {
      some(byte) => if byte != wanted { return :failed }
      none => verdict = :untested
    }
  }

  verdict
}

pub fn is_printable(byte: u8) -> Bool { ' ' <= byte <= '~' }
