// A record's layout, and how the bytes at one offset are judged and scored against it.

part items, memo, proofs/items

import ./capture { Capture, Window }
import ./frame { Extent, Frame, Place }
import ./number { Legal, Number, NumberType, Width }
import ./relation { Relation }
import ./sizing { Sizing, max_record_size }
import ./verdict { Verdict }

pub type FieldKind = number(NumberType) | list(NumberType) | marker | text | bytes
pub data Field { name: Text, extent: Extent, kind: FieldKind }

// A list has none for an item that lacks a byte.
pub type Value = number(Number) | list(List<Number?>) | text(Str) | bytes([u8])

// Returns none if the field is unknown, or if it lacks a byte and isn't a list. A text has to have
// passed its test.
pub fn Field.value(self, frame: Frame) -> Value? {
  bytes = frame.read(@extent)
  match @kind {
    :number(number_type) => :number(number_type.decode(try bytes))
    :list(item) => {
      (at, size) = try frame.locate_extent(@extent)
      :list(List.filled_by(size / item.size, index => {
        frame.window.read(at + index * item.size, item.size).map(stored => item.decode(stored))
      }))
    }
    :text => :text((try bytes).cut(0).0.utf8() else panic("a text field is ASCII"))
    :marker | :bytes => :bytes(try bytes)
  }
}

pub type Test =
  | marker(Place, expected: List<u8>)
  | range(Place, Legal)
  | list(Extent, Legal)  // Each item has to be legal.
  | text(Extent)         // Printable ASCII, which may be padded with zeros.
  | relation(Relation)

// Returns where the text or list that's tested lies, and the size of each item.
pub fn Test.items(self) -> (Extent, Width)? {
  match self {
    :text(extent) => (extent, 1)
    :list(extent, legal) => (extent, legal.number.size)
    :marker(_, _) | :range(_, _) | :relation(_) => none
  }
}

// Whether it tests a varying text or list.
pub fn Test.is_varying(self) -> Bool {
  @items() is some((extent, _)) and extent.fixed_size() is none
}

// Whether it's a relationship with an `or`.
pub fn Test.has_alternatives(self) -> Bool {
  self is :relation(condition) and condition.alternatives.size > 1
}

// What a rule earns in a record that passes it. The items that earn are those of a list, or the
// bytes of a text before its padding, whether or not its size varies. Any other test is one item.
pub type Points = in_all(u32) | per_item(u32)

// `wording` is how the rule is shown to the owner. A rule that isn't required only adds its points.
pub data Rule { wording: Text, test: Test, is_required: Bool, points: Points }

// A partial record has to earn `partial_needs` points from required rules.
pub data Layout {
  name: Text,
  sizing: Sizing,
  fields: List<Field>,
  rules: List<Rule>,
  partial_needs: u32,
}

// What each kind of test means.
pub spec fn Test.meaning(self, frame: Frame) -> Verdict {
  window = frame.window
  match self {
    :marker(place, expected) => {
      at = frame.offset_of(place) else return :untested
      is_wrong = any index in 0..expected.size {
        window.cell(at + index) is some(byte) and byte != expected[index]
      }

      verdict_of(is_wrong, window.has(at, expected.size))
    }
    :text(extent) => {
      (at, size) = frame.span_of(extent) else return :untested
      is_wrong = any index in 0..size { spoils_text(window, at, index) }
      verdict_of(is_wrong, window.has(at, size))
    }
    :range(place, legal) => {
      at = frame.offset_of(place) else return :untested
      range_meaning(window, at, legal)
    }
    :list(extent, legal) => {
      (at, size) = frame.span_of(extent) else return :untested
      list_meaning(window, at, size, legal)
    }
    :relation(condition) => condition.meaning(frame)
  }
}

pub spec fn range_meaning(window: Window, at: Int, legal: Legal) -> Verdict {
  size = legal.number.size
  if not window.has(at, size) {
    return verdict_of(not legal.could_leave(window.cells(at, size)), false)
  }

  verdict_of(not legal.has(legal.number.pattern(window.bytes(at, size))), true)
}

spec fn list_meaning(window: Window, at: Int, size: Int, legal: Legal) -> Verdict {
  width = legal.number.size
  verdict_of(
    any item in 0..size / width { range_meaning(window, at + item * width, legal) == :failed },
    every item in 0..size / width { range_meaning(window, at + item * width, legal) != :untested },
  )
}

spec fn verdict_of(is_wrong: Bool, is_all_there: Bool) -> Verdict {
  if is_wrong { :failed } else if is_all_there { :passed } else { :untested }
}

// Whether this byte of a text isn't padding, and either can't be printed or comes after padding.
spec fn spoils_text(window: Window, at: Int, index: Int) -> Bool {
  window.cell(at + index) is some(byte)
    and byte != 0
    and (byte < 0x20 or byte > 0x7e or any earlier in 0..index { window.cell(at + earlier) == 0 })
}

// No byte is invented: a test only passes or fails if it would whatever the missing bytes held.
pub proof fn no_test_guesses(test: Test, damaged: Frame, whole: Frame) {
  require damaged.is_remnant_of(whole)
  claim test.meaning(damaged) == :untested or test.meaning(damaged) == test.meaning(whole)

  if test is :relation(condition) { relation.no_relation_guesses(condition, damaged, whole) }
  if test is :range(_, legal) | :list(_, legal) {
    prove every at: Int {
      verdict = range_meaning(damaged.window, at, legal)
      verdict == :untested or verdict == range_meaning(whole.window, at, legal)
    } by {
      no_range_guesses(damaged.window, whole.window, at, legal)
    }
  }
}

proof fn no_range_guesses(damaged: Window, whole: Window, at: Int, legal: Legal) {
  require damaged.is_remnant_of(whole)
  claim range_meaning(damaged, at, legal) == :untested
    or range_meaning(damaged, at, legal) == range_meaning(whole, at, legal)

  size = legal.number.size
  if whole.has(at, size) {
    number.value_leaves_its_bytes(legal, whole.bytes(at, size), damaged.cells(at, size))
  } else if not damaged.has(at, size) {
    number.fewer_bytes_rule_out_less(legal, whole.cells(at, size), damaged.cells(at, size))
  }
}

pub fn Test.verdict(self, frame: Frame) -> Verdict {
  claim result == @meaning(frame)
  claim if frame.window.is_complete() { result != :untested }

  // A range lets no record through unless some legal value has all the bytes that are left.
  claim if self is :range(place, legal)
      and frame.offset_of(place) is some(at)
      and result != :failed {
    legal.could_leave(frame.window.cells(at, legal.number.size))
  } by {
    if self is :range(place, legal)
        and frame.offset_of(place) is some(at)
        and frame.window.has(at, legal.number.size) {
      size = legal.number.size
      number.value_leaves_its_bytes(
        legal,
        frame.window.bytes(at, size),
        frame.window.cells(at, size),
      )
    }
  }

  match self {
    :marker(place, expected) => {
      at = frame.locate(place) else return :untested
      marker_verdict(frame.window, at, expected)
    }
    :range(place, legal) => {
      at = frame.locate(place) else return :untested
      range_verdict(frame.window, at, legal)
    }
    :text(_) | :list(_, _) => @items_verdict(frame)
    :relation(condition) => condition.verdict(frame)
  }
}

inline fn range_verdict(window: Window, at: Size, legal: Legal) -> Verdict {
  claim result == range_meaning(window, at, legal)

  bytes = window.read(at, legal.number.size) else return cut_verdict(window, at, legal)
  if legal.accepts(bytes) { :passed } else { :failed }
}

fn Test.items_verdict(self, frame: Frame) -> Verdict {
  require self is :text(_) | :list(_, _)
  claim result == @meaning(frame)

  (extent, width) = @items() else panic("a text or a list has items")
  (at, size) = frame.locate_extent(extent) else return :untested
  count = size / width
  proof items_decide(self, frame, frame.window, at, 0)
  if @read_items(frame.window, at, 0, count).is_wrong { return :failed }
  passed_if_there(frame.window, at, count * width)
}

// The verdict on a number that lacks some of its bytes.
fn cut_verdict(window: Window, at: Size, legal: Legal) -> Verdict {
  claim result == verdict_of(not legal.could_leave(window.cells(at, legal.number.size)), false)

  cells = List.filled_by(legal.number.size, index => window.byte(at + index))
  if legal.accepts_remnant(cells) { :untested } else { :failed }
}

fn marker_verdict(window: Window, at: Size, expected: [u8]) -> Verdict {
  var verdict = Verdict.passed
  for index, wanted in expected {
    match window.byte(at + index) {
      some(byte) => if byte != wanted { return :failed }
      none => verdict = :untested
    }
  }

  verdict
}

pub fn is_printable(byte: u8) -> Bool { ' ' <= byte <= '~' }

// Whether the frame can be such a record.
pub spec fn Layout.fits(self, frame: Frame) -> Bool {
  if @points(frame) > 4_294_967_295 { return false }
  if frame.window.is_complete() {
    return every rule in @rules { not rule.is_required or rule.test.meaning(frame) == :passed }
  }

  (every rule in @rules { not rule.is_required or rule.test.meaning(frame) != :failed })
    and @rules.sum(rule => rule.evidence(frame)) >= @partial_needs
    and frame.window.is_varied()
}

pub spec fn Layout.points(self, frame: Frame) -> Int { @rules.sum(rule => rule.earned(frame)) }

// What the rule earns toward the points that a partial record needs.
pub spec fn Rule.evidence(self, frame: Frame) -> Int {
  if @is_required { @earned(frame) } else { 0 }
}

spec fn Rule.earned(self, frame: Frame) -> Int {
  if @test.meaning(frame) == :passed { @worth(frame) } else { 0 }
}

spec fn Rule.worth(self, frame: Frame) -> Int {
  match @points {
    :in_all(points) => points
    :per_item(points) => points * earning_items(@test, frame)
  }
}

spec fn earning_items(test: Test, frame: Frame) -> Int {
  match test {
    :text(extent) if frame.span_of(extent) is some((at, size)) and size > 0 =>
      max(frame.window.bytes(at, size).find(0) else size, 1)
    :list(extent, legal) if frame.span_of(extent) is some((_, size)) => size / legal.number.size
    :text(_) | :list(_, _) => 0
    :marker(_, _) | :range(_, _) | :relation(_) => 1
  }
}

// What the rule earns in a record that passes it.
pub inline fn Rule.points_in(self, frame: Frame) -> Int {
  claim result == @worth(frame) and result >= 0

  // Padding adds nothing to a text, beyond the points for one byte.
  claim if @points is :per_item(points)
      and @test is :text(extent)
      and frame.span_of(extent) is some((at, size))
      and @test.meaning(frame) == :passed {
    every index in 0..size {
      if frame.window.cell(at + index) == 0 { result <= points * max(index, 1) }
    }
  }

  match @points {
    :in_all(points) => points
    :per_item(points) => Int(points) * count_items(@test, frame)
  }
}

inline fn count_items(test: Test, frame: Frame) -> Size {
  claim result == earning_items(test, frame)

  match test {
    :text(extent) => {
      bytes = frame.read(extent) else panic("a text that lacks a byte doesn't pass")
      if bytes.is_empty() { 0 } else { max(bytes.find_or_end(0), 1) }
    }
    :list(extent, legal) => {
      (_, size) = frame.locate_extent(extent) else panic("a list of unknown size doesn't pass")
      size / legal.number.size
    }
    :marker(_, _) | :range(_, _) | :relation(_) => 1
  }
}

// No record gets more than this from the rule.
pub fn Rule.most_points(self) -> Size {
  claim every frame: Frame {
    if frame.window.span.size() <= max_record_size { @evidence(frame) <= result }
  } by {
    passing_items_are_there(@test, frame)
  }

  match @points {
    :in_all(points) => points
    :per_item(points) => Int(points) * most_items(@test)
  }
}

// No record that passes the rule gets less than this from it.
pub fn Rule.least_points(self) -> Size {
  match @points {
    :in_all(points) => points
    :per_item(points) => Int(points) * fewest_items(@test)
  }
}

// A varying field could be as long as a record can be.
fn most_items(test: Test) -> Size {
  (extent, width) = test.items() else return 1
  (extent.fixed_size() else max_record_size) / width
}

// A varying field may be empty, and a text that's all padding earns for one byte.
fn fewest_items(test: Test) -> Size {
  if test.is_varying() { 0 } else if test is :text(_) { 1 } else { most_items(test) }
}

// Returns the points of the rules that pass, or none if this can't be such a record. It stops at
// the first required rule that fails, so the order of the rules changes only its speed.
pub inline fn Layout.score(self, frame: Frame, edit memo: Memo) -> u32? {
  proved require memo.serves(self, frame.window)
  claim (result is not none) == @fits(frame)
  claim if result is some(total) { total == @points(frame) }

  // No record breaks a required rule.
  claim if result is not none {
    every rule in @rules { not rule.is_required or rule.test.meaning(frame) != :failed }
  }

  // A complete record is accepted exactly when it passes them all, and is within the limit on
  // points.
  claim if frame.window.is_complete() {
    (result is not none)
      == (@points(frame) <= 4_294_967_295
        and every rule in @rules { not rule.is_required or rule.test.meaning(frame) == :passed })
  }

  // Only a rule that passed earns points.
  claim if result is some(total) {
    total
      == @rules.sum(rule => if rule.test.meaning(frame) == :passed { rule.worth(frame) } else { 0 })
  }

  var score = 0, required_points = 0
  for index, rule in @rules {
    invariant memo.serves(self, frame.window)
    invariant score == @rules[..index].sum(done => done.earned(frame))
    invariant required_points == @rules[..index].sum(done => done.evidence(frame))
    invariant every done in @rules[..index] {
      not done.is_required or done.test.meaning(frame) != :failed
    }

    verdict = memo.verdict(index, frame)
    if verdict is :failed and rule.is_required { return none }
    if verdict is :passed {
      points = rule.points_in(frame)
      score += points
      if rule.is_required { required_points += points }
    }
  }

  // A few bytes pass a few rules by chance, and blank memory passes many.
  if not frame.window.is_complete()
      and (required_points < @partial_needs or frame.window.is_blank()) {
    return none
  }

  u32.of(score)
}
